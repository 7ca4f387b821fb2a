// The routes for trucks, trailers and dollies.
import error
import json { Json }
import server/http { Created, Reply, Request, Response }
import server/verbs { Verbs }
import ./code { Code }
import ./paging { Listing, Wanted, listing }
import ./piece { Kind, Piece }
import ./roles { Clerk, Manager }
import ./schedule { Schedule }
import ./state { database }

pub fn add_routes(edit router: http.Router<Text>) {
  router.read("GET /equipment", list)
  router.read("GET /equipment/:code/trips", list_trips)
  router.write("POST /equipment", add)
  router.write("DELETE /equipment/:code", retire)
}

data PieceForm is Json { code: Code, kind: Kind, depot: Code }

// `depot` is where its last booked trip leaves it, and `free_from` is when, if it has had a trip.
data PieceView is Json { code: Text, kind: Kind, depot: Text, free_from: Moment?, in_service: Bool }

fn view(schedule: Schedule, code: Str, piece: Piece) -> PieceView {
  place = schedule.final_place(code)
  free_from: Moment? = if schedule.has_trips(code) { place.since } else { none }
  PieceView {
    code,
    kind: piece.kind,
    depot: place.depot,
    free_from,
    in_service: piece.is_in_service,
  }
}

fn list(_: Clerk, request: Request, wanted: Wanted) -> Listing<PieceView> {
  database.read(request, state => {
    page = state.schedule.pieces.all().page(wanted.cursor, wanted.limit, (code, piece) => {
      if piece.is_retired { none } else { view(state.schedule, code, piece) }
    })

    listing(page)
  })
}

data TripView is Json { run: Text, from: Text, to: Text, departs: Moment, arrives: Moment }

// The last trip comes first.
fn list_trips(_: Clerk, request: Request, code: Code, wanted: Wanted) -> Listing<TripView> {
  database.read(request, state => {
    _ = error.found(state.schedule.pieces.get(code))
    trips = state.schedule.trips_from(code, Moment.epoch()).reversed()
    page = trips.page(wanted.cursor, wanted.limit, ((run, _), leg) => {
      TripView { run, from: leg.from, to: leg.to, departs: leg.departs, arrives: leg.arrives }
    })

    listing(page)
  })
}

fn add(manager: Manager, request: Request, form: PieceForm) -> Response {
  database.write(request, manager, (state, _) => {
    state.network.check_depot(form.depot)
    if state.schedule.pieces.has(form.code) {
      fail error.conflict("another piece has that code", code: "taken")
    }

    piece = Piece { kind: form.kind, first_depot: form.depot }
    state.schedule.pieces.insert(form.code, piece)
    Created(view(state.schedule, form.code, piece)).respond()
  })
}

// A piece that has never moved is forgotten, so that one entered by mistake can be entered again.
fn retire(manager: Manager, request: Request, code: Code) -> Response {
  database.write(request, manager, (state, tx) => {
    piece = error.found(state.schedule.pieces.get(code))
    if state.schedule.final_place(code).since > tx.now {
      fail error.conflict("it has trips to finish", code: "piece_in_use")
    }

    if state.schedule.has_trips(code) {
      state.schedule.pieces.put(code, Piece { ..piece, is_retired: true })
    } else {
      state.schedule.pieces.remove(code)
    }

    http.empty(204)
  })
}
