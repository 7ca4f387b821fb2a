// The routes by which clerks book loads.
import error
import json { Json }
import server/http { Created, Reply, Request, Response }
import server/verbs { Verbs }
import ./code { Code }
import ./paging { Listing, PageSize, listing }
import ./piece { Kind }
import ./planner { Shortage }
import ./roles { Clerk }
import ./schedule { Customer, Load, LoadSize }
import ./state { database }
import ./views { BookingView }

pub fn add_routes(edit router: http.Router<Text>) {
  router.write("POST /bookings", book)
  router.read("GET /bookings", list)
  router.read("GET /bookings/:id", show)
}

// Ten years, which keeps every arrival within the years that a timestamp can show.
const longest_notice = 24h * 3_653

data LoadForm is Json {
  customer: Customer,
  from: Code,
  to: Code,
  departs: Moment,
  trailers: LoadSize,
}

data ShortageView is Json { error: Text, message: Text, kind: Kind, depot: Text, needed_at: Moment }

fn book(clerk: Clerk, request: Request, form: LoadForm) -> Response {
  LoadForm { customer, from, to, departs, trailers } = form
  error.check(from != to, "a load goes to another depot", code: "same_depot")
  database.write(request, clerk.caller, (state, tx) => {
    is_upcoming = tx.now < departs <= tx.now + longest_notice
    error.check(is_upcoming, "a load departs within the next ten years", code: "bad_departure")
    state.network.check_depot(from)
    state.network.check_depot(to)
    route = state.network.quickest_route(from, to)
      else fail error.conflict("no roads join those depots", code: "no_route")

    id = tx.new_id()
    load = Load { customer, from, to, departs, trailers }
    booking = planner.book(edit state.schedule, id, load, route, tx.now) catch Shortage(shortage) {
      return refuse(shortage)
    }

    Created(views.booking(state.schedule, id, booking, tx.now)).respond()
  })
}

fn refuse(shortage: Shortage) -> Response {
  Shortage { kind, depot, needed_at } = shortage
  message = "{depot} will be a {kind.name} short at {needed_at}"
  view = ShortageView { error: "no_equipment", message, kind, depot, needed_at }
  http.json(409, json.encode(view))
}

// `since` leaves out the bookings that depart before it.
data Search is http.Query {
  since: Moment = Moment.epoch(),
  cursor: Text = "",
  limit: PageSize = 50,
}

fn list(_: Clerk, request: Request, search: Search) -> Listing<BookingView> {
  now = Clock.now()
  database.read(request, state => {
    bookings = state.schedule.bookings.all_by(it => it.departs).from(search.since)
    listing(
      bookings.page(
        search.cursor,
        search.limit,
        (id, booking) => views.booking(state.schedule, id, booking, now),
      )
    )
  })
}

fn show(_: Clerk, request: Request, id: Str) -> BookingView {
  now = Clock.now()
  database.read(request, state => {
    views.booking(state.schedule, id, error.found(state.schedule.bookings.get(id)), now)
  })
}
