// The routes for trucks, trailers and dollies.
import error
import json { Json }
import server/http { Created, Reply, Request, Response }
import server/verbs { Verbs }
import ./code { Code }
import ./paging { Listing, Wanted, listing }
import ./piece { Kind, Piece }
import ./roles { Clerk, Manager }
import ./state { database }

pub fn add_routes(edit router: http.Router<Text>) {
  router.read("GET /equipment", list)
  router.write("POST /equipment", add)
}

data PieceForm is Json { code: Code, kind: Kind, depot: Code }
data PieceView is Json { code: Text, kind: Kind, depot: Text }

fn view(code: Str, piece: Piece) -> PieceView {
  PieceView { code, kind: piece.kind, depot: piece.first_depot }
}

fn list(_: Clerk, request: Request, wanted: Wanted) -> Listing<PieceView> {
  database.read(request, state => {
    pieces = state.schedule.pieces.all()
    listing(pieces.page(wanted.cursor, wanted.limit, (code, piece) => view(code, piece)))
  })
}

fn add(manager: Manager, request: Request, form: PieceForm) -> Response {
  database.write(request, manager, (state, _) => {
    state.network.check_depot(form.depot)
    if state.schedule.pieces.has(form.code) {
      fail error.conflict("another piece has that code", code: "taken")
    }

    piece = Piece { kind: form.kind, first_depot: form.depot }
    state.schedule.pieces.insert(form.code, piece)
    Created(view(form.code, piece)).respond()
  })
}
