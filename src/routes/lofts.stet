// Founding a loft, and finding the club's others.
import error
import json { Json }
import server/http { Created, Reply, Request, Response, SignedIn }
import server/verbs { Verbs }
import /src/geography { Point }
import /src/loft { Loft, LoftPosition, NewName }
import /src/state { database, max_lofts }

pub fn add_routes(edit router: http.Router<Text>) {
  router.write("POST /loft", found)
  router.read("GET /loft", show)
  router.read("GET /lofts", list)
}

data NewLoft is Json { name: NewName, position: LoftPosition }
data LoftView is Json { name: Text, position: Point }

fn view(loft: Loft) -> LoftView { LoftView { name: loft.name, position: loft.position } }

fn found(caller: SignedIn<Text>, request: Request, new: NewLoft) -> Response {
  database.write(request, caller, (state, tx) => {
    loft = Loft { name: new.name, position: new.position }
    if state.lofts.has(tx.user_id) {
      fail error.conflict("You already have a loft.", code: "has_loft")
    }

    if state.lofts.has_conflict(tx.user_id, loft) {
      fail error.conflict("Another loft has that name.", code: "name_taken")
    }

    if state.lofts.size() >= max_lofts {
      fail error.conflict("The club has no room for another loft.", code: "club_full")
    }

    state.lofts.insert(tx.user_id, loft)
    Created(view(loft)).respond()
  })
}

fn show(caller: SignedIn<Text>, request: Request) -> LoftView {
  database.read(request, state => view(error.found(state.lofts.get(caller.id))))
}

data LoftList is Json { lofts: List<LoftView> }

// Members see where each other's lofts are, since that's where a flock may drag their birds.
fn list(_: SignedIn<Text>, request: Request) -> LoftList {
  database.read(request, state => {
    LoftList { lofts: state.lofts.all_by(it => it.name).values().map(view) }
  })
}
