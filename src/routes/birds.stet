// A member's own birds. Nobody else can see them until they race.
import error
import json { Json }
import server/http { Created, Reply, Request, Response, SignedIn }
import server/verbs { Verbs }
import /src/bird { Bird, Status }
import /src/breed { Build, Temper }
import /src/landmark { Landmark }
import /src/loft { NewName }
import /src/state { database, max_birds_per_loft }
import ./booking

pub fn add_routes(edit router: http.Router<Text>) {
  router.write("POST /birds", invent)
  router.read("GET /birds", list)
  router.read("GET /birds/:id", show)
  router.write("DELETE /birds/:id", retire)
}

data NewBird is Json { name: NewName, build: Build = :all_rounder, temper: Temper = :steady }

pub data BirdView is Json {
  id: Text,
  name: Text,
  build: Build,
  temper: Temper,
  status: Status,
  booked_for: Text?,
  ready_at: Moment?,
  landmarks: List<Landmark>,
}

data BirdList is Json { birds: List<BirdView> }

pub fn view(id: Str, bird: Bird, now: Moment) -> BirdView {
  status = bird.status(now)
  BirdView {
    id,
    name: bird.name,
    build: bird.build,
    temper: bird.temper,
    status,
    booked_for: bird.booking?.release,
    // While it's away, this would tell how its flight ends.
    ready_at: if status is :resting { bird.rested_at } else { none },
    landmarks: copy bird.known_at(now),
  }
}

fn invent(caller: SignedIn<Text>, request: Request, new: NewBird) -> Response {
  database.write(request, caller, (state, tx) => {
    if not state.lofts.has(tx.user_id) {
      fail error.conflict("Found a loft first.", code: "no_loft")
    }

    if state.birds.count_under(tx.user_id) >= max_birds_per_loft {
      fail error.conflict("Your loft is full. Retire a bird first.", code: "loft_full")
    }

    (id, bird) = (tx.new_id(), Bird(new.name, new.build, new.temper))
    state.birds.insert((tx.user_id, id), bird)
    Created(view(id, bird, tx.now)).respond()
  })
}

fn list(caller: SignedIn<Text>, request: Request) -> BirdList {
  now = Clock.now()
  database.read(request, state => {
    birds = state.birds.all().under(caller.id).to_list()
    BirdList { birds: birds.map((((_, id), bird)) => view(id, bird, now)) }
  })
}

fn show(caller: SignedIn<Text>, request: Request, id: Str) -> BirdView {
  now = Clock.now()
  database.read(request, state => view(id, error.found(state.birds.get((caller.id, id))), now))
}

fn retire(caller: SignedIn<Text>, request: Request, id: Str) -> Response {
  booking.write(request, caller, (state, tx) => {
    status = error.found(state.birds.get((tx.user_id, id))).status(tx.now)
    if status is not :ready { fail booking.refusal(status) }

    state.birds.remove((tx.user_id, id))
    http.empty(204)
  })
}
