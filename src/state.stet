// The stored data, and the rules that every change to it has to follow.
import unicode
import server/saved_state { Tx }
import server/store
import ./bird { Bird, Booking }
import ./geography { is_distance }
import ./landmark { Landmark }
import ./loft { Loft }
import ./plan { Plan }
import ./release { Entry, Flight, Release, max_entries_per_loft }
import ./track { Fix, overlooks_nothing, passes, recognizes_only }

pub const max_lofts = 200
pub const max_birds_per_loft = 20
pub const max_upcoming_plans = 40
pub const max_recent_plans = 100

pub data LoftIndexes { name: store.Index<Text> }

pub LoftIndexes is store.Indexes<Text, Loft> {
  fn add_keys(edit self, _owner: Text, loft: Loft) { @name.add_unique(unicode.name_key(loft.name)) }
}

pub data BirdIndexes { booked_for: store.Index<Text> }

pub BirdIndexes is store.Indexes<(Text, Text), Bird> {
  fn add_keys(edit self, _key: (Text, Text), bird: Bird) {
    if bird.booking is some(booking) { @booked_for.add(booking.release) }
  }
}

pub data ReleaseIndexes { due: store.Index<Moment>, trainer: store.Index<Text> }

pub ReleaseIndexes is store.Indexes<Text, Release> {
  fn add_keys(edit self, _id: Text, release: Release) {
    if release.outcome is none { @due.add(release.at) }
    if release.kind is :training(owner) { @trainer.add(owner) }
  }
}

pub data PlanIndexes {
  // By turn. A member's plans that tie are in the order of their ids, which they were made in.
  due: store.Index<(Moment, Int)>,

  // These begin with the owner.
  time: store.Index<(Text, Moment)>,
  waiting: store.Index<(Text, Moment)>,
  race: store.Index<(Text, Text)>,
}

pub PlanIndexes is store.Indexes<(Text, Text), Plan> {
  fn add_keys(edit self, key: (Text, Text), plan: Plan) {
    @time.add((key.0, plan.at))
    if plan.race is some(race) { @race.add_unique((key.0, race)) }
    if plan.done is none {
      @due.add(plan.turn())
      @waiting.add((key.0, plan.at))
    }
  }
}

// Releases, tracks and plans grow all winter, so they're kept on disk.
pub type State {
  // By owner.
  pub lofts: store.Table<Text, Loft, store.InMemory, LoftIndexes> = store.Table(),
  // By owner and id.
  pub birds: store.Table<(Text, Text), Bird, store.InMemory, BirdIndexes> = store.Table(),
  // By a training flight's id, or a race's date.
  pub releases: store.Table<Text, Release, store.OnDisk, ReleaseIndexes> = store.Table(),
  // By the ids of the release and the bird.
  pub tracks: store.Table<(Text, Text), List<Fix>, store.OnDisk> = store.Table(),
  // By owner and id.
  pub plans: store.Table<(Text, Text), Plan, store.OnDisk, PlanIndexes> = store.Table(),
}

pub State is store.Tables

pub const database = saved_state.Database<State>.new()

// How many of a member's birds are booked for a release. It reads nobody else's rows.
pub fn State.team_size(self, owner: Str, release_id: Str) -> Int {
  @birds.all().under(owner).values().count(bird => bird.booking?.release == release_id)
}

// A plan is waiting until it's done. It's upcoming before its time, and overdue from then on.
pub fn State.upcoming_plans(self, owner: Str, now: Moment) -> Int {
  @plans.all_by(it => it.waiting).under(owner).after((owner, now)).count()
}

fn State.overdue_plans(self, owner: Str, now: Moment) -> Int {
  @plans.all_by(it => it.waiting).under(owner).through((owner, now)).count()
}

// How many of a member's plans had their time less than 24 hours ago.
pub fn State.recent_plans(self, owner: Str, now: Moment) -> Int {
  @plans.all_by(it => it.time).under(owner).after((owner, now - 24h)).through((owner, now)).count()
}

// Whether one of a member's plans shows this bird as released in the booking's flight.
pub fn State.has_released(self, owner: Str, bird_id: Str, booking: Booking) -> Bool {
  plans = @plans.all_by(it => it.time).under((owner, booking.at)).values()
  plans.any(plan => plan.has_released(bird_id, booking.release))
}

// Deletes a batch of a removed member's rows, and returns whether there may be more. The library
// calls it as that member. The races that their birds flew stay, as they're the club's.
pub fn State.remove_member(edit self, edit tx: Tx, _member_id: Str) -> Bool {
  // A new table won't compile until it's listed here.
  State { lofts: _, birds: _, releases: _, tracks: _, plans: _ } = self
  @lofts.remove(tx.user_id)
  _ = @birds.remove_range(:under(tx.user_id))
  plans = @plans.remove_range(:under(tx.user_id), limit: 500)

  trainings = @releases.all_with_key(it => it.trainer, tx.user_id).limit(50).keys()
  for id in trainings {
    @releases.remove(id)
    _ = @tracks.remove_range(:under(id))
  }

  not trainings.is_empty() or not plans.is_empty()
}

pub State is saved_state.Stored {
  keeps_members = true

  // This runs after every change, whichever route or job made it. If a rule is broken, nothing is
  // saved. The rules go by subject: lofts, birds, bookings, releases, plans and the order of time.
  //
  // A rule with `keeps_rule` and `proved require` is also proved, so no route or job can break it.
  // One with `guard_rule` is only checked as the server runs. Most of those rest on an index of a
  // table on disk, and a proof doesn't know which rows such an index gives.
  //
  // It's one function for the sake of the proofs. A `proved require` is proved of each route only
  // if it's written here, and the birds' rules aren't proved with their conditions in helpers.
  fn rules(before: State, after: State, edit tx: Tx) {
    // A new table won't compile until it's listed here.
    State { lofts, birds, releases, tracks, plans } = after

    // ---- Lofts

    only_own_loft = lofts.all_changes(before.lofts, (owner, _, _) => owner == tx.user_id)
    kept_only_own_loft = tx.keeps_rule("a member can change only their own loft", only_own_loft)
    proved require kept_only_own_loft

    lofts_stay = lofts.all_changes(before.lofts, (_, was, now) => was is none or now is none)
    kept_lofts_stay = tx.keeps_rule("a loft is never moved or renamed", lofts_stay)
    proved require kept_lofts_stay

    // ---- Birds

    only_own_birds = birds.all_changes(before.birds, ((owner, id), was, now) => {
      owner == tx.user_id or (now is not none and new_track(before, after, id, was) is not none)
    })

    kept_only_own_birds =
      tx.keeps_rule("only its owner or its flight can change a bird", only_own_birds)
    proved require kept_only_own_birds

    rest_stands = birds.all_changes(before.birds, (_, was, now) => {
      if was is some(earlier) and now is some(later) {
        earlier.rested_at <= later.rested_at
      } else {
        true
      }
    })

    kept_rest_stands = tx.keeps_rule("a bird's rest is never cut short", rest_stands)
    proved require kept_rest_stands

    learns_by_flying = birds.all_changes(before.birds, ((_, id), was, now) => {
      bird = now else return true
      earlier = was else return bird.known.is_empty()
      if bird.known == earlier.known { return true }
      track = new_track(before, after, id, was) else return false
      bird.known.all(landmark => earlier.known.has(landmark) or passes(track, landmark))
    })

    kept_learns_by_flying =
      tx.keeps_rule("a bird learns only landmarks that it flew past", learns_by_flying)
    proved require kept_learns_by_flying

    // ---- Bookings

    booked_when_ready = birds.all_changes(before.birds, (_, was, now) => {
      now?.booking is none
        or now?.booking == was?.booking
        or (was is some(bird)
          and bird.booking is none
          and bird.home_at <= tx.now
          and bird.rested_at <= tx.now)
    })

    kept_booked_when_ready =
      tx.keeps_rule("a bird that's away, resting or booked can't be booked", booked_when_ready)
    proved require kept_booked_when_ready

    booked_for_a_release = birds.all_changes(before.birds, ((owner, _), was, now) => {
      booking = now?.booking else return true
      if was?.booking == booking { return true }
      release = releases.get(booking.release) else return false
      release.outcome is none
        and release.at == booking.at
        and (release.kind is :race or release.kind == :training(owner))
    })

    kept_booked_for_a_release = tx.keeps_rule(
      "a booking is for a race or its owner's training, at its time",
      booked_for_a_release,
    )
    proved require kept_booked_for_a_release

    // A member who leaves takes their birds with them, wherever those are.
    bookings_stand = birds.all_changes(before.birds, ((owner, id), was, now) => {
      bird = was else return true
      if now is none {
        not lofts.has(owner) or (bird.booking is none and bird.rested_at <= tx.now)
      } else if bird.booking is some(booking) and now?.booking is none {
        tx.now < booking.at or new_track(before, after, id, was) is not none
      } else {
        true
      }
    })

    kept_bookings_stand = tx.keeps_rule(
      "a bird is withdrawn only in time, and retired only when it's ready",
      bookings_stand,
    )
    proved require kept_bookings_stand

    teams_fit = birds.all_changes(before.birds, ((owner, _), was, now) => {
      booking = now?.booking else return true
      was?.booking == booking
        or releases.get(booking.release)?.kind != :race
        or after.team_size(owner, booking.release) <= max_entries_per_loft
    })

    tx.guard_rule("a loft races at most 10 birds", teams_fit)

    // ---- Releases and their results

    flown_once = releases.all_changes(before.releases, (_, was, now) => {
      was?.outcome is none or (now is none and was?.kind == :training(tx.user_id))
    })

    tracks_stay = tracks.all_changes(before.tracks, ((release, _), was, now) => {
      was is none or (now is none and not releases.has(release))
    })

    tx.guard_rule("a result never changes", flown_once and tracks_stay)

    releases_stand = releases.all_changes(before.releases, (_, was, now) => match (was, now) {
      (some(earlier), some(later)) =>
        later.kind == earlier.kind and later.site == earlier.site and later.at == earlier.at
      (some(removed), none) => removed.kind == :training(tx.user_id)
      (none, some(added)) => added.kind is :race or added.kind == :training(tx.user_id)
      (none, none) => true
    })

    tx.guard_rule(
      "a release is never moved, and only its owner adds or cancels a training",
      releases_stand,
    )

    flown_in_full = releases.all_changes(before.releases, (id, _, now) => {
      if now is some(release) and release.outcome is none { return true }
      birds.count_by(it => it.booked_for, id) == 0 and (now?.at else tx.now) <= tx.now
    })

    tx.guard_rule("a release isn't flown early, and leaves no bird booked for it", flown_in_full)

    // ---- Plans

    only_own_plans = plans.all_changes(before.plans, ((owner, _), _, _) => owner == tx.user_id)
    kept_only_own_plans = tx.keeps_rule("a member can change only their own plans", only_own_plans)
    proved require kept_only_own_plans

    // A member who leaves takes all of their plans with them.
    plans_stand = plans.all_changes(before.plans, ((owner, _), was, now) => match (was, now) {
      (none, some(added)) => added.done is none and tx.now < added.at
      (some(earlier), some(later)) => earlier.done is none
        and later == Plan { ..earlier, done: later.done }
        and later.at <= tx.now
      (some(removed), none) =>
        not lofts.has(owner) or (removed.done is none and tx.now < removed.at)
      (none, none) => true
    })

    kept_plans_stand =
      tx.keeps_rule("a plan is made or canceled before its time, and done once", plans_stand)
    proved require kept_plans_stand

    plans_are_rationed = plans.all_changes(before.plans, ((owner, _), was, _) => {
      was is not none or before.recent_plans(owner, tx.now) < max_recent_plans
    })

    tx.guard_rule("a member who has had 100 plans in 24 hours adds none", plans_are_rationed)

    // ---- The order of time

    plans_in_order = plans.all_changes(before.plans, (_, _, now) => {
      plan = now else return true
      plan.done is none
        or (before.releases.all_by(it => it.due).before(plan.at).limit(1).count() == 0
          and plans.all_by(it => it.due).before(plan.turn()).limit(1).count() == 0)
    })

    flights_in_order = releases.all_changes(before.releases, (_, _, now) => {
      release = now else return true
      release.outcome is none
        or plans.all_by(it => it.due).through(release.at).limit(1).count() == 0
    })

    tx.guard_rule("plans and flights go in order of time", plans_in_order and flights_in_order)

    // A new bird is in no plan, and a member who has left has no loft.
    waits_for_plans = birds.all_changes(before.birds, ((owner, _), was, _) => {
      owner != tx.user_id
        or was is none
        or not lofts.has(owner)
        or before.overdue_plans(owner, tx.now) == 0
        or after.overdue_plans(owner, tx.now) < before.overdue_plans(owner, tx.now)
    })

    tx.guard_rule("while a plan is overdue, only plans change its owner's birds", waits_for_plans)

    released_birds_fly = birds.all_changes(before.birds, ((owner, id), was, now) => {
      booking = was?.booking else return true
      now?.booking == booking
        or tracks.has((booking.release, id))
        or not lofts.has(owner)
        or not before.has_released(owner, id, booking)
    })

    tx.guard_rule("a bird that a plan has released isn't withdrawn", released_birds_fly)

    // ---- What a flight and a plan save

    // These are only proved, as testing the first would read every track of a race again.
    if not tx.skips_proof {
      proved require every id: Text {
        if before.releases.row(id)?.outcome is none
            and releases.row(id) is some(release)
            and release.outcome is some(outcome) {
          every flight in outcome.flights { after.has_saved(before, id, release.site, flight) }
        }
      }

      proved require every key: (Text, Text) {
        if before.plans.row(key)?.done is none and plans.row(key)?.done is not none {
          after.has_carried_out(before, key.0, key.1)
        }
      }
    }
  }
}

// The track that a change saves for the flight that a bird was booked for.
fn new_track(before: State, after: State, bird_id: Str, was: Bird?) -> List<Fix>? {
  booking = try was?.booking
  key = (booking.release, bird_id)
  if before.tracks.has(key) { none } else { after.tracks.get(key) }
}

// Whether a line of a result, its track and its bird all tell of one flight, which a change has
// just saved.
pub spec fn State.has_saved(self, before: State, id: Str, site: Landmark, flight: Flight) -> Bool {
  Entry { owner, bird_id, meters, .. } = flight.entry
  loft = before.lofts.row(owner) else return false
  was = before.birds.row((owner, bird_id)) else return false
  bird = @birds.row((owner, bird_id)) else return false
  booking = was.booking else return false
  track = @tracks.row((id, bird_id)) else return false
  start = track.first() else return false
  end = track.last() else return false

  booking.release == id
    and is_distance(meters, site.position(), loft.position)
    and start.ms == 0
    and start.position == site.position()
    and end.ms == flight.ms
    and (end.position == loft.position or not flight.is_clocked)
    and (700 * flight.ms <= meters * 60_000 or not flight.is_clocked)
    and bird.home_at
      == booking.at + (if flight.is_clocked { Duration.from_ms(flight.ms) } else { 48h })
    and recognizes_only(track, was.known)
    and overlooks_nothing(track, was.known)
}

// Whether a change has given each of a plan's birds its fate, has booked those that it sends for
// its own release, and has left all other birds as they were.
pub spec fn State.has_carried_out(self, before: State, owner: Str, id: Str) -> Bool {
  plan = before.plans.row((owner, id)) else return false
  done = @plans.row((owner, id))?.done else return false
  birds = plan.birds.map(pick => before.birds.row((owner, pick.bird_id)))
  entered = if plan.race is some(race) { before.team_size(owner, race) } else { 0 }

  done.fates.size == birds.size
    and (done.training is not none) == (plan.race is none and done.fates.has(:released))
    and (every i in 0..birds.size { plan.is_fate(done.fates[i], birds, i, entered) })
    and (every i, pick in plan.birds {
      if plan.sends(birds, i, entered) {
        @birds.row((owner, pick.bird_id))?.booking is some(booking)
          and booking.release == (plan.race else done.training)
          and booking.at == plan.at
          and @releases.row(booking.release)?.site == plan.site
      }
    })
    and every key: (Text, Text) {
      identical(@birds.row(key), before.birds.row(key)) or any i, pick in plan.birds {
        key.0 == owner and key.1 == pick.bird_id and plan.sends(birds, i, entered)
      }
    }
}
