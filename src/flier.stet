// One bird in the air: what it knows, where it wants to go and how tired it is.
import random { Rng }
import ./breed { Build, Temper }
import ./flock { Flock, Intent }
import ./geography { Point, is_distance, squared_meters }
import ./landmark { Landmark, sight }
import ./track { Fix, overlooks_nothing, recognizes_only }
import ./wind { Wind }

const minute_ms = 60_000

// How many minutes a bird keeps its bearings after it last recognized a landmark.
const bearings_last = 12

// Without bearings, a bird steers by an inner compass whose error wanders. These are in degrees.
const usual_compass_error = 24.0
const worst_compass_error = 50.0

// How much of the compass's error is left after a minute.
const compass_memory = 0.98

// A bird is up to this much faster or slower on the day.
const form_spread = 0.02

// A spent bird has lost this much of its speed. It loses little at first, as a steady decline would
// favor the nearer lofts in a short race.
const spent_slowdown = 0.25

// A bird gives up once it could no longer average this many meters per minute. That depends on its
// own distance, as one closing time for all would favor the nearer lofts.
const slowest_clocked = 700

// A bird as it's released.
pub data Entrant { home: Point, build: Build, temper: Temper, known: List<Landmark> }

pub type Progress = flying | home | strayed

pub type Flier {
  pub readonly entrant: Entrant,
  pub readonly track: List<Fix>,
  pub readonly progress: Progress = :flying,
  pub readonly effort: F64 = 0.0,  // in minutes of flying alone
  form: F64,
  compass_error: F64,
}
  claim @track.size > 0
  claim recognizes_only(@track, @entrant.known)
  claim overlooks_nothing(@track, @entrant.known)
  claim @track[0].ms == 0
  claim if @progress is :home { @track[@track.size - 1].position == @entrant.home }
  // Whatever its distance, a bird that's clocked has averaged at least 700 meters a minute, and one
  // that gave up couldn't have done better.
  claim if @progress is :home { 700 * @ms() <= @own_meters() * 60_000 }
  claim if @progress is :strayed { 700 * @ms() >= @own_meters() * 60_000 }

pub fn Flier.new(take entrant: Entrant, site: Landmark, edit rng: Rng) -> Flier {
  claim result.entrant == old entrant and result.track[0].position == site.position()
  claim result.track.size == 1 and result.effort == 0.0 and result.progress is :flying

  position = site.position()
  Flier {
    track: [Fix { ms: 0, position, recognized: recognized_at(position, entrant.known) }],
    entrant,
    form: 1.0 + form_spread * (2.0 * rng.float() - 1.0),
    compass_error: usual_compass_error * rng.normal(),
  }
}

fn recognized_at(position: Point, known: [Landmark]) -> Landmark? {
  claim if result is some(landmark) {
    known.has(landmark) and landmark.is_in_sight_of(position)
  } else {
    every landmark in known { not landmark.is_in_sight_of(position) }
  }

  known.first_where(landmark => landmark.is_in_sight_of(position))
}

fn Flier.last_fix(self) -> Fix { @track[@track.size - 1] }

// How long it has flown.
pub fn Flier.ms(self) -> Int { @last_fix().ms }

// From the release to its own loft.
pub fn Flier.own_meters(self) -> Int {
  claim is_distance(result, @track[0].position, @entrant.home)

  @track[0].position.distance_to(@entrant.home)
}

fn Flier.sees_home(self) -> Bool {
  claim result == (squared_meters(@track[@track.size - 1].position, @entrant.home) <= 4_000 * 4_000)

  @last_fix().position.is_within(sight, @entrant.home)
}

// Whether the landmark was in its sight at one of its last 12 fixes, which are a minute apart.
spec fn Flier.lately_passed(self, landmark: Landmark) -> Bool {
  any at in max(@track.size - 12, 0)..@track.size { landmark.is_in_sight_of(@track[at].position) }
}

fn Flier.knows_way(self) -> Bool {
  claim result == (@sees_home() or any landmark in @entrant.known { @lately_passed(landmark) })

  @sees_home() or @track.last_items(bearings_last).any(fix => fix.recognized is not none)
}

pub fn Flier.intent(self) -> Intent {
  claim result.knows_way == @knows_way() and result.sees_home == @sees_home()
  claim result.temper == @entrant.temper

  // With its bearings it heads straight for its own loft, and without them its compass is off.
  spec straight = @track[@track.size - 1].position.heading_to(@entrant.home)
  spec off_by = if @knows_way() { 0.0 } else { @compass_error.clamp(-50.0, 50.0) }
  claim identical(result.heading, straight + off_by.to_radians())

  knows_way = @knows_way()
  error = if knows_way {
    0.0
  } else {
    @compass_error.clamp(-worst_compass_error, worst_compass_error)
  }

  tiredness = min(@effort / F64(@entrant.build.endurance), 1.0)
  Intent {
    heading: @last_fix().position.heading_to(@entrant.home) + error.to_radians(),
    airspeed: F64(@entrant.build.top_speed) * @form
      * (1.0 - spent_slowdown * tiredness * tiredness),
    knows_way,
    sees_home: @sees_home(),
    temper: @entrant.temper,
  }
}

// Knowing a landmark that it hasn't passed lately makes no difference to how a bird wants to fly.
pub proof fn steers_only_by_what_it_sees(a: Flier, b: Flier) {
  require a.track.size == b.track.size
  require every at, fix in a.track { fix.position == b.track[at].position }
  require Entrant { ..a.entrant, known: [] } == Entrant { ..b.entrant, known: [] }
  require identical((a.effort, a.form, a.compass_error), (b.effort, b.form, b.compass_error))
  require every landmark: Landmark {
    if a.lately_passed(landmark) {
      a.entrant.known.has(landmark) == b.entrant.known.has(landmark)
    }
  }

  claim identical(a.intent(), b.intent())
}

// Flies the leader's course for a minute, or until this bird lands. `me` is its number in `flock`.
pub fn Flier.advance(edit self, me: Size, flock: Flock, course: Intent, wind: Wind, edit rng: Rng) {
  require @progress is :flying

  // A leader flies its own course, and a follower only one that it's willing to.
  proved require if flock.leader == me {
    identical(course, @intent())
  } else {
    @intent().will_follow(course)
  }

  claim @entrant == old @entrant
  claim @track.size == old @track.size + 1 and (old @track).is_prefix_of(@track)

  // It flies for a whole minute, unless it can land in time to average 700 meters a minute over its
  // own distance. A landing is rounded up to a millisecond.
  spec from = (old self).last_fix()
  spec speed = course.airspeed + wind.push_along(course.heading)
  spec to_go = F64(from.position.distance_to((old self).entrant.home))
  spec can_land = to_go <= speed
    and (to_go / speed * 60_000.0).ceil().to_int() is some(last_ms)
    and 700 * (from.ms + last_ms) <= (old self).own_meters() * 60_000
  claim (@progress is :home) == can_land
  claim if @progress is :home {
    (to_go / speed * 60_000.0).ceil().to_int() == @ms() - from.ms
  } else {
    @ms() == from.ms + 60_000 and @last_fix().position == from.position.moved(course.heading, speed)
  }

  spec minutes_flown = if can_land { to_go / speed } else { 1.0 }
  claim identical(@effort, old @effort + minutes_flown * flock.effort_of(me))

  // Its track says whom it followed, and in how large a flock.
  claim @last_fix().flock_size == 1 + flock.followers.size
  claim if flock.leader == me {
    @last_fix().following is none
  } else {
    @last_fix().following == flock.leader
  }

  // It gives up at the end of the minute in which its time runs out.
  claim (@progress is :strayed)
    == (@progress is not :home and @own_meters() * 60_000 <= 700 * @ms())

  Fix { ms, position, .. } = @last_fix()
  step = course.airspeed + wind.push_along(course.heading)
  meters_left = F64(position.distance_to(@entrant.home))

  // A step is shorter than a bird can see, so one that lands is already flying its own course.
  lands = meters_left <= step and @is_in_time_at(ms + whole_ms(meters_left / step))
  minutes = if lands { meters_left / step } else { 1.0 }
  next = if lands { @entrant.home } else { position.moved(course.heading, step) }
  @track.push(Fix {
    ms: ms + if lands { whole_ms(minutes) } else { minute_ms },
    position: next,
    recognized: recognized_at(next, @entrant.known),
    flock_size: flock.size(),
    following: if flock.leader == me { none } else { flock.leader },
  })

  @effort += minutes * flock.effort_of(me)
  @wander(edit rng)
  @progress = if lands { :home } else if @is_out_of_time() { :strayed } else { :flying }
}

fn whole_ms(minutes: F64) -> Int {
  // No bird is credited with a shorter time than it took.
  claim if 0.0 <= minutes <= 1.0 { minutes * 60_000.0 <= F64(result) }

  (minutes * F64(minute_ms)).ceil().to_int() else panic("a step takes at most a minute")
}

// The noise is scaled so that the error's spread stays the same however long the bird flies.
fn Flier.wander(edit self, edit rng: Rng) {
  noise = usual_compass_error * (1.0 - compass_memory * compass_memory).sqrt() * rng.normal()
  @compass_error = compass_memory * @compass_error + noise
}

fn Flier.is_in_time_at(self, ms: Int) -> Bool { ms * slowest_clocked <= @own_meters() * minute_ms }

fn Flier.is_out_of_time(self) -> Bool { @ms() * slowest_clocked >= @own_meters() * minute_ms }
