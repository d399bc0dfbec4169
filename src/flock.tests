fn sure(degrees: F64, airspeed: F64, temper: Temper = :steady) -> Intent {
  Intent { heading: degrees.to_radians(), airspeed, knows_way: true, temper }
}

fn lost(degrees: F64, airspeed: F64) -> Intent {
  Intent { ..sure(degrees, airspeed), knows_way: false }
}

// Each flock as a list of its birds, with its leader first.
fn flocks_of(intents: [Intent]) -> List<List<Size>> {
  var birds = List<(Size, Intent)>()
  for bird, intent in intents { birds.push((bird, intent)) }
  regroup(birds).map(((flock, _)) => [flock.leader] + flock.followers)
}

test "a lost bird follows one that knows its own way, wherever that leads" {
  expect flocks_of([lost(0.0, 1300.0), sure(180.0, 1200.0)]) == [[1, 0]]
}

test "a bird that knows the way leaves when its temper runs out" {
  leader = sure(0.0, 1210.0)
  expect flocks_of([leader, sure(10.0, 1200.0, :bold), sure(10.0, 1200.0, :steady)])
    == [[0, 2], [1]]
  expect flocks_of([leader, sure(-20.0, 1200.0, :steady), sure(20.0, 1200.0, :loyal)])
    == [[0, 2], [1]]
}

test "birds that leave in the same direction form a flock" {
  expect flocks_of([sure(0.0, 1220.0), sure(40.0, 1200.0), sure(42.0, 1210.0)]) == [[0], [2, 1]]
}

test "headings on either side of south are close" {
  expect flocks_of([sure(179.0, 1210.0), sure(-179.0, 1200.0)]) == [[0, 1]]
}

test "a bird that can't keep up is dropped" {
  expect flocks_of([sure(0.0, 1320.0), lost(0.0, 1201.0), lost(0.0, 1199.0)]) == [[0, 1], [2]]
}

test "lost birds part if their compasses disagree" {
  expect flocks_of([lost(0.0, 1210.0), lost(89.0, 1200.0), lost(91.0, 1200.0)]) == [[0, 1], [2]]
}

test "a bird that sees its loft follows nobody" {
  expect flocks_of([sure(0.0, 1210.0), Intent { ..sure(0.0, 1200.0), sees_home: true }])
    == [[0], [1]]
}

test "birds that all want the same course are one flock, however many they are" {
  size = each(40, 2_000)
  expect flocks_of(List.filled(size, sure(0.0, 1200.0))) == [List.filled_by(size, bird => bird)]
}

test "a follower saves a quarter of its effort in a pair, and a leader nothing" {
  pair = Flock { leader: 7, followers: [3] }
  expect pair.effort_of(7) == 1.0 and pair.effort_of(3) == 0.75
  expect Flock { leader: 7, followers: [1, 2, 3] }.effort_of(3) == 0.625
}

test "a follower saves more the larger its flock is" {
  (size, effort) = each((8, 0.5625), (32, 0.515625))
  flock = Flock { leader: 0, followers: List.filled_by(size - 1, i => i + 1) }
  expect flock.effort_of(0) == 1.0 and flock.followers.all(bird => flock.effort_of(bird) == effort)
}

type Degrees = Int where -230 <= it <= 230

test "each bird is in exactly one flock" (birds: List<(Degrees, u8, Bool)>) {
  intents = birds.map(((degrees, extra, knows_way)) => {
    Intent { ..sure(F64(degrees), 1000.0 + F64(extra)), knows_way }
  })

  expect flocks_of(intents).flat_map(flock => copy flock).sorted()
    == List.filled_by(birds.size, i => i)
}
