// Flying all the birds of a release, a minute at a time. Training flights and races both use this.
import random { Rng }
import ./flier { Entrant, Flier }
import ./flock { Flock, Intent }
import ./landmark { Landmark }
import ./track { recognizes_only }
import ./wind { Wind }

// Returns each entrant once it has landed or given up, in the order that they were given.
pub fn fly(entrants: [Entrant], site: Landmark, wind: Wind, edit rng: Rng) -> List<Flier> {
  claim result.size == entrants.size
  claim every i, flier in result { recognizes_only(flier.track, entrants[i].known) }
  claim every i, flier in result {
    flier.entrant == entrants[i] and flier.track[0].position == site.position()
  }

  var fliers = List<Flier>()
  for entrant in entrants { fliers.push(Flier(entrant, site, edit rng)) }

  // Each group is birds that are in one place. They all start together, and groups only split.
  var groups: List<List<Size>> = [List.filled_by(entrants.size, bird => bird)]
  while not groups.is_empty() {
    invariant every group in groups { has_no_repeats(group) }

    var still_flying = List<List<Size>>()
    for group in groups {
      still_flying.append(fly_minute(edit fliers, group, wind, edit rng))
    }

    groups = still_flying
  }

  fliers
}

spec fn is_same_flight(a: Flier, b: Flier) -> Bool {
  a.entrant == b.entrant and a.track[0] == b.track[0]
}

spec fn has_no_repeats(birds: [Size]) -> Bool {
  every bird: Size { birds.count_of(bird) <= 1 }
}

// Returns the groups that this one has split into, without the birds whose flights have ended.
fn fly_minute(
  edit fliers: List<Flier>,
  group: [Size],
  wind: Wind,
  edit rng: Rng,
) -> List<List<Size>> {
  proved require has_no_repeats(group)
  claim fliers.size == old fliers.size
  claim every i, flier in fliers { is_same_flight(flier, (old fliers)[i]) }
  claim every birds in result { has_no_repeats(birds) }

  intents = group.map(bird => (bird, fliers[bird].intent()))
  prove every bird: Size { intents.count(it => it.0 == bird) == group.count_of(bird) }
  prove every (bird, intent) in intents {
    bird < fliers.size and identical(intent, fliers[bird].intent())
  }

  flocks = flock.regroup(intents)
  var still_flying = List<List<Size>>()

  // The proof shows that no bird moves between stating its intent and joining its flock.
  for done, (together, course) in flocks {
    invariant fliers.size == old fliers.size
    invariant every i, flier in fliers { is_same_flight(flier, (old fliers)[i]) }
    invariant every birds in still_flying { has_no_repeats(birds) }
    invariant every bird in 0..fliers.size {
      if flocks[..done].sum(((flock, _)) => flock.places_of(bird)) == 0 {
        identical(fliers[bird], (old fliers)[bird])
      }
    }

    prove every bird: Size {
      flocks[..done].sum(((flock, _)) => flock.places_of(bird)) + together.places_of(bird) <= 1
    }

    prove every bird in together.followers {
      bird < fliers.size and identical(fliers[bird], (old fliers)[bird])
    } by {
      prove together.places_of(bird) >= 1
    }

    prove every bird in together.followers { (old fliers)[bird].intent().will_follow(course) }
    birds = fly_flock(edit fliers, together, course, wind, edit rng)
    if not birds.is_empty() { still_flying.push(birds) }
  }

  still_flying
}

// Returns the flock's birds that are still flying.
fn fly_flock(
  edit fliers: List<Flier>,
  together: Flock,
  course: Intent,
  wind: Wind,
  edit rng: Rng,
) -> List<Size> {
  proved require every bird: Size { together.places_of(bird) <= 1 }
  proved require together.leader < fliers.size
    and identical(course, fliers[together.leader].intent())
  proved require every bird in together.followers {
    bird < fliers.size and fliers[bird].intent().will_follow(course)
  }

  claim fliers.size == old fliers.size
  claim every i, flier in fliers { is_same_flight(flier, (old fliers)[i]) }
  claim every i, flier in fliers {
    if together.places_of(i) == 0 { identical(flier, (old fliers)[i]) }
  }

  claim has_no_repeats(result)

  var birds = [together.leader] + together.followers
  prove every bird: Size { birds.count_of(bird) == together.places_of(bird) }
  for done, bird in birds {
    invariant every i, flier in fliers {
      if birds[..done].count_of(i) == 0 { identical(flier, (old fliers)[i]) }
    }

    prove birds[..done].count_of(bird) == 0
    fliers[bird].advance(bird, together, course, wind, edit rng)
  }

  birds.retain(bird => fliers[bird].progress is :flying)
  birds
}
