// Flying all the birds of a release, a minute at a time. Training flights and races both use this.
import random { Rng }
import ./flier { Entrant, Flier }
import ./flock
import ./landmark { Landmark }
import ./track { recognizes_only }
import ./wind { Wind }

// Returns each entrant once it has landed or given up, in the order that they were given.
pub fn fly(entrants: [Entrant], site: Landmark, wind: Wind, edit rng: Rng) -> List<Flier> {
  claim result.size == entrants.size
  claim every i, flier in result { recognizes_only(flier.track, entrants[i].known) }

  var fliers = List<Flier>()
  for entrant in entrants { fliers.push(Flier(entrant, site, edit rng)) }

  // Each group is birds that are in one place. They all start together, and groups only split.
  var groups: List<List<Size>> = [List.filled_by(entrants.size, bird => bird)]
  while not groups.is_empty() {
    var still_flying = List<List<Size>>()
    for group in groups {
      for (together, course) in flock.regroup(group.map(bird => (bird, fliers[bird].intent()))) {
        var birds = [together.leader] + together.followers
        for bird in birds { fliers[bird].advance(bird, together, course, wind, edit rng) }

        birds.retain(bird => fliers[bird].progress is :flying)
        if not birds.is_empty() { still_flying.push(birds) }
      }
    }

    groups = still_flying
  }

  fliers
}
