// Flying all the birds of a release, a minute at a time. Training flights and races both use this.
import random { Rng }
import ./flier { Entrant, Flier }
import ./landmark { Landmark }
import ./track { recognizes_only }
import ./wind { Wind }

// Returns each entrant once it has landed or given up, in the order that they were given.
pub fn fly(entrants: [Entrant], site: Landmark, wind: Wind, edit rng: Rng) -> List<Flier> {
  claim result.size == entrants.size
  claim every i, flier in result { recognizes_only(flier.track, entrants[i].known) }

  var fliers = List<Flier>()
  for entrant in entrants { fliers.push(Flier(entrant, site, edit rng)) }

  for edit flier in fliers {
    while flier.progress is :flying { flier.advance(flier.intent(), wind, edit rng) }
  }

  fliers
}
