// Where a bird has been.
import ./geography { Point }
import ./landmark { Landmark }

// A track has one of these for the release, one for each minute after it, and one for the landing.
pub data Fix {
  ms: Int,  // since the release
  position: Point,
  recognized: Landmark? = none,

  // The flock that it came here in, and the entrant that it was following, if any.
  flock_size: Int = 1,
  following: Size? = none,
}

// Whether every landmark that was recognized on this track was known to the bird, and in its sight.
pub spec fn recognizes_only(track: [Fix], known: [Landmark]) -> Bool {
  every fix in track {
    if fix.recognized is some(landmark) {
      known.has(landmark) and landmark.is_in_sight_of(fix.position)
    }
  }
}

// Whether something was recognized wherever a landmark that the bird knew was in its sight.
pub spec fn overlooks_nothing(track: [Fix], known: [Landmark]) -> Bool {
  every fix in track {
    if fix.recognized is none {
      every landmark in known { not landmark.is_in_sight_of(fix.position) }
    }
  }
}

// Whether a bird on this track flew past the landmark.
pub fn passes(track: [Fix], landmark: Landmark) -> Bool {
  claim result == any fix in track { landmark.is_in_sight_of(fix.position) }

  track.any(fix => landmark.is_in_sight_of(fix.position))
}
