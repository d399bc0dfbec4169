// What a member chooses when they invent a bird.
import json { Json }

// `top_speed` is in meters per minute. A bird slows as it works, until it's spent after flying
// alone for `endurance` minutes.
pub table Build | top_speed: Int | endurance: Int {
  sprinter      | 1_300          | 120
  all_rounder   | 1_250          | 260
  stayer        | 1_210          | 600
}

pub Build is Json
