// What a member chooses when they invent a bird.
import json { Json }

// `top_speed` is in meters per minute. A bird slows as it works, until it's spent after flying
// alone for `endurance` minutes.
pub table Build | top_speed: Int | endurance: Int {
  sprinter      | 1_280          | 170
  all_rounder   | 1_255          | 300
  stayer        | 1_225          | 600
}

pub Build is Json

// A bird that knows the way home leaves a flock that's more than `tolerance` degrees off it.
pub table Temper | tolerance: Int {
  bold           | 6
  steady         | 14
  loyal          | 22
}

pub Temper is Json
