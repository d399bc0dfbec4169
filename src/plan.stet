// A member's plan for a training flight or a race, as it's stored. It holds no bird until its time.
import json { Json }
import ./landmark { Landmark }

// It has its own copy of the name, as a plan outlasts a bird that's retired.
pub data Pick { bird_id: Text, bird_name: Text }

pub type Fate = released | booked | away | resting | retired | reserve
pub Fate is Json

// The fates are in the order of the plan's birds. `training` is the flight that it made, if any.
pub data Done { fates: List<Fate>, training: Text? }

// `race` is the id of the race's release, and is none for a training flight. The birds are in order
// of preference.
pub data Plan { site: Landmark, at: Moment, race: Text?, birds: List<Pick>, done: Done? = none }
