// The save cutoff: every change that was made before it has been saved or dropped. It tells when
// nothing more can turn up in a race. A read sees only what has been saved, so the clock alone
// can't say: a request that was just in time may still be on its way to the disk.
import server/rules
import ./state { database }

// It's only in memory, so that it moves on while the disk is full.
pub type Cutoff { time: Moment }

// No change is under way when the server starts.
pub fn Cutoff.new(started: Moment) -> Cutoff { Cutoff { time: started } }

pub fn Cutoff.get(self) -> Moment { @time }
pub fn Cutoff.set(edit self, time: Moment) { @time = time }

pub locked port SaveCutoff = Cutoff { get, set }

// The cutoff is moved at each whole minute, as that's when races are. It follows the clock back
// too.
pub fn is_stale(now: Moment) -> Bool { now.round_down(1m) != SaveCutoff.get().round_down(1m) }

pub fn move_to(now: Moment) {
  // This writes nothing, but returns only once the changes before it have ended.
  database.change(rules.no_caller(), (_, _) => {})
  SaveCutoff.set(now)
}
