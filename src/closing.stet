// Telling when nothing more can turn up in a race. A read sees only what has been saved, so the
// clock alone can't say: a request that was just in time may still be on its way to the disk.
import server/rules
import ./state { database }

// Every change that was made before this time has been saved or dropped. It's only in memory, so
// that it moves on while the disk is full.
pub type Mark { time: Moment }

// No change is under way when the server starts.
pub fn Mark.new(started: Moment) -> Mark { Mark { time: started } }

pub fn Mark.get(self) -> Moment { @time }
pub fn Mark.set(edit self, time: Moment) { @time = time }

pub locked port Closed = Mark { get, set }

// The mark is moved at each whole minute, as that's when races are. It follows the clock back too.
pub fn is_due(now: Moment) -> Bool { now.round_down(1m) != Closed.get().round_down(1m) }

pub fn move_mark(now: Moment) {
  // This writes nothing, but returns only once the changes before it have ended.
  database.change(rules.no_caller(), (_, _) => {})
  Closed.set(now)
}
