// For the scripts: saving a club's past before the server starts, since they can't wait for it.
import server/members
import server/saved_state { Tx }
import server/store
import /src/bird { Bird }
import /src/loft { Loft, Name }
import /src/plan { Plan }
import /src/release { Release }
import /src/state { BirdIndexes, LoftIndexes, PlanIndexes, ReleaseIndexes }

// The server's tables without its rules, which would refuse entries and plans that are dated in the
// past.
pub type Backdated {
  pub lofts: store.Table<Text, Loft, store.InMemory, LoftIndexes> = store.Table(),
  pub birds: store.Table<(Text, Text), Bird, store.InMemory, BirdIndexes> = store.Table(),
  pub releases: store.Table<Text, Release, store.OnDisk, ReleaseIndexes> = store.Table(),
  pub plans: store.Table<(Text, Text), Plan, store.OnDisk, PlanIndexes> = store.Table(),
}

pub Backdated is store.Tables

pub Backdated is saved_state.Stored {
  keeps_members = true
  fn rules(_before: Backdated, _after: Backdated, edit _tx: Tx) {}
}

pub const database = saved_state.Database<Backdated>.new()

// Returns the new member's id.
pub fn add_member(edit tx: Tx, name: Str) -> Text {
  members.add_account(edit tx, name, members.no_password(), database).id
}

pub fn longest_name(start: Str) -> Name { Name.of(start.pad_end(40, 'x')) else panic("it fits") }
