// The stored data, and the rules that every change to it has to follow.
import unicode
import server/saved_state { Tx }
import server/store
import ./bird { Bird }
import ./loft { Loft }

pub const max_lofts = 200
pub const max_birds_per_loft = 20

pub data LoftIndexes { name: store.Index<Text> }

pub LoftIndexes is store.Indexes<Text, Loft> {
  fn add_keys(edit self, _owner: Text, loft: Loft) { @name.add_unique(unicode.name_key(loft.name)) }
}

pub type State {
  // A loft's id is its owner's.
  pub lofts: store.Table<Text, Loft, store.InMemory, LoftIndexes> = store.Table(),
  pub birds: store.Table<(Text, Text), Bird> = store.Table(),  // by owner and id
}

pub State is store.Tables

pub const database = saved_state.Database<State>.new()

// Deletes a removed member's rows. The library calls it as that member.
pub fn State.remove_member(edit self, edit tx: Tx, _member_id: Str) {
  State { lofts: _, birds: _ } = self  // A new table won't compile until it's listed here.
  @lofts.remove(tx.user_id)
  _ = @birds.remove_range(:under(tx.user_id))
}

pub State is saved_state.Stored {
  keeps_members = true

  // This runs after every change, whichever route or job made it. If a rule is broken, nothing is
  // saved.
  fn rules(before: State, after: State, edit tx: Tx) {
    State { lofts, birds } = after  // A new table won't compile until it's listed here.

    only_own_loft = lofts.all_changes(before.lofts, (owner, _, _) => owner == tx.user_id)
    tx.guard_rule("a member can change only their own loft", only_own_loft)

    lofts_stay = lofts.all_changes(before.lofts, (_, was, now) => {
      was is none or now is none or was?.position == now?.position
    })

    tx.guard_rule("a loft never moves", lofts_stay)

    only_own_birds = birds.all_changes(before.birds, ((owner, _), _, _) => owner == tx.user_id)
    tx.guard_rule("a member can change only their own birds", only_own_birds)
  }
}
