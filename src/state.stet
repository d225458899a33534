// The stored data, and the rules that every change to it follows.
import server/saved_state { Tx }
import server/store
import ./roles { Role }
import ./roster { Class }

pub type State { pub classes: store.Table<Text, Class> = store.Table() }
pub State is store.Tables

pub const database = saved_state.Database<State>.new()

pub State is saved_state.Stored {
  keeps_members = true

  // Routes refuse these changes themselves. The rules are for the day that one forgets.
  fn rules(before: State, after: State, edit tx: Tx) {
    State { classes } = after  // A new table won't compile until it's listed here.
    is_office = Role.of_rank(tx.role).does_office_work()

    tx.guard_rule(
      "only the office changes classes",
      classes.all_changes(before.classes, (_, _, _) => is_office),
    )
  }
}
