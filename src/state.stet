// The stored data, and the rules that every change to it follows.
import server/saved_state { Tx }
import server/store
import ./roles { Role }
import ./roster { Class }

pub type State {
  // For each invited account, the account that made its latest code.
  pub inviters: store.Table<Text, Text> = store.Table(),
  pub classes: store.Table<Text, Class> = store.Table(),
}

pub State is store.Tables

pub const database = saved_state.Database<State>.new()

pub State is saved_state.Stored {
  keeps_members = true

  // Routes refuse these changes themselves. The rules are for the day that one forgets.
  fn rules(before: State, after: State, edit tx: Tx) {
    State { inviters, classes } = after  // A new table won't compile until it's listed here.
    is_office = Role.of_rank(tx.role).does_office_work()

    tx.guard_rule(
      "only the office invites, and in its own name",
      inviters.all_changes(before.inviters, (_, _, inviter) => is_office and inviter == tx.user_id),
    )

    tx.guard_rule(
      "only the office changes classes",
      classes.all_changes(before.classes, (_, _, _) => is_office),
    )
  }
}
