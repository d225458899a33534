// The stored data, and the rules that every change to it follows.
import time { Date }
import server/private_rows { Private }
import server/saved_state { Tx }
import server/store
import ./calendar { Calendar, Closure, Term }
import ./facts { Marks, Movement, Note }
import ./roles { Role }
import ./roster { Class, Pupil }

pub type State {
  // For each invited account, the account that made its latest code.
  pub inviters: store.Table<Text, Text> = store.Table(),
  pub classes: store.Table<Text, Class> = store.Table(),
  pub terms: store.Table<Text, Term> = store.Table(),
  pub closures: store.Table<Text, Closure> = store.Table(),
  // A child's rows can only be read through access.stet. The child's id is their owner, and the
  // first part of their keys.
  pub pupils: store.Table<Text, Private<Pupil>> = store.Table(),
  pub marks: store.Table<(Text, Date), Private<Marks>> = store.Table(),
  pub movements: store.Table<(Text, Date, Text), Private<Movement>> = store.Table(),
  pub notes: store.Table<(Text, Text), Private<Note>> = store.Table(),
}

pub State is store.Tables

pub const database = saved_state.Database<State>.new()

pub fn State.calendar(self) -> Calendar {
  Calendar { terms: @terms.all().values(), closures: @closures.all().values() }
}

pub fn State.teaches(self, account: Str, class: Str) -> Bool {
  @classes.get(class) is some(found) and found.teachers.has(account)
}

pub fn State.overlaps_another_term(self, id: Str, term: Term) -> Bool {
  @terms.all().to_list().any(((other_id, other)) => other_id != id and other.overlaps(term))
}

pub State is saved_state.Stored {
  keeps_members = true

  // Routes refuse these changes themselves. The rules are for the day that one forgets.
  fn rules(before: State, after: State, edit tx: Tx) {
    // A new table won't compile until it's listed here.
    State { inviters, classes, terms, closures, pupils, marks, movements, notes } = after
    is_office = Role.of_rank(tx.role).does_office_work()

    tx.guard_rule(
      "only the office invites, and in its own name",
      inviters.all_changes(before.inviters, (_, _, inviter) => is_office and inviter == tx.user_id),
    )

    tx.guard_rule(
      "only the office changes classes and pupils",
      classes.all_changes(before.classes, (_, _, _) => is_office)
        and pupils.all_changes(before.pupils, (_, _, _) => is_office),
    )

    tx.guard_rule(
      "only the office changes the calendar",
      terms.all_changes(before.terms, (_, _, _) => is_office)
        and closures.all_changes(before.closures, (_, _, _) => is_office),
    )

    tx.guard_rule("terms don't overlap", terms.all_changes(before.terms, (id, _, saved) => {
      not (saved is some(term) and after.overlaps_another_term(id, term))
    }))

    by_own_teacher = marks.all_changes(before.marks, ((id, date), _, _) => {
      row = pupils.get(id) else return false
      class = row.read(private_rows.read_as(id))?.class_on(date) else return false
      is_office or after.teaches(tx.user_id, class)
    })

    tx.guard_rule("only a child's teachers and the office mark them", by_own_teacher)

    tx.guard_rule(
      "only the office records arrivals and pickups",
      movements.all_changes(before.movements, (_, _, _) => is_office),
    )

    by_own_guardian = notes.all_changes(before.notes, ((id, _), _, _) => {
      row = pupils.get(id) else return false
      pupil = row.read(private_rows.read_as(id)) else return false
      is_office or pupil.guardians.has(tx.user_id)
    })

    tx.guard_rule("only a child's guardians and the office write their notes", by_own_guardian)

    in_own_name = notes.all_changes(before.notes, ((id, _), _, saved) => {
      row = saved else return true
      row.read(private_rows.read_as(id))?.author == tx.user_id
    })

    tx.guard_rule("a note is saved in its writer's own name", in_own_name)

    by_author = notes.all_changes(before.notes, ((id, _), earlier, _) => {
      row = earlier else return true
      is_office or row.read(private_rows.read_as(id))?.author == tx.user_id
    })

    tx.guard_rule("only its author and the office replace or withdraw a note", by_author)

    // A misfiled row would make every later read of that child panic.
    are_filed = pupils.all_changes(
      before.pupils,
      (id, _, saved) => saved is none or saved?.owner == id,
    )
      and marks.all_changes(before.marks, (key, _, saved) => saved is none or saved?.owner == key.0)
      and movements.all_changes(
        before.movements,
        (key, _, saved) => saved is none or saved?.owner == key.0,
      )
      and notes.all_changes(before.notes, (key, _, saved) => saved is none or saved?.owner == key.0)

    tx.guard_rule("each row belongs to the child in its key", are_filed)
  }
}
