// The stored data, and the rules that every change to it follows.
import time { Date }
import server/private_rows { Private }
import server/saved_state { Tx }
import server/store
import ./calendar { Calendar, Closure, Term }
import ./facts { Marks, Movement, Note }
import ./follow_ups { FollowUp }
import ./roles { Role }
import ./roster { Class, Pupil }

pub type State {
  // For each invited account, the account that made its latest code. A code needs its row to work.
  pub inviters: store.Table<Text, Text> = store.Table(),
  pub classes: store.Table<Text, Class> = store.Table(),
  pub terms: store.Table<Text, Term> = store.Table(),
  pub closures: store.Table<Text, Closure> = store.Table(),
  // A child's rows can only be read through access.stet. The child's id is their owner, and the
  // first part of their keys.
  pub pupils: store.Table<Text, Private<Pupil>> = store.Table(),
  pub marks: store.Table<(Text, Date), Private<Marks>> = store.Table(),
  pub movements: store.Table<(Text, Date, Text), Private<Movement>> = store.Table(),
  pub notes: store.Table<(Text, Text), Private<Note>> = store.Table(),
  // Their keys begin with the child's id too, but their owner is `follow_up_owner`.
  pub follow_ups: store.Table<(Text, Text), Private<FollowUp>> = store.Table(),
  // When each parent's and teacher's latest notes were accepted, oldest first.
  pub note_times: store.Table<Text, List<Moment>, store.Unsaved> = store.Table(),
}

pub State is store.Tables

pub const database = saved_state.Database<State>.new()

// This is no child's id, so a child's file can't open their follow-ups.
pub const follow_up_owner = "principal"

pub fn State.calendar(self) -> Calendar {
  Calendar { terms: @terms.all().values(), closures: @closures.all().values() }
}

pub fn State.cancel_codes_from(edit self, inviter: Str) {
  for (account, by) in @inviters.all().to_list() {
    if by == inviter { @inviters.remove(account) }
  }
}

pub fn State.teaches(self, account: Str, class: Str) -> Bool {
  @classes.get(class) is some(found) and found.teachers.has(account)
}

// The reply to a note is kept for a day under its idempotency key, even if the note is withdrawn.
// So the limit is on the notes that an account writes, and not on those that it has.
pub const max_daily_notes = 200

pub fn State.recent_note_times(self, account: Str, now: Moment) -> List<Moment> {
  (@note_times.get(account) else []).filter(accepted => now - accepted < 24h)
}

pub fn State.overlaps_another_term(self, id: Str, term: Term) -> Bool {
  // The routes and the rule below both rely on this, so the rule's proof alone wouldn't see a slip.
  claim every other_id: Text {
    every date: Date {
      if other_id != id
          and @terms.row(other_id) is some(other)
          and other.first <= date <= other.last
          and term.first <= date <= term.last {
        result
      }
    }
  }

  @terms.all().to_list().any(((other_id, other)) => other_id != id and other.overlaps(term))
}

pub State is saved_state.Stored {
  keeps_members = true

  // Each rule is proved for every route, and checked on every change as well.
  fn rules(before: State, after: State, edit tx: Tx) {
    // A new table won't compile until it's listed here.
    State {
      inviters,
      classes,
      terms,
      closures,
      pupils,
      marks,
      movements,
      notes,
      follow_ups,
      note_times,
    } = after

    is_office = Role.of_rank(tx.role).does_office_work()

    invites = inviters.all_changes(before.inviters, (_, _, by) => {
      is_office and (by is none or by == tx.user_id)
    })

    kept_invites = tx.keeps_rule("only the office invites, and in its own name", invites)
    proved require kept_invites

    roster_by_office = classes.all_changes(before.classes, (_, _, _) => is_office)
      and pupils.all_changes(before.pupils, (_, _, _) => is_office)
    kept_roster = tx.keeps_rule("only the office changes classes and pupils", roster_by_office)
    proved require kept_roster

    calendar_by_office = terms.all_changes(before.terms, (_, _, _) => is_office)
      and closures.all_changes(before.closures, (_, _, _) => is_office)
    kept_calendar = tx.keeps_rule("only the office changes the calendar", calendar_by_office)
    proved require kept_calendar

    terms_are_apart = terms.all_changes(before.terms, (id, _, saved) => {
      not (saved is some(term) and after.overlaps_another_term(id, term))
    })

    kept_terms = tx.keeps_rule("terms don't overlap", terms_are_apart)
    proved require kept_terms

    by_own_teacher = marks.all_changes(before.marks, ((id, date), _, _) => {
      row = pupils.get(id) else return false
      class = row.read(private_rows.read_as(id))?.class_on(date) else return false
      is_office or after.teaches(tx.user_id, class)
    })

    kept_marks = tx.keeps_rule("only a child's teachers and the office mark them", by_own_teacher)
    proved require kept_marks

    by_office = movements.all_changes(before.movements, (_, _, _) => is_office)
    kept_movements = tx.keeps_rule("only the office records arrivals and pickups", by_office)
    proved require kept_movements

    // Those that are already saved stay, even if their term's bells change.
    are_timely = movements.all_changes(before.movements, ((id, date, _), _, saved) => {
      movement = saved?.read(private_rows.read_as(id)) else return true
      not after.calendar().is_too_early(date, movement.time)
    })

    kept_timely = tx.keeps_rule("no movement is saved long before its term's morning", are_timely)
    proved require kept_timely

    by_own_guardian = notes.all_changes(before.notes, ((id, _), _, _) => {
      row = pupils.get(id) else return false
      pupil = row.read(private_rows.read_as(id)) else return false
      is_office or pupil.guardians.has(tx.user_id)
    })

    kept_notes =
      tx.keeps_rule("only a child's guardians and the office write their notes", by_own_guardian)
    proved require kept_notes

    in_own_name = notes.all_changes(before.notes, ((id, _), _, saved) => {
      row = saved else return true
      row.read(private_rows.read_as(id))?.author == tx.user_id
    })

    kept_in_own_name = tx.keeps_rule("a note is saved in its writer's own name", in_own_name)
    proved require kept_in_own_name

    by_author = notes.all_changes(before.notes, ((id, _), earlier, _) => {
      row = earlier else return true
      is_office or row.read(private_rows.read_as(id))?.author == tx.user_id
    })

    kept_by_author =
      tx.keeps_rule("only its author and the office replace or withdraw a note", by_author)
    proved require kept_by_author

    goes_alone = notes.all_changes(before.notes, (key, earlier, _) => {
      earlier is none or notes.all_changes(before.notes, (other, _, _) => other == key)
    })

    kept_alone = tx.keeps_rule("withdrawing a note leaves the others as they were", goes_alone)
    proved require kept_alone

    // A note that takes another's place adds no row, but still counts.
    written = max(notes.size() - before.notes.size(), 1)
    recent = before.recent_note_times(tx.user_id, tx.now)
    counts_each = recent.size + written <= max_daily_notes
      and note_times.get(tx.user_id) == recent + List.filled(written, tx.now)
    are_counted =
      notes.all_changes(before.notes, (_, _, saved) => is_office or saved is none or counts_each)

    kept_counted =
      tx.keeps_rule("a parent's or a teacher's note counts toward their limit", are_counted)
    proved require kept_counted

    only_grow =
      note_times.all_changes(before.note_times, (id, _, _) => id == tx.user_id and counts_each)
    kept_counts = tx.keeps_rule("nobody earns a note back, or uses up another's", only_grow)
    proved require kept_counts

    by_principal = follow_ups.all_changes(before.follow_ups, (_, _, saved) => {
      if Role.of_rank(tx.role) is not :principal { return false }
      row = saved else return true
      row.read(private_rows.read_as(follow_up_owner))?.author == tx.user_id
    })

    kept_follow_ups =
      tx.keeps_rule("only the principal follows up, in private and in their own name", by_principal)
    proved require kept_follow_ups

    records_stand = follow_ups.all_changes(before.follow_ups, (_, _, _) => false)
      or (terms.all_changes(before.terms, (_, _, _) => false)
        and closures.all_changes(before.closures, (_, _, _) => false)
        and pupils.all_changes(before.pupils, (_, _, _) => false)
        and marks.all_changes(before.marks, (_, _, _) => false)
        and movements.all_changes(before.movements, (_, _, _) => false)
        and notes.all_changes(before.notes, (_, _, _) => false))
    kept_records = tx.keeps_rule("follow-ups and records never change together", records_stand)
    proved require kept_records

    // A misfiled row would make every later read of that child panic.
    are_filed = pupils.all_changes(before.pupils, (id, _, row) => (row?.owner else id) == id)
      and marks.all_changes(before.marks, ((id, _), _, row) => (row?.owner else id) == id)
      and movements.all_changes(
        before.movements,
        ((id, _, _), _, row) => (row?.owner else id) == id,
      )
      and notes.all_changes(before.notes, ((id, _), _, row) => (row?.owner else id) == id)
    kept_filed = tx.keeps_rule("each row belongs to the child in its key", are_filed)
    proved require kept_filed
  }
}
