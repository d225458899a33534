// What each rule in `State.rules` asks of a change, in the same order.
//
// `all_changes` tests each row that the change added, edited or removed. It passes the row's key,
// the row as it was and the row as it's saved, either of which may be none.
part of state

fn is_by_office(tx: Tx) -> Bool { Role.of_rank(tx.role).does_office_work() }

// No changed row passes this test, so it holds only if there are none.
fn is_unchanged<K: store.SavedKey, V: Copy + Owned + Equal>(
  before: store.Table<K, V>,
  after: store.Table<K, V>,
) -> Bool {
  after.all_changes(before, (_, _, _) => false)
}

// Invitations, the roster and the calendar

fn office_invites_in_own_name(before: State, after: State, tx: Tx) -> Bool {
  is_office = is_by_office(tx)
  after.inviters.all_changes(before.inviters, (_, _, by) => {
    is_office and (by is none or by == tx.user_id)
  })
}

fn office_changes_roster(before: State, after: State, tx: Tx) -> Bool {
  is_by_office(tx)
    or (is_unchanged(before.classes, after.classes) and is_unchanged(before.pupils, after.pupils))
}

fn office_changes_calendar(before: State, after: State, tx: Tx) -> Bool {
  is_by_office(tx)
    or (is_unchanged(before.terms, after.terms) and is_unchanged(before.closures, after.closures))
}

fn terms_are_apart(before: State, after: State) -> Bool {
  after.terms.all_changes(before.terms, (id, _, saved) => {
    not (saved is some(term) and after.overlaps_another_term(id, term))
  })
}

// Marks and movements

fn teacher_or_office_marks(before: State, after: State, tx: Tx) -> Bool {
  is_office = is_by_office(tx)
  after.marks.all_changes(before.marks, ((id, date), _, _) => {
    row = after.pupils.get(id) else return false
    class = row.read(private_rows.read_as(id))?.class_on(date) else return false
    is_office or after.teaches(tx.user_id, class)
  })
}

fn office_records_movements(before: State, after: State, tx: Tx) -> Bool {
  is_by_office(tx) or is_unchanged(before.movements, after.movements)
}

// Those that are already saved are kept, even if their term's bells change.
fn movements_are_timely(before: State, after: State) -> Bool {
  after.movements.all_changes(before.movements, ((id, date, _), _, saved) => {
    movement = saved?.read(private_rows.read_as(id)) else return true
    not after.calendar().is_too_early(date, movement.time)
  })
}

// Who may touch a note

fn guardian_or_office_changes_notes(before: State, after: State, tx: Tx) -> Bool {
  is_office = is_by_office(tx)
  after.notes.all_changes(before.notes, ((id, _), _, _) => {
    row = after.pupils.get(id) else return false
    pupil = row.read(private_rows.read_as(id)) else return false
    is_office or pupil.guardians.has(tx.user_id)
  })
}

fn notes_are_in_own_name(before: State, after: State, tx: Tx) -> Bool {
  after.notes.all_changes(before.notes, ((id, _), _, saved) => {
    row = saved else return true
    row.read(private_rows.read_as(id))?.author == tx.user_id
  })
}

fn author_or_office_withdraws(before: State, after: State, tx: Tx) -> Bool {
  is_office = is_by_office(tx)
  after.notes.all_changes(before.notes, ((id, _), earlier, _) => {
    row = earlier else return true
    is_office or row.read(private_rows.read_as(id))?.author == tx.user_id
  })
}

// A change may add several notes, but one that replaces or withdraws a note touches no other.
fn withdrawal_spares_other_notes(before: State, after: State) -> Bool {
  after.notes.all_changes(before.notes, (key, earlier, _) => {
    earlier is none or is_only_changed_note(before, after, key)
  })
}

fn is_only_changed_note(before: State, after: State, key: (Text, Text)) -> Bool {
  after.notes.all_changes(before.notes, (changed, _, _) => changed == key)
}

// The daily limit on notes

// Whether the writer's count grew by the notes in this change, and is still within the limit.
fn is_counted_within_limit(before: State, after: State, tx: Tx) -> Bool {
  // A note that takes another's place adds no row, but still counts.
  written = max(after.notes.size() - before.notes.size(), 1)
  recent = before.recent_note_times(tx.user_id, tx.now)
  recent.size + written <= max_daily_notes
    and after.note_times.get(tx.user_id) == recent + List.filled(written, tx.now)
}

fn saved_notes_are_counted(before: State, after: State, tx: Tx) -> Bool {
  is_by_office(tx)
    or after.notes.all_changes(before.notes, (_, _, saved) => saved is none)
    or is_counted_within_limit(before, after, tx)
}

fn only_own_count_grows(before: State, after: State, tx: Tx) -> Bool {
  after.note_times.all_changes(before.note_times, (id, _, _) => {
    id == tx.user_id and is_counted_within_limit(before, after, tx)
  })
}

// Follow-ups

fn principal_follows_up(before: State, after: State, tx: Tx) -> Bool {
  after.follow_ups.all_changes(before.follow_ups, (_, _, saved) => {
    if Role.of_rank(tx.role) is not :principal { return false }
    row = saved else return true
    row.read(private_rows.read_as(follow_up_owner))?.author == tx.user_id
  })
}

fn follow_ups_spare_records(before: State, after: State) -> Bool {
  is_unchanged(before.follow_ups, after.follow_ups)
    or (is_unchanged(before.terms, after.terms)
      and is_unchanged(before.closures, after.closures)
      and is_unchanged(before.pupils, after.pupils)
      and is_unchanged(before.marks, after.marks)
      and is_unchanged(before.movements, after.movements)
      and is_unchanged(before.notes, after.notes))
}

// All of a child's own tables

// A misfiled row would make every later read of that child panic.
fn rows_are_filed(before: State, after: State) -> Bool {
  State { pupils, marks, movements, notes, .. } = after
  pupils.all_changes(before.pupils, (id, _, row) => is_filed_under(id, row))
    and marks.all_changes(before.marks, ((id, _), _, row) => is_filed_under(id, row))
    and movements.all_changes(before.movements, ((id, _, _), _, row) => is_filed_under(id, row))
    and notes.all_changes(before.notes, ((id, _), _, row) => is_filed_under(id, row))
}

// A row that's been removed passes.
fn is_filed_under<T: Copy + Owned>(child: Str, row: Private<T>?) -> Bool {
  (row?.owner else child) == child
}
