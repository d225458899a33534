// These tests break each rule in `State.rules` on purpose. The routes never do, so nothing else
// would notice if a rule were weakened or removed.
import ./facts { NoteText }
import ./samples { on, enrollment_in, term_of }

fn note_by(author: Str, text: NoteText) -> Private<Note> {
  date = on("2027-01-04")
  Private("ada", Note { author, first: date, last: date, session: none, text })
}

fn small_school() -> State {
  var state = State {}
  state.classes.put("oak", Class { name: "Oak", teachers: ["tess"] })
  state.terms.put("spring", term_of("2027-01-04", "2027-03-25"))
  state.inviters.put("sam", "olive")
  ada = Pupil {
    name: "Ada",
    household: none,
    guardians: ["pat", "sam"],
    enrollments: [enrollment_in("oak", "2027-01-04")],
  }

  state.pupils.put("ada", Private("ada", ada))
  state.notes.put(("ada", "sam's"), note_by("sam", "A cold"))
  state.notes.put(("ada", "a former guardian's"), note_by("paul", "A cough"))
  state
}

fn passes_rules(before: State, user_id: Str, role: Role, make_edit: fn(edit State)) -> Bool {
  var after = copy before, tx = saved_state.fake_tx(user_id, Moment.epoch(), role.rank)
  make_edit(edit after)
  saved_state.run_rules(before, after, edit tx)
  tx.broken_rule is none
}

// The edit is counted as a note, so that the daily limit isn't what refuses it.
fn is_allowed(user_id: Str, role: Role, make_edit: fn(edit State)) -> Bool {
  passes_rules(small_school(), user_id, role, state => {
    state.note_times.put(user_id, [Moment.epoch()])
    make_edit(edit state)
  })
}

fn is_for_office_only(make_edit: fn(edit State)) -> Bool {
  Role.all.filter(role => is_allowed("tess", role, make_edit)) == [:office, :principal]
}

test "only the office changes classes and pupils" {
  expect is_for_office_only(state => state.pupils.remove("ada"))
  expect is_for_office_only(state => state.classes.remove("oak"))
}

test "only the office invites, and in its own name" {
  expect is_for_office_only(state => state.inviters.put("pat", "tess"))
  expect not is_allowed("olive", :office, state => state.inviters.put("pat", "tess"))
}

test "only the office cancels codes" {
  expect is_for_office_only(state => state.cancel_codes_from("olive"))
}

test "only the office changes the calendar" {
  snow = Closure { first: on("2027-01-13"), last: on("2027-01-13"), kind: :unplanned }
  expect is_for_office_only(state => state.closures.put("snow", snow))
  expect is_for_office_only(state => state.terms.remove("spring"))
}

test "terms don't overlap" {
  summer = term_of("2027-03-25", "2027-07-16")
  expect not is_allowed("olive", :office, state => state.terms.put("summer", summer))
}

fn may_mark(user_id: Str, role: Role, date: Str) -> Bool {
  marks = Private("ada", Marks { morning: :absent })
  is_allowed(user_id, role, state => state.marks.put(("ada", on(date)), marks))
}

test "only a child's teachers and the office mark them" {
  expect may_mark("tess", :teacher, "2027-01-04") and may_mark("olive", :office, "2027-01-04")
  expect not may_mark("tom", :teacher, "2027-01-04") and not may_mark("pat", :parent, "2027-01-04")
  expect not may_mark("tess", :teacher, "2027-01-03")
}

test "only the office records arrivals and pickups" {
  pickup = Private("ada", Movement { kind: :pickup, time: samples.at("11:00") })
  expect is_for_office_only(state => state.movements.put(("ada", on("2027-01-04"), "1"), pickup))
}

test "no movement is saved long before its term's morning, but one that's there may stay or go" {
  (time, is_timely) = each(("00:00", false), ("05:59:59", false), ("06:00", true), ("23:59", true))
  movement = Private("ada", Movement { kind: each(facts.Direction.all), time: samples.at(time) })
  date = on("2027-01-04")
  expect is_allowed("olive", :office, state => state.movements.put(("ada", date, "1"), movement))
    == is_timely

  var before = small_school()
  before.movements.put(("ada", date, "1"), movement)
  arrival = Private("ada", Movement { kind: :arrival, time: samples.at("09:10") })
  expect passes_rules(
    before,
    "olive",
    :office,
    state => state.movements.put(("ada", date, "2"), arrival),
  )
  expect passes_rules(before, "olive", :office, state => state.movements.remove(("ada", date, "1")))
}

fn may_write_note(author: Str, role: Role) -> Bool {
  is_allowed(author, role, state => state.notes.put(("ada", "1"), note_by(author, "Flu")))
}

test "only a child's guardians and the office write their notes" {
  expect may_write_note("pat", :parent) and may_write_note("olive", :office)
  expect not may_write_note("paul", :parent) and not may_write_note("tess", :teacher)
}

test "nobody writes a note in another's name, or changes another's words" {
  (user, role) = each(("pat", Role.parent), ("olive", :office), ("head", :principal))
  id = each("1", "sam's")
  expect not is_allowed(user, role, state => state.notes.put(("ada", id), note_by("sam", "Flu")))
}

test "only its author and the office take a note away" {
  for (user, role, may) in [
    ("sam", Role.parent, true),
    ("olive", Role.office, true),
    ("pat", Role.parent, false),
    ("tess", Role.teacher, false),
  ] {
    expect is_allowed(user, role, state => state.notes.remove(("ada", "sam's"))) == may
    expect is_allowed(user, role, state => state.notes.put(("ada", "sam's"), note_by(user, "Flu")))
      == may
  }

  expect not is_allowed(
    "paul",
    :parent,
    state => state.notes.remove(("ada", "a former guardian's")),
  )
}

test "withdrawing a note leaves the others as they were" {
  other = each("kept", "withdrawn", "replaced", "added")
  allowed = is_allowed("olive", :office, state => {
    state.notes.remove(("ada", "sam's"))
    match other {
      "kept" => {}
      "withdrawn" => state.notes.remove(("ada", "a former guardian's"))
      "replaced" => state.notes.put(("ada", "a former guardian's"), note_by("olive", "Flu"))
      else => state.notes.put(("ada", "1"), note_by("olive", "Flu"))
    }
  })

  expect allowed == (other == "kept")
}

fn times(count: Size) -> List<Moment> { List.filled(count, Moment.epoch()) }

// Whether Pat may add this many notes, in a change that takes her count from `was` to `becomes`.
fn may_add_notes(role: Role, added: Size, was: Size, becomes: Size) -> Bool {
  var before = small_school()
  before.note_times.put("pat", times(was))
  passes_rules(before, "pat", role, state => {
    for i in 0..added { state.notes.put(("ada", "{i}"), note_by("pat", "Flu")) }
    state.note_times.put("pat", times(becomes))
  })
}

test "a parent's or a teacher's note counts toward their limit" {
  role = each(Role.parent, Role.teacher)
  expect may_add_notes(role, 1, was: 199, becomes: 200)
  expect not may_add_notes(role, 1, was: 200, becomes: each(200, 201))
  expect not may_add_notes(role, 1, was: 5, becomes: 5)
  expect not may_add_notes(role, 2, was: 5, becomes: 6)
  expect may_add_notes(each(Role.office, Role.principal), 2, was: 0, becomes: 0)
}

test "notes that are saved together each count, and all have to fit" {
  role = each(Role.parent, Role.teacher)
  expect may_add_notes(role, 3, was: 197, becomes: 200)
  expect not may_add_notes(role, 3, was: 198, becomes: each(199, 200, 201))
  expect not may_add_notes(role, 3, was: 5, becomes: each(7, 9))
  expect not may_add_notes(role, 1, was: 5, becomes: 7)
}

test "nobody earns a note back, or uses up another's" {
  expect not may_add_notes(:parent, 0, was: 5, becomes: 4)
  expect not is_allowed("pat", :parent, state => state.note_times.put("sam", times(1)))
}

fn follow_up_by(author: Str, owner: Str = follow_up_owner) -> Private<FollowUp> {
  date = on("2027-01-04")
  Private(owner, FollowUp { author, made: date, dates: [date], text: "Rang home" })
}

test "only the principal follows up, in private and in their own name" {
  var before = small_school()
  before.follow_ups.put(("ada", "1"), follow_up_by("deputy"))
  role = each(Role.all)
  expect passes_rules(before, "head", role, state => state.follow_ups.remove(("ada", "1")))
    == (role is :principal)

  (author, owner) = (each("head", "deputy"), each(follow_up_owner, "ada"))
  expect is_allowed(
    "head",
    role,
    state => state.follow_ups.put(("ada", "1"), follow_up_by(author, owner)),
  ) == (role is :principal and author == "head" and owner != "ada")
}

test "follow-ups and records never change together" {
  date = on("2027-01-04")
  (follows_up, table_name) =
    (each(true, false), each("terms", "closures", "pupils", "marks", "movements", "notes"))
  allowed = is_allowed("head", :principal, state => {
    if follows_up { state.follow_ups.put(("ada", "1"), follow_up_by("head")) }
    pickup = Movement { kind: :pickup, time: samples.at("11:00") }
    match table_name {
      "terms" => state.terms.remove("spring")
      "closures" =>
        state.closures.put("snow", Closure { first: date, last: date, kind: :unplanned })
      "pupils" => state.pupils.remove("ada")
      "marks" => state.marks.put(("ada", date), Private("ada", Marks {}))
      "movements" => state.movements.put(("ada", date, "1"), Private("ada", pickup))
      else => state.notes.remove(("ada", "sam's"))
    }
  })

  expect allowed == not follows_up
}

test "each row belongs to the child in its key" {
  (date, pickup) = (on("2027-01-04"), Movement { kind: :pickup, time: samples.at("11:00") })
  ben = Pupil { name: "Ben", household: none, guardians: [], enrollments: [] }
  note = Note { author: "olive", first: date, last: date, session: none, text: "Flu" }
  (owner, table_name) = (each("ada", "ben"), each("pupils", "marks", "movements", "notes"))
  allowed = is_allowed("olive", :office, state => match table_name {
    "pupils" => state.pupils.put("ada", Private(owner, ben))
    "marks" => state.marks.put(("ada", date), Private(owner, Marks {}))
    "movements" => state.movements.put(("ada", date, "1"), Private(owner, pickup))
    else => state.notes.put(("ada", "1"), Private(owner, note))
  })

  expect allowed == (owner == "ada")
}
