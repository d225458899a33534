// These tests break each rule in `State.rules` on purpose. The routes never do, so nothing else
// would notice if a rule were weakened or removed.
import ./samples { on, stay_in, term_of }

fn small_school() -> State {
  var state = State {}
  state.classes.put("oak", Class { name: "Oak", teachers: ["tess"] })
  state.terms.put("spring", term_of("2027-01-04", "2027-03-25"))
  ada = Pupil {
    name: "Ada",
    household: none,
    guardians: ["pat"],
    enrollments: [stay_in("oak", "2027-01-04")],
  }

  state.pupils.put("ada", Private("ada", ada))
  state
}

fn is_allowed(user_id: Str, role: Role, make_edit: fn(edit State)) -> Bool {
  before = small_school()
  var after = copy before, tx = saved_state.fake_tx(user_id, Moment.epoch(), role.rank)
  make_edit(edit after)
  saved_state.run_rules(before, after, edit tx)
  tx.broken_rule is none
}

fn is_for_office_only(make_edit: fn(edit State)) -> Bool {
  Role.all.filter(role => is_allowed("tess", role, make_edit)) == [:office, :principal]
}

test "only the office changes classes and pupils" {
  expect is_for_office_only(state => state.pupils.remove("ada"))
  expect is_for_office_only(state => state.classes.remove("oak"))
}

test "only the office invites, and in its own name" {
  expect is_for_office_only(state => state.inviters.put("pat", "tess"))
  expect not is_allowed("olive", :office, state => state.inviters.put("pat", "tess"))
}

test "only the office changes the calendar" {
  snow = Closure { first: on("2027-01-13"), last: on("2027-01-13"), kind: :unplanned }
  expect is_for_office_only(state => state.closures.put("snow", snow))
  expect is_for_office_only(state => state.terms.remove("spring"))
}

test "terms don't overlap" {
  summer = term_of("2027-03-25", "2027-07-16")
  expect not is_allowed("olive", :office, state => state.terms.put("summer", summer))
}

fn may_mark(user_id: Str, role: Role, date: Str) -> Bool {
  marks = Private("ada", Marks { morning: :absent })
  is_allowed(user_id, role, state => state.marks.put(("ada", on(date)), marks))
}

test "only a child's teachers and the office mark them" {
  expect may_mark("tess", :teacher, "2027-01-04") and may_mark("olive", :office, "2027-01-04")
  expect not may_mark("tom", :teacher, "2027-01-04") and not may_mark("pat", :parent, "2027-01-04")
  expect not may_mark("tess", :teacher, "2027-01-03")
}

test "only the office records arrivals and pickups" {
  pickup = Private("ada", Movement { kind: :pickup, time: samples.at("11:00") })
  expect is_for_office_only(state => state.movements.put(("ada", on("2027-01-04"), "1"), pickup))
}

fn may_write_note(author: Str, role: Role) -> Bool {
  date = on("2027-01-04")
  note = Private("ada", Note { author, first: date, last: date, session: none, text: "Flu" })
  is_allowed(author, role, state => state.notes.put(("ada", "1"), note))
}

test "only a child's guardians and the office write their notes" {
  expect may_write_note("pat", :parent) and may_write_note("olive", :office)
  expect not may_write_note("paul", :parent) and not may_write_note("tess", :teacher)
}
