// The school that scenes work with. Its children go by their names, and dates are written as for
// `samples.on`.
import json
import time { Date }
import server/scenarios { Reply, TestClient }
import ./forms { PupilFields, class_form, follow_up_form, marks_form, movement_form, term_form }
import ./roster { Enrollment }
import ./samples { on, enrollment_in }
import ./scene { Person, add_person, log_in, with_server }

// Tess is the `teacher` of every class, and Pat is the `parent`. `oak` is the first class's id.
// `ids` has each child's id, and `as_enrolled` has what the office first sent for them.
pub data School {
  head: TestClient,
  office: TestClient,
  teacher: Person,
  parent: Person,
  oak: Text,
  first_day: Text,
  ids: Map<Text, Text> = Map(),
  as_enrolled: Map<Text, PupilFields> = Map(),
}

// One term, and no children yet.
fn with_term(first_day: Str, last_day: Str, scene: fn(edit School)) {
  with_server(() => {
    head = log_in("head")
    office = add_person(head, "olive", "office").client
    (teacher, parent) = (add_person(head, "tess", "teacher"), add_person(office, "pat", "parent"))
    expect office.post("/terms", term_form(first_day, last_day)).status() == 201
    oak = office.post("/classes", class_form("Oak", [teacher.id])).text_at("id")
    var school = School { head, office, teacher, parent, oak, first_day }
    scene(edit school)
  })
}

// The spring of 2027, which is under way. Ada and Ben are in Oak, and Ada is Pat's.
pub fn with_school(scene: fn(edit School)) {
  with_term("2027-01-04", "2027-03-25", school => {
    school.enroll("Ada", [school.parent.id])
    school.enroll("Ben")
    scene(edit school)
  })
}

// The autumn of 2026, which is over. Oak has no children yet.
pub fn with_autumn(scene: fn(edit School)) { with_term("2026-09-02", "2026-12-18", scene) }

const six_names: List<Text> = ["Ada", "Ben", "Cy", "Dee", "Eve", "Fay"]
pub const thirty_names = six_names + List.filled_by(24, i => "Child {i + 7}")

pub fn with_class_of_six(scene: fn(edit School)) { with_class(six_names, scene) }

pub fn with_class_of_thirty(scene: fn(edit School)) { with_class(thirty_names, scene) }

// That autumn, with everyone marked present until the end of October. Dee is Pat's.
fn with_class(names: [Text], scene: fn(edit School)) {
  with_autumn(school => {
    for name in names {
      school.enroll(name, if name == "Dee" { [school.parent.id] } else { [] })
    }

    school.mark(names, school_days("09-02", "10-30"), "present")
    scene(edit school)
  })
}

// That autumn, with six children who are all Pat's, each in a class of their own. Eve, Fay and Gus
// are of the household H1, Hal is of H2, and Ida and Jo have none. Gus starts on October 12.
pub fn with_family(scene: fn(edit School)) {
  with_autumn(school => {
    for name in ["Eve", "Fay", "Gus", "Hal", "Ida", "Jo"] {
      (class, first) = (school.add_class(name), if name == "Gus" { "10-12" } else { "09-02" })
      school.enroll(name, [school.parent.id], household_of(name), class, first)
    }

    scene(edit school)
  })
}

table household_of(name: Str) -> Str? {
  "Eve" or "Fay" or "Gus" => "H1"
  "Hal"                   => "H2"
  else                    => none
}

pub fn school_days(first: Str, last: Str) -> List<Text> {
  on(first).through(on(last)).filter(date => date.weekday() <= 5).map(short)
}

fn short(date: Date) -> Text { "{date}".trim_prefix("2026-") }

// Returns the class's id.
pub fn School.add_class(self, name: Str) -> Text {
  @office.post("/classes", class_form(name, [@teacher.id])).text_at("id")
}

// By default, the child is in Oak from the first day of term.
pub fn School.enroll(
  edit self,
  name: Str,
  guardians: List<Text> = [],
  household: Str? = none,
  class: Str? = none,
  first: Str? = none,
) {
  enrollments: List<Enrollment> = [enrollment_in(class else @oak, first else @first_day)]
  pupil = PupilFields { name, household, guardians, enrollments }
  @ids[name] = @office.post("/pupils", json.encode(pupil)).text_at("id")
  @as_enrolled[name] = pupil
}

// The office saves the child as they were enrolled, but for this change.
pub fn School.rewrite(self, name: Str, change: fn(edit PupilFields)) {
  var pupil = copy @as_enrolled[name]
  change(edit pupil)
  expect @office.put(@path(name), json.encode(pupil)).status() == 200
}

pub fn School.class_of(self, name: Str) -> Text { @as_enrolled[name].enrollments[0].class }

// The path of a child, or of one of their pages, such as "notes".
pub fn School.path(self, name: Str, page: Str? = none) -> Text {
  if page is some(rest) { "/pupils/{@ids[name]}/{rest}" } else { "/pupils/{@ids[name]}" }
}

// The path of a register, which by default is Oak's.
pub fn School.register(self, date: Str, session: Str, class: Str? = none) -> Text {
  "/classes/{class else @oak}/registers/{on(date)}/{session}"
}

// The children have to be classmates.
pub fn School.mark_half(self, names: [Text], date: Str, session: Str, mark: Str) {
  form = marks_form(names.map(name => copy @ids[name]), mark)
  expect @teacher.client.post(@register(date, session, @class_of(names[0])), form).status() == 200
}

pub fn School.mark(self, names: [Text], dates: [Text], mark: Str) {
  for date in dates {
    for session in ["morning", "afternoon"] { @mark_half(names, date, session, mark) }
  }
}

pub fn School.record_movement(self, name: Str, date: Str, kind: Str, time: Str) {
  expect @office.post(@path(name, "movements"), movement_form(date, kind, time)).status() == 201
}

// Pat reads her own children's records, and the principal reads the rest.
fn School.attendance(self, name: Str, first: Str, last: Str) -> Reply {
  reader = if @as_enrolled[name].guardians.has(@parent.id) { @parent.client } else { @head }
  reader.get(@path(name, "attendance?from={on(first)}&to={on(last)}"))
}

// The statuses of the child's morning and afternoon, as in "present excused".
pub fn School.halves(self, name: Str, date: Str) -> Text {
  record = @attendance(name, date, date)
  "{record.text_at("days.0.morning.status")} {record.text_at("days.0.afternoon.status")}"
}

// The child's present, excused, unexplained and unmarked half days.
pub fn School.totals(self, name: Str, first: Str, last: Str) -> List<Int> {
  record = @attendance(name, first, last)
  ["present", "excused", "unexplained", "unmarked"].map(status => record.int_at("totals.{status}"))
}

pub fn School.notes(self, name: Str) -> Reply { @office.get(@path(name, "notes")) }

// How many notes each child has, in the order in which they were enrolled.
pub fn School.note_counts(self) -> List<Int> {
  @ids.keys().map(name => @notes(name).int_at("notes.size"))
}

pub fn School.report(self, as_of: Str, more: Str = "") -> Reply {
  @head.get("/patterns?as_of={on(as_of)}{more}")
}

pub fn dates_at(reply: Reply, field: Str) -> Text {
  json.decode<List<Date>>(reply.json_at(field)).map(short).join(" ")
}

// Each pattern's first child, kind, occasions and dates.
pub fn School.listed(self, as_of: Str) -> List<Text> {
  report = @report(as_of)
  List.filled_by(report.int_at("found"), i => {
    (name, kind) =
      (report.text_at("patterns.{i}.pupils.0.name"), report.text_at("patterns.{i}.kind"))
    occasions = report.int_at("patterns.{i}.occasions")
    "{name} {kind} {occasions}: {dates_at(report, "patterns.{i}.dates")}"
  })
}

pub fn School.follow_up(self, name: Str, dates: [Text]) -> Reply {
  @head.post(@path(name, "follow-ups"), follow_up_form(dates))
}

// Each day that's set aside, as in "2026-10-27: 10 of 30".
pub fn School.set_aside(self, as_of: Str) -> List<Text> {
  report = @report(as_of)
  List.filled_by(report.int_at("set_aside.size"), i => {
    (out, enrolled) = (report.int_at("set_aside.{i}.out"), report.int_at("set_aside.{i}.enrolled"))
    "{report.text_at("set_aside.{i}.date")}: {out} of {enrolled}"
  })
}
