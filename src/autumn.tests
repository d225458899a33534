// A scene's school for the autumn of 2026, with one class. Dates are written as "10-05".
import json
import time { Date }
import server/scenarios { Reply, TestClient }
import ./forms { class_form, follow_up_form, marks_form, movement_form, pupil_form, term_form }
import ./samples { on, stay_in }
import ./scene { Person, add_person, log_in, with_server }

const six_names: List<Text> = ["Ada", "Ben", "Cy", "Dee", "Eve", "Fay"]
pub const thirty_names = six_names + List.filled_by(24, i => "Child {i + 7}")

// `guardian` is Dee's. `ids` are the children's, by name.
pub data Autumn {
  head: TestClient,
  teacher: Person,
  guardian: Person,
  class: Text,
  ids: Map<Text, Text>,
}

pub fn school_days(first: Str, last: Str) -> List<Text> {
  on(first).through(on(last)).filter(date => date.weekday() <= 5).map(short)
}

fn short(date: Date) -> Text { "{date}".trim_prefix("2026-") }

// A class of six, in which `siblings` share a household.
pub fn with_autumn(siblings: [Str], run: fn(Autumn)) { with_class(six_names, siblings, run) }

pub fn with_class_of_thirty(run: fn(Autumn)) { with_class(thirty_names, [], run) }

// Everyone is marked present until the end of October.
fn with_class(names: [Text], siblings: [Str], run: fn(Autumn)) {
  with_server(() => {
    head = log_in("head")
    (teacher, guardian) = (add_person(head, "tess", "teacher"), add_person(head, "pat", "parent"))
    expect head.post("/terms", term_form("2026-09-02", "2026-12-18")).status() == 201
    class = head.post("/classes", class_form("Oak", [teacher.id])).text_at("id")
    var autumn = Autumn { head, teacher, guardian, class, ids: Map() }
    for name in names {
      guardians: List<Text> = if name == "Dee" { [guardian.id] } else { [] }
      household: Text? = if siblings.has(name) { "Okafor" } else { none }
      form = pupil_form(name, guardians, [stay_in(class, "2026-09-02")], household)
      autumn.ids[name] = head.post("/pupils", form).text_at("id")
    }

    autumn.mark(names, school_days("09-02", "10-30"), "present")
    run(autumn)
  })
}

pub fn Autumn.path(self, name: Str, page: Str) -> Text { "/pupils/{@ids[name]}/{page}" }

pub fn Autumn.mark_half(self, children: [Text], date: Str, session: Str, mark: Str) {
  form = marks_form(children.map(name => copy @ids[name]), mark)
  register = "/classes/{@class}/registers/2026-{date}/{session}"
  expect @teacher.client.post(register, form).status() == 200
}

pub fn Autumn.mark(self, children: [Text], dates: [Text], mark: Str) {
  for date in dates {
    for session in ["morning", "afternoon"] { @mark_half(children, date, session, mark) }
  }
}

pub fn Autumn.record_movement(self, name: Str, date: Str, kind: Str, time: Str) {
  form = movement_form(date, kind, time)
  expect @head.post(@path(name, "movements"), form).status() == 201
}

pub fn Autumn.report(self, as_of: Str, more: Str = "") -> Reply {
  @head.get("/patterns?as_of=2026-{as_of}{more}")
}

pub fn dates_at(reply: Reply, field: Str) -> Text {
  json.decode<List<Date>>(reply.json_at(field)).map(short).join(" ")
}

// Each pattern's first child, kind, occasions and dates.
pub fn Autumn.listed(self, as_of: Str) -> List<Text> {
  report = @report(as_of)
  List.filled_by(report.int_at("found"), i => {
    (name, kind) =
      (report.text_at("patterns.{i}.pupils.0.name"), report.text_at("patterns.{i}.kind"))
    occasions = report.int_at("patterns.{i}.occasions")
    "{name} {kind} {occasions}: {dates_at(report, "patterns.{i}.dates")}"
  })
}

pub fn Autumn.follow_up(self, name: Str, dates: [Text]) -> Reply {
  @head.post(@path(name, "follow-ups"), follow_up_form(dates))
}
