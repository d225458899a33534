// The bodies of the requests that scenes send. Dates are written as for `samples.on`.
import json { Json }
import ./roster { Enrollment }
import ./samples { on }

pub fn term_form(first: Str, last: Str) -> Text { json.encode(samples.term_of(first, last)) }

pub fn class_form(name: Str, teachers: List<Text>) -> Text {
  json.object().put("name", name).put("teachers", teachers).finish()
}

pub data PupilFields is Json {
  name: Text,
  household: Text?,
  guardians: List<Text>,
  enrollments: List<Enrollment>,
}

pub fn pupil_form(
  name: Str,
  guardians: List<Text>,
  enrollments: List<Enrollment>,
  household: Text? = none,
) -> Text {
  json.encode(PupilFields { name, household, guardians, enrollments })
}

data MarkLine is Json { pupil: Text, mark: Text }

pub fn marks_form(pupils: [Text], mark: Str) -> Text {
  json.object().put("marks", pupils.map(pupil => MarkLine { pupil, mark })).finish()
}

pub fn movement_form(date: Str, kind: Str, time: Str) -> Text {
  json.object().put("date", on(date)).put("kind", kind).put("time", time).finish()
}

pub fn note_form(date: Str, text: Str) -> Text {
  json.object().put("first", on(date)).put("text", text).finish()
}

// A note for the Friday before a scene starts.
pub const fever = note_form("2027-02-26", "A fever")

pub fn family_note_form(first: Str, last: Str, siblings: Bool = true) -> Text {
  json.object()
    .put("first", on(first))
    .put("last", on(last))
    .put("text", "A bug")
    .put("siblings", siblings)
    .finish()
}

pub fn follow_up_form(dates: [Text], text: Str = "Rang home") -> Text {
  json.object().put("dates", dates.map(date => on(date))).put("text", text).finish()
}
