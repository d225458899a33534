// A scene's school for the autumn of 2026, with one family's six children, each in a class of their
// own. Eve, Fay and Gus are of the household H1, Hal is of H2, and Ida and Jo have none. Gus is
// enrolled from October 12. Dates are written as "10-05".
import json
import server/scenarios { Reply, TestClient }
import ./forms { PupilFields, class_form, family_note_form, marks_form, term_form }
import ./samples { stay_in }
import ./scene { Person, add_person, log_in, with_server }

// Pat is the guardian of all six. The maps are by the child's name.
pub data Family {
  head: TestClient,
  office: Person,
  pat: Person,
  ids: Map<Text, Text> = Map(),
  children: Map<Text, PupilFields> = Map(),
}

pub fn with_family(run: fn(Family)) {
  with_server(() => {
    head = log_in("head")
    (office, pat) = (add_person(head, "olive", "office"), add_person(head, "pat", "parent"))
    expect head.post("/terms", term_form("2026-09-02", "2026-12-18")).status() == 201
    var family = Family { head, office, pat }
    for name in ["Eve", "Fay", "Gus", "Hal", "Ida", "Jo"] {
      class = head.post("/classes", class_form(name, [])).text_at("id")
      stay = stay_in(class, if name == "Gus" { "2026-10-12" } else { "2026-09-02" })
      child = PupilFields {
        name,
        household: household_of(name),
        guardians: [pat.id],
        enrollments: [stay],
      }

      family.ids[name] = head.post("/pupils", json.encode(child)).text_at("id")
      family.children[name] = child
    }

    run(family)
  })
}

table household_of(name: Str) -> Str? {
  "Eve" or "Fay" or "Gus" => "H1"
  "Hal"                   => "H2"
  else                    => none
}

// The office saves the child as they were at first, but for this change.
pub fn Family.rewrite(self, name: Str, change: fn(edit PupilFields)) {
  var child = copy @children[name]
  change(edit child)
  expect @office.client.put("/pupils/{@ids[name]}", json.encode(child)).status() == 200
}

pub fn Family.mark_half(self, name: Str, date: Str, session: Str, mark: Str) {
  register = "/classes/{@children[name].enrollments[0].class}/registers/2026-{date}/{session}"
  expect @office.client.post(register, marks_form([@ids[name]], mark)).status() == 200
}

pub fn Family.mark_absent(self, name: Str, dates: [Str]) {
  for date in dates {
    for session in ["morning", "afternoon"] { @mark_half(name, date, session, "absent") }
  }
}

pub fn Family.record(self, name: Str, first: Str, last: Str) -> Reply {
  @office.client.get("/pupils/{@ids[name]}/attendance?from=2026-{first}&to=2026-{last}")
}

pub fn Family.notes_path(self, name: Str) -> Text { "/pupils/{@ids[name]}/notes" }

pub fn Family.notes(self, name: Str) -> Reply { @office.client.get(@notes_path(name)) }

// How many notes Eve, Fay, Gus, Hal, Ida and Jo have.
pub fn Family.note_counts(self) -> List<Int> {
  @ids.keys().map(name => @notes(name).int_at("notes.size"))
}

// Pat writes a note about this child and their siblings.
pub fn Family.write_note(self, name: Str, first: Str, last: Str) -> Reply {
  @pat.client.post(@notes_path(name), family_note_form(first, last))
}

// The names in the `copies` of a note that was accepted.
pub fn copied_to(reply: Reply) -> Text {
  expect reply.status() == 201
  List.filled_by(reply.int_at("copies.size"), i => reply.text_at("copies.{i}.name")).join(" ")
}
