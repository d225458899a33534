// Whatever happens to other children or to follow-ups, Ada's parent gets the same reply from every
// route.
// server/two_worlds can't do this here, since its search outgrows the test runner's limits.
import server/scenarios { Reply, TestClient }
import ./forms { follow_up_form, marks_form, movement_form, pupil_form }
import ./samples { enrollment_in }
import ./scene { Person, add_person, with_key }
import ./school { School, with_school }

with scenarios

// Three Mondays, so that patterns and class-wide days come and go.
const dates: List<Text> = ["2027-02-01", "2027-02-08", "2027-02-22"]
const cold = `{"first":"2027-02-01","last":"2027-02-22","text":"A cold"}`
const shared_cold = `{"first":"2027-02-01","last":"2027-02-22","text":"A cold","siblings":true}`

// The ids that Pat mustn't be able to tell from one that was never used.
data Hidden {
  child: Text = "unused",
  note: Text = "unused",
  movement: Text = "unused",
  follow_up: Text = "unused",
}

// A body that this route would accept from someone who may use it.
fn School.body_for(self, route: Str, hidden: Hidden) -> Text {
  if route.ends_with("/notes") { return cold }
  if route.ends_with("/movements") { return movement_form(dates[0], "arrival", "09:30") }
  if route.ends_with("/follow-ups") { return follow_up_form([dates[0]]) }
  if route.contains("/registers/") { return marks_form([hidden.child], "present") }
  if route.starts_with("/pupils") {
    return pupil_form("Cy", [@parent.id], [enrollment_in(@oak, "2027-01-04")], "Okafor")
  }

  "\{}"
}

fn summary(reply: Reply) -> Text {
  headers = reply.header_text.lines().filter(line => {
    not ["date:", "x-request-id:"].any(name => line.lower_ascii().starts_with(name))
  })

  "{reply.status()} {headers} {reply.body}"
}

fn School.try_route(
  self,
  client: TestClient,
  method: Str,
  route: Str,
  id: Str,
  hidden: Hidden,
) -> Text {
  path = route
    .replace(":id", id)
    .replace(":note", hidden.note)
    .replace(":movement", hidden.movement)
    .replace(":follow_up", hidden.follow_up)
    .replace(":date", dates[0])
    .replace(":session", "morning")
  body = if method == "GET" or method == "DELETE" { "" } else { @body_for(route, hidden) }
  "{method} {route}: {summary(client.call(method, path, body))}"
}

// Pat's reply from each route, for Ada, her class and the hidden ids. Routes that are added later
// are tried too. Pat also writes a note, and one that asks for copies, which are withdrawn at the
// end.
fn School.all_that_pat_sees(self, hidden: Hidden, key: Str) -> List<Text> {
  (pat, notes) = (@parent.client, @path("Ada", "notes"))
  written = with_key(pat, key).post(notes, cold)
  with_copies = pat.post(notes, shared_cold)
  expect written.status() == 201 and with_copies.json_at("copies") == "[]"
  var seen: List<Text> = [summary(written), summary(with_copies)]
  for (method, route) in scenarios.served_routes() {
    if route == "/logout" { continue }
    for id in [@ids["Ada"], @oak, hidden.child].first_items(
      if route.contains(":id") { 3 } else { 1 }
    ) {
      if method == "POST" and route == "/pupils/:id/notes" and id == @ids["Ada"] { continue }
      seen.push(@try_route(pat, method, route, id, hidden))
    }
  }

  (note, other) = (written.text_at("id"), with_copies.text_at("id"))
  for id in [note, other] { seen.push(summary(pat.delete("{notes}/{id}"))) }
  seen.map(line => line.replace(note, "the new note").replace(other, "the other new note"))
}

// Cy is Ada's half brother. Sam is a guardian of both, and Pat only of Ada.
table Other | pupil: Str {
  cy        | "Cy"
  ben       | "Ben"
  di        | "Di"
}

type Monday = Int where 0 <= it < 3

type Change =
  | mark(Other, Monday, is_absent: Bool)
  | everyone_is_absent(Monday)
  | pickup(Other, Monday)
  | note(Other)
  | withdraw_note
  | rewrite(Other, is_sibling: Bool, has_left: Bool)
  | new_sibling

type Changes = List<Change> where it.size <= 6

data Others { sam: Person, hidden: Hidden = Hidden {}, last_note: Text? = none }

fn Others.make(edit self, edit school: School, change: Change, key: Str) {
  office = copy school.office
  match change {
    :mark(other, monday, is_absent) => {
      @hidden.child = school.ids[other.pupil]
      school.mark([other.pupil], [dates[monday]], if is_absent { "absent" } else { "present" })
    }
    :everyone_is_absent(monday) => school.mark(["Cy", "Ben", "Di"], [dates[monday]], "absent")
    :pickup(other, monday) => {
      @hidden.child = school.ids[other.pupil]
      form = movement_form(dates[monday], "pickup", "11:00")
      @hidden.movement = office.post("/pupils/{@hidden.child}/movements", form).text_at("id")
    }
    :note(other) => {
      // Pat's next write has the same key.
      author = with_key(if other is :cy { @sam.client } else { office }, key)
      @hidden.child = school.ids[other.pupil]
      @hidden.note = author.post("/pupils/{@hidden.child}/notes", cold).text_at("id")
      @last_note = "/pupils/{@hidden.child}/notes/{@hidden.note}"
    }
    :withdraw_note => if @last_note.take() is some(path) {
      expect office.delete(path).status() == 204
    }
    :rewrite(other, is_sibling, has_left) => {
      @hidden.child = school.ids[other.pupil]
      enrollment = enrollment_in(school.oak, "2027-01-04", if has_left { dates[2] } else { none })
      form =
        pupil_form("Renamed", [@sam.id], [enrollment], if is_sibling { "Okafor" } else { "Smith" })
      expect office.put("/pupils/{@hidden.child}", form).status() == 200
    }
    :new_sibling => {
      school.enroll("Eve", [@sam.id], "Okafor")
      @hidden.child = school.ids["Eve"]
    }
  }
}

fn expect_nothing_shows(changes: [Change]) {
  with_school(school => {
    sam = add_person(school.office, "sam", "parent")
    school.rewrite("Ada", ada => {
      ada.guardians.push(sam.id)
      ada.household = "Okafor"
    })

    school.mark(["Ada"], dates, "absent")
    school.mark(["Ada"], ["2027-02-02", "2027-02-09"], "present")
    expect sam.client.post(school.path("Ada", "notes"), cold).status() == 201

    // This is before Cy and Di exist.
    at_first = school.all_that_pat_sees(Hidden {}, "first")
    expect at_first.any(line => line.contains(`"excused":6`))

    school.enroll("Di")
    school.enroll("Cy", [sam.id], "Okafor")
    var others = Others { sam }
    for i, change in changes {
      others.make(edit school, change, "step {i}")
      seen = school.all_that_pat_sees(others.hidden, "step {i}")
      expect seen.size == at_first.size
      for at, line in seen { expect line == at_first[at] }
    }
  })
}

test "no reply to a parent depends on other children" (changes: Changes) {
  set_time_limit(5m)
  expect_nothing_shows(changes)
}

test "a parent learns nothing of their child's sibling, who has another guardian" {
  expect_nothing_shows([
    :mark(:cy, 0, true),
    :mark(:cy, 1, true),
    :mark(:cy, 2, true),
    :pickup(:cy, 0),
    :note(:cy),
    :everyone_is_absent(1),
    :withdraw_note,
    :rewrite(:cy, false, true),
    :new_sibling,
  ])
}

test "a parent learns nothing of a classmate" {
  expect_nothing_shows([:mark(:ben, 0, true), :pickup(:ben, 0), :note(:ben)])
}

// Pat's replies, and the teacher's and the office's from each read and each route for follow-ups.
fn School.all_that_others_see(self, hidden: Hidden, key: Str) -> List<Text> {
  var seen = @all_that_pat_sees(hidden, key)
  for (method, route) in scenarios.served_routes() {
    if method != "GET" and not route.contains("/follow-ups") { continue }
    for client in [@teacher.client, @office] {
      for id in [@ids["Ada"], @oak] { seen.push(@try_route(client, method, route, id, hidden)) }
    }
  }

  seen
}

test "nobody but the principal can tell that a child has a follow-up, or had one" {
  with_school(school => {
    school.mark(["Ada"], [dates[0]], "absent")
    at_first = school.all_that_others_see(Hidden {}, "first")

    // Pat's next write has the same key.
    (head, path) = (with_key(school.head, "made"), school.path("Ada", "follow-ups"))
    hidden = Hidden { follow_up: head.post(path, follow_up_form([dates[0]])).text_at("id") }
    expect school.all_that_others_see(hidden, "made") == at_first

    expect school.head.delete("{path}/{hidden.follow_up}").status() == 204
    expect school.all_that_others_see(hidden, "withdrawn") == at_first
  })
}
