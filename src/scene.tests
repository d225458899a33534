// Helpers for the tests that run the real server on a simulated network, disk and clock. A scene
// starts on Monday 2027-03-01, just after 09:00 UTC.
import json
import server/scenarios { Reply, TestClient, anonymous, as_user }
import ./forms { class_form, marks_form, pupil_form, term_form }
import ./main
import ./samples

pub fn with_server(scene: fn()) {
  settings: List<Text> = ["PRINCIPAL_NAME=head", "PRINCIPAL_PASSWORD=head password"]
  scenarios.run(main.main, settings: settings, scene)
}

pub fn log_in(name: Str) -> TestClient {
  as_user(name)
    .with_login(anonymous().post("/login", "name={name}&password={name}+password", :form))
}

pub fn with_key(client: TestClient, key: Str) -> TestClient {
  client.with_header("idempotency-key", key)
}

pub data Person { id: Text, client: TestClient }

pub fn invite(inviter: TestClient, name: Str, role: Str) -> Reply {
  inviter.post("/people", json.object().put("name", name).put("role", role).finish())
}

pub fn accept(invitation: Reply) -> Reply {
  form = json.object()
    .put("code", invitation.text_at("code"))
    .put("password", "{invitation.text_at("name")} password")
  anonymous().post("/join", form.finish())
}

pub fn add_person(inviter: TestClient, name: Str, role: Str) -> Person {
  invitation = invite(inviter, name, role)
  expect accept(invitation).status() == 204
  Person { id: invitation.text_at("id"), client: log_in(name) }
}

// Ada and Ben have been in Oak since the term began on January 4. `parent` is Ada's.
pub data School {
  head: TestClient,
  office: TestClient,
  teacher: Person,
  parent: Person,
  oak: Text,
  ada: Text,
  ben: Text,
}

pub fn enroll(office: TestClient, name: Str, guardians: List<Text>, class: Str) -> Text {
  form = pupil_form(name, guardians, [samples.stay_in(class, "2027-01-04")])
  office.post("/pupils", form).text_at("id")
}

pub fn set_up_school() -> School {
  head = log_in("head")
  office = add_person(head, "olive", "office").client
  (teacher, parent) = (add_person(head, "tess", "teacher"), add_person(office, "pat", "parent"))
  expect office.post("/terms", term_form("2027-01-04", "2027-03-25")).status() == 201
  oak = office.post("/classes", class_form("Oak", [teacher.id])).text_at("id")
  (ada, ben) = (enroll(office, "Ada", [parent.id], oak), enroll(office, "Ben", [], oak))
  School { head, office, teacher, parent, oak, ada, ben }
}

pub fn with_school(scene: fn(School)) { with_server(() => scene(set_up_school())) }

pub fn School.register(self, date: Str, session: Str) -> Text {
  "/classes/{@oak}/registers/{date}/{session}"
}

// Gives these children of Oak the same mark for both halves of a day.
pub fn School.mark(self, pupils: [Text], date: Str, mark: Str) {
  for session in ["morning", "afternoon"] {
    expect @teacher.client.post(@register(date, session), marks_form(pupils, mark)).status() == 200
  }
}

// The status of Ada's morning and afternoon, as her parent sees them.
pub fn School.adas_day(self, date: Str) -> Text {
  record = @parent.client.get("/pupils/{@ada}/attendance?from={date}")
  "{record.text_at("days.0.morning.status")} {record.text_at("days.0.afternoon.status")}"
}
