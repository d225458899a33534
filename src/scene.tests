// Helpers for the tests that run the real server on a simulated network, disk and clock. A scene
// starts on Monday 2027-03-01, just after 09:00 UTC. Most begin with a school from school.tests.
import json
import server/scenarios { Reply, TestClient, anonymous, as_user }
import ./main

pub fn with_server(scene: fn()) {
  settings: List<Text> = ["PRINCIPAL_NAME=head", "PRINCIPAL_PASSWORD=head password"]
  scenarios.run(main.main, settings: settings, scene)
}

pub fn log_in(name: Str) -> TestClient {
  as_user(name)
    .with_login(anonymous().post("/login", "name={name}&password={name}+password", :form))
}

pub fn with_key(client: TestClient, key: Str) -> TestClient {
  client.with_header("idempotency-key", key)
}

pub data Person { id: Text, client: TestClient }

pub fn invite(inviter: TestClient, name: Str, role: Str) -> Reply {
  inviter.post("/people", json.object().put("name", name).put("role", role).finish())
}

pub fn accept(invitation: Reply) -> Reply {
  form = json.object()
    .put("code", invitation.text_at("code"))
    .put("password", "{invitation.text_at("name")} password")
  anonymous().post("/join", form.finish())
}

pub fn add_person(inviter: TestClient, name: Str, role: Str) -> Person {
  invitation = invite(inviter, name, role)
  expect accept(invitation).status() == 204
  Person { id: invitation.text_at("id"), client: log_in(name) }
}
