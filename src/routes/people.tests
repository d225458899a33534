import server/scenarios { anonymous, day, power_loss, start, wait }
import /src/scene { accept, add_person, log_in, with_server }
import /src/school { with_school }

with scenarios

test "a code works once, and for a week" {
  with_server(() => {
    head = log_in("head")
    (used, unused) = (scene.invite(head, "tess", "teacher"), scene.invite(head, "pat", "parent"))
    expect accept(used).status() == 204
    stolen = json.object().put("code", used.text_at("code")).put("password", "a thief's password")
    expect anonymous().post("/join", stolen.finish()).status() == 403

    wait(day * 8)
    expect accept(unused).status() == 403
    people = json.decode<PeopleView>(head.get("/people").body).people
    expect people.map(person => (person.role, person.joined))
      == [(:principal, true), (:teacher, true), (:parent, false)]
  })
}

test "an account's name has at most 64 bytes" {
  with_server(() => {
    head = log_in("head")
    expect scene.invite(head, "a".repeat(64), "parent").status() == 201
    refusal = scene.invite(head, "a".repeat(65), "parent")
    expect refusal.status() == 400 and refusal.text_at("error") == "bad_name"
  })
}

test "the office manages parents, and only the principal manages staff" {
  with_server(() => {
    head = log_in("head")
    olive = add_person(head, "olive", "office").client
    tess = add_person(head, "tess", "teacher")
    expect scene.invite(olive, "pat", "parent").status() == 201
    expect scene.invite(tess.client, "paul", "parent").status() == 403
    for role in ["teacher", "office", "principal"] {
      expect scene.invite(olive, "friend", role).status() == 403
    }

    expect olive.delete("/people/{tess.id}").status() == 403
    expect olive.post("/people/{tess.id}/invitation", "").status() == 403

    // Inviting the same name again mustn't give the office a teacher's open invitation.
    expect scene.invite(head, "tom", "teacher").status() == 201
    expect scene.invite(olive, "Tom", "parent").status() == 409
  })
}

test "someone who is shut out loses their session and the codes that they made" {
  with_server(() => {
    head = log_in("head")
    olive = add_person(head, "olive", "office")
    kept = scene.invite(olive.client, "friend", "parent")
    expect head.delete("/people/{olive.id}").status() == 204
    expect olive.client.get("/people").status() == 401
    expect accept(kept).status() == 403

    expect accept(head.post("/people/{olive.id}/invitation", "")).status() == 204
    expect log_in("olive").get("/people").status() == 200
  })
}

test "a principal can shut out another, but not themselves" {
  with_server(() => {
    head = log_in("head")
    deputy = add_person(head, "deputy", "principal")
    expect deputy.client.delete("/people/{deputy.id}").status() == 403
    expect head.delete("/people/{deputy.id}").status() == 204
  })
}

test "a new password ends the old sessions" {
  with_server(() => {
    head = log_in("head")
    changed = head.post("/password", `{"password":"head password","new_password":"a better one"}`)
    expect head.get("/people").status() == 401
    expect anonymous().with_login(changed).get("/people").status() == 200
  })
}

test "a parent who is shut out loses their child's records" {
  with_school(school => {
    expect school.office.delete("/people/{school.parent.id}").status() == 204
    for page in ["", "/attendance", "/notes", "/movements"] {
      expect school.parent.client.get("{school.path("Ada")}{page}").status() == 401
    }

    expect anonymous().post("/login", "name=pat&password=pat+password", :form).status() == 403
  })
}

fn expect_bad_code(invitation: scenarios.Reply) {
  refusal = accept(invitation)
  expect refusal.status() == 403 and refusal.text_at("error") == "bad_code"
}

test "a thief's code stays canceled once the stolen account is let back in" {
  with_server(() => {
    head = log_in("head")
    (olive, pat) = (add_person(head, "olive", "office"), add_person(head, "pat", "parent"))
    stolen = olive.client.post("/people/{pat.id}/invitation", "")
    expect head.delete("/people/{olive.id}").status() == 204
    expect accept(head.post("/people/{olive.id}/invitation", "")).status() == 204
    expect_bad_code(stolen)

    power_loss()
    start([])
    expect_bad_code(stolen)
    expect accept(log_in("olive").post("/people/{pat.id}/invitation", "")).status() == 204
  })
}

test "a new code for a forgotten password cancels none of that person's own" {
  with_server(() => {
    head = log_in("head")
    olive = add_person(head, "olive", "office")
    letter = scene.invite(olive.client, "pat", "parent")
    expect head.post("/people/{olive.id}/invitation", "").status() == 201
    expect accept(letter).status() == 204
  })
}

test "nobody but a principal gets the principal's code" {
  with_school(school => {
    path = "/people/{school.head.get("/people").text_at("people.0.id")}/invitation"
    for client in [school.parent.client, school.teacher.client, school.office] {
      expect client.post(path, "").status() == 403
    }

    expect school.head.get("/patterns").status() == 200
  })
}
