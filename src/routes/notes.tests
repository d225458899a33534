import tasks
import server/scenarios { TestClient, day, wait }
import /src/samples
import /src/scene { School, with_school }

with scenarios

const fever = `{"first":"2027-02-26","text":"A fever"}`

test "a note excuses an absence, until it's withdrawn" {
  with_school(school => {
    path = "/pupils/{school.ada}/notes"
    for date in ["2027-02-26", "2027-03-01"] {
      school.mark([school.ada, school.ben], date, "absent")
    }

    id = school.parent.client.post(path, fever).text_at("id")
    expect school.adas_day("2027-02-26") == "excused excused"
    expect school.adas_day("2027-03-01") == "unexplained unexplained"
    expect school.office.get(path).text_at("notes.0.text") == "A fever"

    register = school.teacher.client.get(school.register("2027-02-26", "morning"))
    expect register.text_at("pupils.0.settled.status") == "excused"
      and not register.contains("fever")
    expect register.text_at("pupils.1.settled.status") == "unexplained"

    expect school.parent.client.delete("{path}/{id}").status() == 204
    expect school.adas_day("2027-02-26") == "unexplained unexplained"
  })
}

test "a note can come in advance, and waits for the register" {
  with_school(school => {
    dentist = `{"first":"2027-03-02","session":"morning","text":"Dentist"}`
    expect school.parent.client.post("/pupils/{school.ada}/notes", dentist).status() == 201
    wait(day)
    expect school.adas_day("2027-03-02") == "unmarked unmarked"
    school.mark([school.ada], "2027-03-02", "absent")
    expect school.adas_day("2027-03-02") == "excused unexplained"
  })
}

test "parents write about their own children, and withdraw their own notes" {
  with_school(school => {
    (pat, path) = (school.parent.client, "/pupils/{school.ada}/notes")
    expect pat.post("/pupils/{school.ben}/notes", fever).status() == 404
    expect pat.post(path, `{"first":"2027-02-26","last":"2027-02-25","text":"Flu"}`).status() == 400
    expect pat.delete("{path}/{school.office.post(path, fever).text_at("id")}").status() == 403
    expect school.office.delete("{path}/{pat.post(path, fever).text_at("id")}").status() == 204
  })
}

test "an author who reaches the limit doesn't block anyone else" {
  set_time_limit(120s)
  with_school(school => {
    path = "/pupils/{school.ada}/notes"
    for _ in 0..5 {
      for _ in 0..200 {
        expect school.parent.client.post(path, fever).status() == 201
      }

      wait(day)
    }

    refusal = school.parent.client.post(path, fever)
    expect refusal.status() == 409 and refusal.text_at("error") == "too_many"
    expect school.office.post(path, fever).status() == 201
  })
}

// Makes these people the guardians of both Ada and Ben.
fn School.share_children(self, guardians: List<Text>) {
  for id in [@ada, @ben] {
    form = scene.pupil_form("Child", guardians, [samples.stay_in(@oak, "2027-01-04")])
    expect @office.put("/pupils/{id}", form).status() == 200
  }
}

fn post_under(key: Int, author: TestClient, child: Str) -> scenarios.Reply {
  author.with_header("idempotency-key", "note {key}").post("/pupils/{child}/notes", fever)
}

test "a parent or a teacher gets 200 notes a day, however many they withdraw" {
  set_time_limit(120s)
  with_school(school => {
    sam = scene.add_person(school.office, "sam", "parent")
    school.share_children([school.parent.id, school.teacher.id, sam.id])
    (author, children) = (each(school.parent, school.teacher).client, [school.ada, school.ben])
    replies = List.filled_by(200, i => post_under(i, author, children[i % 2]))
    for i, reply in replies[..199] {
      expect author.delete("/pupils/{children[i % 2]}/notes/{reply.text_at("id")}").status() == 204
    }

    expect post_under(200, author, school.ada).status() == 429
    expect author.get("/pupils/{school.ada}/notes").int_at("notes.size") == 0
    retry = post_under(199, author, school.ben)
    expect retry.status() == 201 and retry.body == replies[199].body

    expect post_under(0, sam.client, school.ada).status() == 201
    for staff in [school.office, school.head] {
      for i in 0..201 { expect post_under(i, staff, school.ada).status() == 201 }
    }
  })
}

test "retries and refusals aren't counted, and each note counts for 24 hours" {
  set_time_limit(120s)
  with_school(school => {
    pat = school.parent.client
    for _ in 0..3 { expect post_under(0, pat, school.ada).status() == 201 }
    expect post_under(1, pat, school.ben).status() == 404
    wait(12h)
    for i in 1..200 { expect post_under(i, pat, school.ada).status() == 201 }

    wait(11h + 59m)
    expect post_under(200, pat, school.ada).status() == 429
    wait(1m)
    expect [200, 201].map(i => post_under(i, pat, school.ada).status()) == [201, 429]
  })
}

test "notes that are sent at once don't get past the daily limit" {
  set_time_limit(120s)
  with_school(school => {
    pat = school.parent.client
    for i in 0..197 { expect post_under(i, pat, school.ada).status() == 201 }
    statuses = tasks.map_index(8, i => post_under(197 + i, pat, school.ada).status())
    expect statuses.sorted() == [201, 201, 201, 429, 429, 429, 429, 429]
    expect pat.get("/pupils/{school.ada}/notes").int_at("notes.size") == 200
  })
}
