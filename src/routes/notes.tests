import server/scenarios { day, wait }
import /src/scene { with_school }

with scenarios

const fever = `{"first":"2027-02-26","text":"A fever"}`

test "a note excuses an absence, until it's withdrawn" {
  with_school(school => {
    path = "/pupils/{school.ada}/notes"
    for date in ["2027-02-26", "2027-03-01"] {
      school.mark([school.ada, school.ben], date, "absent")
    }

    id = school.parent.client.post(path, fever).text_at("id")
    expect school.adas_day("2027-02-26") == "excused excused"
    expect school.adas_day("2027-03-01") == "unexplained unexplained"
    expect school.office.get(path).text_at("notes.0.text") == "A fever"

    register = school.teacher.client.get(school.register("2027-02-26", "morning"))
    expect register.text_at("pupils.0.settled.status") == "excused"
      and not register.contains("fever")
    expect register.text_at("pupils.1.settled.status") == "unexplained"

    expect school.parent.client.delete("{path}/{id}").status() == 204
    expect school.adas_day("2027-02-26") == "unexplained unexplained"
  })
}

test "a note can come in advance, and waits for the register" {
  with_school(school => {
    dentist = `{"first":"2027-03-02","session":"morning","text":"Dentist"}`
    expect school.parent.client.post("/pupils/{school.ada}/notes", dentist).status() == 201
    wait(day)
    expect school.adas_day("2027-03-02") == "unmarked unmarked"
    school.mark([school.ada], "2027-03-02", "absent")
    expect school.adas_day("2027-03-02") == "excused unexplained"
  })
}

test "parents write about their own children, and withdraw their own notes" {
  with_school(school => {
    (pat, path) = (school.parent.client, "/pupils/{school.ada}/notes")
    expect pat.post("/pupils/{school.ben}/notes", fever).status() == 404
    expect pat.post(path, `{"first":"2027-02-26","last":"2027-02-25","text":"Flu"}`).status() == 400
    expect pat.delete("{path}/{school.office.post(path, fever).text_at("id")}").status() == 403
    expect school.office.delete("{path}/{pat.post(path, fever).text_at("id")}").status() == 204
  })
}

test "an author who reaches the limit doesn't block anyone else" {
  set_time_limit(120s)
  with_school(school => {
    path = "/pupils/{school.ada}/notes"
    for _ in 0..1_000 {
      expect school.parent.client.post(path, fever).status() == 201
    }

    expect school.parent.client.post(path, fever).text_at("error") == "too_many"
    expect school.office.post(path, fever).status() == 201
  })
}
