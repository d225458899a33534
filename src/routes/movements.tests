import server/scenarios
import /src/forms { movement_form, pupil_form, term_form }
import /src/school { School, with_class_of_thirty, with_school }

with scenarios

test "a late arrival overrules an absent mark, until the office removes it" {
  with_school(school => {
    path = school.path("Ada", "movements")
    id = school.office.post(path, movement_form("2027-02-26", "arrival", "09:40")).text_at("id")
    school.mark(["Ada", "Ben"], ["2027-02-26"], "absent")
    register = school.teacher.client.get(school.register("2027-02-26", "morning"))
    expect register.json_at("pupils.0.settled")
      == `{"status":"present","late":true,"conflict":true}`
    expect register.text_at("pupils.1.settled.status") == "unexplained"
    expect school.parent.client.get(path).text_at("movements.0.id") == id

    expect school.office.delete(school.path("Ben", "movements/{id}")).status() == 404
    expect school.office.delete("{path}/{id}").status() == 204
    expect school.halves("Ada", "2027-02-26") == "unexplained unexplained"
  })
}

test "a pickup costs the afternoon only once it's marked, and doesn't reach the next day" {
  with_school(school => {
    school.record_movement("Ada", "2027-02-25", "pickup", "11:00")
    expect school.halves("Ada", "2027-02-25") == "present unmarked"
    school.mark(["Ada"], ["2027-02-25", "2027-02-26"], "present")
    expect school.halves("Ada", "2027-02-25") == "present unexplained"
    expect school.halves("Ada", "2027-02-26") == "present present"
  })
}

test "only the office records movements, on the child's school days so far" {
  with_school(school => {
    path = school.path("Ada", "movements")
    form = movement_form("2027-03-01", "arrival", "09:00")
    for client in [school.parent.client, school.teacher.client] {
      expect client.post(path, form).status() == 403
    }

    for (date, code) in [("2027-03-02", "future_date"), ("2027-02-28", "school_closed")] {
      expect school.office.post(path, form.replace("2027-03-01", date)).text_at("error") == code
    }

    cy = school.office.post("/pupils", pupil_form("Cy", [], [])).text_at("id")
    expect school.office.post("/pupils/{cy}/movements", form).text_at("error") == "not_on_roll"

    for _ in 0..50 { expect school.office.post(path, form).status() == 201 }
    expect school.office.post(path, form).text_at("error") == "too_many"
  })
}

// Ben's morning and afternoon after these movements, as in "present late conflict, unexplained".
fn School.bens_day(self, date: Str, mark: Str, log: [(Str, Str)]) -> Text {
  @mark(["Ben"], [date], mark)
  for (kind, time) in log { @record_movement("Ben", date, kind, time) }

  record = @office.get(@path("Ben", "attendance?from={date}&to={date}"))
  halves = ["morning", "afternoon"].map(session => {
    half = "days.0.{session}"
    register = @teacher.client.get(@register(date, session))
    expect register.json_at("pupils.1.settled") == record.json_at(half)
    flags = ["late", "conflict"].filter(flag => record.json_at("{half}.{flag}") == "true")
    record.text_at("{half}.status") + flags.map(flag => " {flag}").join("")
  })

  halves.join(", ")
}

test "a child who was signed in from bell to bell is present, marked or not" {
  with_school(school => {
    expect school.bens_day("2027-02-22", "absent", [("arrival", "08:55"), ("pickup", "12:30")])
      == "present conflict, unexplained"
    expect school.bens_day("2027-02-23", "absent", [("arrival", "10:00"), ("pickup", "15:45")])
      == "present late conflict, present conflict"
    expect school.bens_day("2027-02-24", "unmarked", [("arrival", "08:55"), ("pickup", "15:45")])
      == "present, present"
    record = school.office.get(school.path("Ben", "attendance?from=2027-02-22&to=2027-02-24"))
    expect record.json_at("totals") == `{"present":5,"excused":0,"unexplained":1,"unmarked":0}`
  })
}

test "a stay takes an arrival and the very next pickup" {
  with_school(school => {
    twice_in = [("arrival", "08:55"), ("arrival", "12:10"), ("pickup", "12:30")]
    days = [
      school.bens_day("2027-02-22", "absent", [("arrival", "08:55")]),
      school.bens_day("2027-02-23", "absent", [("pickup", "15:45")]),
      school.bens_day("2027-02-24", "absent", twice_in),
    ]

    expect days.all(halves => halves == "unexplained, unexplained")
  })
}

test "an arrival or a pickup in the small hours is refused" {
  with_class_of_thirty(school => {
    path = school.path("Ada", "movements")
    for (kind, time) in [("pickup", "03:15"), ("arrival", "05:59")] {
      refusal = school.head.post(path, movement_form("2026-10-27", kind, time))
      expect refusal.status() == 409 and refusal.text_at("error") == "too_early"
    }

    expect school.head.get(path).json_at("movements") == "[]"
      and school.totals("Ada", "09-02", "10-27") == [80, 0, 0, 0]
    school.record_movement("Ada", "10-27", "arrival", "06:00")
    school.record_movement("Ada", "10-27", "pickup", "23:00")
  })
}

// The refusal's code, or "saved".
fn School.try_pickup(self, date: Str, time: Str) -> Text {
  reply = @office.post(@path("Ada", "movements"), movement_form(date, "pickup", time))
  if reply.status() == 201 { "saved" } else { reply.text_at("error") }
}

test "a movement is too early by its term's morning bell, even if that morning is closed" {
  with_school(school => {
    closure = `{"first":"2027-02-25","last":"2027-02-25","session":"morning","kind":"unplanned"}`
    expect school.office.post("/closures", closure).status() == 201
    expect ["05:59:59", "06:00"].map(time => school.try_pickup("2027-02-25", time))
      == ["too_early", "saved"]
    expect school.try_pickup("2027-02-28", "03:15") == "school_closed"
  })
}

test "moving the bell moves the limit, and a movement that's already saved still counts" {
  with_school(school => {
    term = "/terms/{school.office.get("/calendar").text_at("terms.0.id")}"
    spring = term_form("2027-01-04", "2027-03-25")
    expect school.office.put(term, spring.replace("09:00", "02:00")).status() == 200
    expect school.try_pickup("2027-02-25", "00:00") == "saved"

    expect school.office.put(term, spring).status() == 200
    expect school.try_pickup("2027-02-26", "00:00") == "too_early"
    school.mark(["Ada"], ["2027-02-25", "2027-02-26"], "present")
    expect school.halves("Ada", "2027-02-25") == "unexplained unexplained"
    expect school.halves("Ada", "2027-02-26") == "present present"
  })
}
