// What was acknowledged is kept, through crashes, power cuts and disk faults.
import tasks
import server/scenarios { Call, Reply, TestClient, anonymous, power_loss, start, wait }
import ./forms {
  class_form, family_note_form, fever, follow_up_form, marks_form, movement_form, pupil_form,
  term_form,
}
import ./samples { enrollment_in }
import ./scene { log_in, with_key }
import ./school { School, with_family, with_school }

with scenarios

const friday = "2027-02-26"
const snow = `{"first":"2027-02-26","last":"2027-02-26","kind":"unplanned"}`

// The teacher, the office and a parent each report one thing about Ada's Friday.
fn report_friday(school: School) -> List<Reply> {
  calls = [
    (
      school.teacher.client,
      school.register(friday, "afternoon"),
      marks_form([school.ids["Ada"]], "present"),
    ),
    (school.office, school.path("Ada", "movements"), movement_form(friday, "pickup", "11:00")),
    (school.parent.client, school.path("Ada", "notes"), fever),
  ]

  tasks.map(calls, ((client, path, body)) => with_key(client, "friday").post(path, body))
}

test "whatever fails, what was acknowledged is kept, and a retry doesn't save it twice" {
  set_time_limit(5m)
  with_school(school => {
    replies = simulate(() => report_friday(school))
    (office, ada) = (school.office, school.path("Ada"))
    if replies[0].end is :status(200) {
      expect office.get(school.register(friday, "afternoon")).text_at("pupils.0.mark") == "present"
    }

    if replies[1].end is :status(201) { expect office.get("{ada}/movements").contains("pickup") }
    if replies[2].end is :status(201) { expect office.get("{ada}/notes").contains("A fever") }

    expect report_friday(school).map(reply => reply.status()) == [200, 201, 201]
    expect office.get("{ada}/movements").int_at("movements.size") == 1
    expect office.get("{ada}/notes").int_at("notes.size") == 1
    expect school.halves("Ada", friday) == "present excused"
  })
}

// `look` gives `before` until the change is made, and `after` from then on. A change that wasn't
// acknowledged may have been made or not, but never in part.
fn expect_kept(change: Call, status: Int, before: Str, after: Str, look: fn() -> Text) {
  expect look() == before
  reply = simulate(() => change.send())

  // A write whose connection was cut may still be on its way to a slow disk.
  if reply.end != :status(status) { wait(1m) }
  seen = look()
  expect seen == after or (seen == before and reply.end != :status(status))

  // A failed sync only shows once something has been written after it.
  expect scene.invite(log_in("head"), "newcomer", "parent").status() == 201
  power_loss()
  start([])
  expect look() == seen

  expect change.send().status() == status
  expect look() == after
}

// Each test below makes one change, and sends it more than once.
fn change_by(client: TestClient, method: Str, path: Str, body: Str = "") -> Call {
  with_key(client, "change").new_request(method, path, body)
}

// The status of each page about Ada, for her parent.
fn School.parents_access(self) -> Text {
  ["", "/attendance", "/notes", "/movements"]
    .map(page => "{@parent.client.get("{@path("Ada")}{page}").status()}")
    .join(" ")
}

fn with_absence(scene: fn(School)) {
  with_school(school => {
    school.mark(["Ada"], [friday], "absent")
    scene(school)
  })
}

test "whatever fails, a guardian who was taken off a child stays off" {
  set_time_limit(5m)
  with_absence(school => {
    form = pupil_form("Ada", [], [enrollment_in(school.oak, "2027-01-04")])
    change = change_by(school.office, "PUT", school.path("Ada"), form)
    expect_kept(change, 200, "200 200 200 200", "404 404 404 404", () => school.parents_access())
  })
}

test "whatever fails, an account that was shut out stays out" {
  set_time_limit(5m)
  with_absence(school => {
    change = change_by(school.office, "DELETE", "/people/{school.parent.id}")
    expect_kept(change, 204, "200 200 200 200 200", "401 401 401 401 403", () => {
      login = anonymous().post("/login", "name=pat&password=pat+password", :form)
      "{school.parents_access()} {login.status()}"
    })
  })
}

test "whatever fails, a teacher who was taken off a class stays off" {
  set_time_limit(5m)
  with_absence(school => {
    change = change_by(school.office, "PUT", "/classes/{school.oak}", class_form("Oak", []))
    expect_kept(change, 200, "200", "403", () => {
      "{school.teacher.client.get(school.register(friday, "morning")).status()}"
    })
  })
}

test "whatever fails, a note that was withdrawn stays withdrawn" {
  set_time_limit(5m)
  with_absence(school => {
    (pat, path) = (school.parent.client, school.path("Ada", "notes"))
    id = pat.post(path, fever).text_at("id")
    change = change_by(pat, "DELETE", "{path}/{id}")
    expect_kept(change, 204, "1 note, [0, 2, 0, 0]", "0 note, [0, 0, 2, 0]", () => {
      "{pat.get(path).int_at("notes.size")} note, {school.totals("Ada", friday, friday)}"
    })
  })
}

test "whatever fails, a note and its copies are saved together, and once" {
  set_time_limit(5m)
  with_family(school => {
    change = change_by(
      school.parent.client,
      "POST",
      school.path("Eve", "notes"),
      family_note_form("10-13", "10-13"),
    )
    expect_kept(
      change,
      201,
      "[0, 0, 0, 0, 0, 0]",
      "[1, 1, 1, 0, 0, 0]",
      () => "{school.note_counts()}",
    )

    reply = change.send()
    for i, name in ["Fay", "Gus"] {
      expect school.notes(name).text_at("notes.0.id") == reply.text_at("copies.{i}.note")
    }
  })
}

test "whatever fails, a mark that was taken back stays so" {
  set_time_limit(5m)
  with_absence(school => {
    form = marks_form([school.ids["Ada"]], "unmarked")
    change = change_by(school.office, "POST", school.register(friday, "morning"), form)
    expect_kept(
      change,
      200,
      "[0, 0, 2, 0]",
      "[0, 0, 1, 1]",
      () => "{school.totals("Ada", friday, friday)}",
    )
  })
}

test "whatever fails, an arrival that was removed stays removed" {
  set_time_limit(5m)
  with_absence(school => {
    path = school.path("Ada", "movements")
    id = school.office.post(path, movement_form(friday, "arrival", "09:30")).text_at("id")
    change = change_by(school.office, "DELETE", "{path}/{id}")
    expect_kept(
      change,
      204,
      "[1, 0, 1, 0]",
      "[0, 0, 2, 0]",
      () => "{school.totals("Ada", friday, friday)}",
    )
  })
}

test "whatever fails, a new pupil is enrolled once" {
  set_time_limit(5m)
  with_absence(school => {
    form = pupil_form("Cy", [school.parent.id], [enrollment_in(school.oak, friday)])
    expect_kept(change_by(school.office, "POST", "/pupils", form), 201, "1 of 2", "2 of 3", () => {
      own = school.parent.client.get("/pupils").int_at("pupils.size")
      "{own} of {school.office.get(school.register(friday, "morning")).int_at("pupils.size")}"
    })
  })
}

test "whatever fails, a child who changes class is in just one" {
  set_time_limit(5m)
  with_absence(school => {
    elm = school.office.post("/classes", class_form("Elm", [])).text_at("id")
    form = pupil_form(
      "Ada",
      [school.parent.id],
      [enrollment_in(school.oak, "2027-01-04", "2027-02-25"), enrollment_in(elm, friday)],
    )
    change = change_by(school.office, "PUT", school.path("Ada"), form)
    expect_kept(change, 200, "[2, 0] [0, 0, 2, 0]", "[1, 1] [0, 0, 2, 0]", () => {
      rolls = [school.oak, elm].map(class => {
        school.office.get(school.register(friday, "morning", class)).int_at("pupils.size")
      })

      "{rolls} {school.totals("Ada", friday, friday)}"
    })
  })
}

fn School.closures_and_totals(self) -> Text {
  "{@office.get("/calendar").int_at("closures.size")} closure, {@totals("Ada", friday, friday)}"
}

test "whatever fails, a closure is saved once" {
  set_time_limit(5m)
  with_absence(school => {
    change = change_by(school.office, "POST", "/closures", snow)
    expect_kept(
      change,
      201,
      "0 closure, [0, 0, 2, 0]",
      "1 closure, [0, 0, 0, 0]",
      () => school.closures_and_totals(),
    )
  })
}

test "whatever fails, a closure that was removed stays removed" {
  set_time_limit(5m)
  with_absence(school => {
    id = school.office.post("/closures", snow).text_at("id")
    change = change_by(school.office, "DELETE", "/closures/{id}")
    expect_kept(
      change,
      204,
      "1 closure, [0, 0, 0, 0]",
      "0 closure, [0, 0, 2, 0]",
      () => school.closures_and_totals(),
    )
  })
}

test "whatever fails, a term that was cut short stays so" {
  set_time_limit(5m)
  with_absence(school => {
    id = school.office.get("/calendar").text_at("terms.0.id")
    change = change_by(school.office, "PUT", "/terms/{id}", term_form("2027-01-04", "2027-02-25"))
    expect_kept(
      change,
      200,
      "[0, 0, 2, 0]",
      "[0, 0, 0, 0]",
      () => "{school.totals("Ada", friday, friday)}",
    )
  })
}

fn School.follow_ups_and_totals(self) -> Text {
  count = @head.get(@path("Ada", "follow-ups")).int_at("follow_ups.size")
  "{count} follow-up, {@totals("Ada", friday, friday)}"
}

test "whatever fails, a follow-up is saved once" {
  set_time_limit(5m)
  with_absence(school => {
    change =
      change_by(school.head, "POST", school.path("Ada", "follow-ups"), follow_up_form([friday]))
    expect_kept(
      change,
      201,
      "0 follow-up, [0, 0, 2, 0]",
      "1 follow-up, [0, 0, 2, 0]",
      () => school.follow_ups_and_totals(),
    )
  })
}

test "whatever fails, a follow-up that was withdrawn stays withdrawn" {
  set_time_limit(5m)
  with_absence(school => {
    path = school.path("Ada", "follow-ups")
    id = school.head.post(path, follow_up_form([friday])).text_at("id")
    change = change_by(school.head, "DELETE", "{path}/{id}")
    expect_kept(
      change,
      204,
      "1 follow-up, [0, 0, 2, 0]",
      "0 follow-up, [0, 0, 2, 0]",
      () => school.follow_ups_and_totals(),
    )
  })
}
