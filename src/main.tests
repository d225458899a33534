// Tests that cover every route at once. A single route's tests are beside it, in routes/.
import server/access_test { Customer }
import server/request_search
import server/scenarios
import ./forms {
  class_form, fever, follow_up_form, marks_form, movement_form, note_form, pupil_form, term_form,
}
import ./roster { Enrollment }
import ./samples { enrollment_in }
import ./scene { add_person, log_in, with_server }

fn with_calendar(run: fn()) {
  with_server(() => {
    head = log_in("head")
    spring = term_form("2027-01-04", "2027-03-25")
    expect head.put("/terms/{head.post("/terms", spring).text_at("id")}", spring).status() == 200
    run()
  })
}

// A family with one child, who has every kind of record.
fn set_up_family(name: Str) -> Customer {
  head = log_in("head")
  teacher = add_person(head, "{name}-teacher", "teacher")
  (parent, spare) =
    (add_person(head, name, "parent"), add_person(head, "{name}-spare", "principal"))
  class = head.post("/classes", class_form(name, [teacher.id])).text_at("id")
  child = head.post("/pupils", pupil_form(name, [parent.id], [enrollment_in(class, "2027-01-04")]))
    .text_at("id")
  enrollments: List<Enrollment> = [
    enrollment_in(class, "2026-09-01", "2026-12-18"),
    enrollment_in(class, "2027-01-04"),
  ]
  expect head.put("/pupils/{child}", pupil_form(name, [parent.id], enrollments)).status() == 200
  note = note_form("2027-02-26", "{name} has a fever")
  register = "/classes/{class}/registers/2027-02-26/afternoon"
  expect teacher.client.post(register, marks_form([child], "absent")).status() == 200
  expect head.post("/pupils/{child}/movements", movement_form("2027-02-26", "pickup", "11:00"))
      .status()
    == 201
  expect parent.client.post("/pupils/{child}/notes", note).status() == 201
  follow_up = follow_up_form(["2027-02-26"], "Rang {name}")
  expect head.post("/pupils/{child}/follow-ups", follow_up).status() == 201

  // Without these, the test would try the two routes on the spare, and end that session early.
  aunt = scene.invite(head, "{name}-aunt", "parent").text_at("id")
  expect head.post("/people/{aunt}/invitation", "").status() == 201
  expect head.delete("/people/{aunt}").status() == 204
  same_password = "password={name}+password&new_password={name}+password"
  Customer {
    people: [
      scenarios.as_user(name).with_login(parent.client.post("/password", same_password, :form)),
    ],
    staff: [head, teacher.client],
    staff_only: [
      "/people/*",
      "/terms/*",
      "/closures/*",
      "/classes/*",
      "/patterns",
      "POST /pupils",
      "PUT /pupils/:id",
      "POST DELETE /pupils/:id/movements/*",
      "/pupils/:id/follow-ups/*",
    ],
    leavers: [(spare.client, head.new_request("DELETE", "/people/{spare.id}", ""))],
  }
}

test "each route keeps families apart" with scenarios {
  set_time_limit(5m)

  // The test hands the leaver a code that the principal made, which works for whoever holds it.
  // routes/people.tests shows that a leaver's own codes stop working.
  access_test.run(with_calendar, set_up_family, [
    :shared("/calendar"),
    :shared_input("POST /join", "code"),
    :outlives_removal("POST /join"),
  ])
}

test "no sequence of requests breaks a rule" (seed: request_search.Seed) with scenarios {
  request_search.run(with_calendar, seed, set_up_family)
}
