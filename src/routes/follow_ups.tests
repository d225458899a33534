import tasks
import server/scenarios
import /src/forms { follow_up_form, movement_form }
import /src/samples { enrollment_in }
import /src/scene { add_person, with_key }
import /src/school { School, dates_at, with_class_of_six, with_class_of_thirty }

with scenarios

fn with_dees_absence(run: fn(School, Str)) {
  with_class_of_six(school => {
    school.mark(["Dee"], ["09-14"], "absent")
    run(school, school.path("Dee", "follow-ups"))
  })
}

test "follow-ups are listed oldest first, outlast a correction, and can be withdrawn" {
  with_dees_absence((school, path) => {
    school.record_movement("Dee", "09-08", "arrival", "09:30")
    first = school.follow_up("Dee", ["09-14", "09-08", "09-14"])
    expect first.status() == 201 and dates_at(first, "dates") == "09-08 09-14"
    expect first.text_at("made") == "2027-03-01" and first.text_at("text") == "Rang home"
    head = school.head.get("/people").text_at("people.0.id")
    expect first.text_at("author") == head

    second = school.follow_up("Dee", ["09-08"])
    school.mark(["Dee"], ["09-14"], "present")
    expect school.head.get(path).json_at("follow_ups") == "[{first.body},{second.body}]"
    expect school.head.get(school.path("Ada", "follow-ups")).json_at("follow_ups") == "[]"

    withdrawn = "{path}/{first.text_at("id")}"
    expect [0, 1].map(_ => school.head.delete(withdrawn).status()) == [204, 404]
    expect school.head.get(path).json_at("follow_ups") == "[{second.body}]"
  })
}

test "a child who has left gets no pickup but may get a follow-up, which any principal withdraws" {
  with_class_of_thirty(school => {
    school.mark(["Ada"], ["09-02"], "absent")
    school.rewrite("Ada", ada => ada.enrollments = [enrollment_in(school.oak, "09-02", "09-30")])
    pickup = movement_form("10-27", "pickup", "03:15")
    refusal = school.office.post(school.path("Ada", "movements"), pickup)
    expect refusal.status() == 409 and refusal.text_at("error") == "not_on_roll"

    (made, path) = (school.follow_up("Ada", ["09-02"]), school.path("Ada", "follow-ups"))
    deputy = add_person(school.head, "deputy", "principal").client
    expect made.status() == 201 and deputy.delete("{path}/{made.text_at("id")}").status() == 204
    expect school.head.get(path).json_at("follow_ups") == "[]"
  })
}

test "a follow-up with one date that wasn't missed or cut short saves nothing" {
  with_dees_absence((school, path) => {
    school.mark(["Dee"], ["09-16"], "unmarked")
    school.record_movement("Dee", "09-17", "arrival", "09:29")
    school.mark(["Ada"], ["09-18"], "absent")
    for date in [
      "2026-09-15", "2026-09-16", "2026-09-17", "2026-09-18", "2026-09-19", "2027-03-02",
      "0001-01-01", "9999-12-31",
    ] {
      refusal = school.head.post(path, follow_up_form(["2026-09-14", date]))
      expect refusal.status() == 409 and refusal.text_at("error") == "not_missed"
    }

    expect school.head.post(path, follow_up_form(["2027-03-02"])).text_at("error") == "not_missed"
    expect school.head.get(path).json_at("follow_ups") == "[]"
  })
}

test "a follow-up has 1 to 366 dates, and the text of a note" {
  with_dees_absence((school, path) => {
    for (count, text, status) in [
      (0, "a".repeat(1), 400),
      (367, "a".repeat(1), 400),
      (1, " ".repeat(1), 400),
      (1, "a".repeat(4_001), 400),
      (2, "a".repeat(1), 201),
      (366, "a".repeat(4_000), 201),
    ] {
      reply =
        school.head.post(path, follow_up_form(List.filled_by(count, _ => Text("2026-09-14")), text))
      expect reply.status() == status
      if status == 201 { expect dates_at(reply, "dates") == "09-14" }
    }

    expect school.head.get(path).int_at("follow_ups.size") == 2
  })
}

test "an unknown child or follow-up gets 404, and other accounts get 403 whoever the child is" {
  with_dees_absence((school, path) => {
    id = school.follow_up("Dee", ["09-14"]).text_at("id")
    expect school.head.delete("{school.path("Ada", "follow-ups")}/{id}").status() == 404
    expect try_each_route(school.head, "/pupils/nobody/follow-ups", id) == [404, 404, 404]

    for other in [school.office, school.teacher.client, school.parent.client] {
      for child in [school.ids["Dee"], school.ids["Ada"], "nobody"] {
        expect try_each_route(other, "/pupils/{child}/follow-ups", id) == [403, 403, 403]
      }
    }

    expect school.head.get(path).int_at("follow_ups.size") == 1
  })
}

fn try_each_route(client: scenarios.TestClient, path: Str, id: Str) -> List<Int> {
  form = follow_up_form(["2026-09-14"])
  [client.get(path), client.post(path, form), client.delete("{path}/{id}")].map(
    reply => reply.status()
  )
}

test "follow-ups that are sent at once are each saved, and their retries aren't" {
  with_dees_absence((school, path) => {
    form = follow_up_form(["09-14"])
    _ = tasks.map_index(6, i => with_key(school.head, "{i % 3}").post(path, form))
    expect school.head.get(path).int_at("follow_ups.size") == 3

    school.mark(["Dee"], ["09-14"], "present")
    retry = with_key(school.head, "0").post(path, form)
    expect retry.status() == 201 and school.head.get(path).contains(retry.text_at("id"))
  })
}
