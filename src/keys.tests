// The daily limit on an account's idempotency keys, which the server keeps in memory.
import tasks
import server/scenarios { Reply, TestClient, kill, start, wait }
import ./forms {
  class_form, fever, follow_up_form, marks_form, movement_form, pupil_form, term_form,
}
import ./scene { log_in, with_key }
import ./school { School, with_school }

with scenarios

fn School.mark_ada(self, client: TestClient, mark: Str) -> Reply {
  client.post(@register("2027-02-26", "morning"), marks_form([@ids["Ada"]], mark))
}

fn School.use_keys(self, client: TestClient, count: Int) {
  for key in 0..count {
    expect @mark_ada(with_key(client, "{key}"), "absent").status() == 200
  }
}

fn is_too_many(reply: Reply) -> Bool {
  reply.status() == 429 and reply.text_at("error") == "too_many"
}

// All that the principal can read of the school.
fn School.everything(self) -> List<Text> {
  ["/people", "/calendar", "/classes", "/pupils"].map(path => @head.get(path).body)
    + ["attendance", "movements", "notes", "follow-ups"].map(page => {
      @head.get(@path("Ada", "{page}")).body
    })
}

test "past 2,000 keys, no route saves anything under a new one, even for the principal" {
  set_time_limit(120s)
  with_school(school => {
    school.use_keys(school.head, 2_000)
    (head, ada, before) = (with_key(log_in("head"), "new"), school.path("Ada"), school.everything())
    for reply in [
      school.mark_ada(head, "present"),
      head.post("{ada}/movements", movement_form("2027-02-26", "arrival", "09:40")),
      head.post("{ada}/notes", fever),
      head.post("{ada}/follow-ups", follow_up_form(["2027-02-26"])),
      head.put(ada, pupil_form("Ava", [], [])),
      head.post("/classes", class_form("Elm", [])),
      head.post("/terms", term_form("2027-04-12", "2027-07-16")),
      scene.invite(head, "sam", "parent"),
      head.delete("/people/{school.parent.id}"),
    ] {
      expect is_too_many(reply)
    }

    expect school.everything() == before

    same_password = "password=head+password&new_password=head+password"
    expect head.post("/password", same_password, :form).status() == 200
    expect with_key(log_in("head"), "new").post("/logout", "").status() == 204
  })
}

test "an account's keys run out for it alone, and come back after 24 hours" {
  set_time_limit(120s)
  with_school(school => {
    tess = school.teacher.client
    expect with_key(tess, "refused").post(school.path("Ada", "notes"), fever).status() == 404
    school.use_keys(tess, 1_997)
    replies = tasks.map_index(8, i => school.mark_ada(with_key(tess, "at once {i}"), "absent"))
    expect replies.count(reply => reply.status() == 200) == 3 and replies.count(is_too_many) == 5

    expect school.mark_ada(tess, "present").status() == 200
    expect school.mark_ada(with_key(tess, "0"), "absent").text_at("pupils.0.mark") == "absent"
    expect school.halves("Ada", "2027-02-26") == "present unmarked"
    expect school.mark_ada(with_key(school.office, "0"), "present").status() == 200
    expect with_key(school.parent.client, "0").post(school.path("Ada", "notes"), fever).status()
      == 201

    kill()
    start([])
    wait(23h + 50m)
    expect is_too_many(school.mark_ada(with_key(tess, "new"), "absent"))
    wait(20m)
    expect school.mark_ada(with_key(tess, "new"), "absent").status() == 200
  })
}
