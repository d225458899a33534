import tasks
import server/scenarios { TestClient, day, kill, start, wait }
import /src/forms { class_form, family_note_form, fever, note_form }
import /src/scene { add_person, with_key }
import /src/school { School, with_family, with_school }

with scenarios

test "a note excuses an absence, until it's withdrawn" {
  with_school(school => {
    path = school.path("Ada", "notes")
    school.mark(["Ada", "Ben"], ["2027-02-26", "2027-03-01"], "absent")
    id = school.parent.client.post(path, fever).text_at("id")
    expect school.halves("Ada", "2027-02-26") == "excused excused"
    expect school.halves("Ada", "2027-03-01") == "unexplained unexplained"
    expect school.office.get(path).text_at("notes.0.text") == "A fever"

    register = school.teacher.client.get(school.register("2027-02-26", "morning"))
    expect register.text_at("pupils.0.settled.status") == "excused"
      and not register.contains("fever")
    expect register.text_at("pupils.1.settled.status") == "unexplained"

    expect school.parent.client.delete("{path}/{id}").status() == 204
    expect school.halves("Ada", "2027-02-26") == "unexplained unexplained"
  })
}

test "a note can come in advance, and waits for the register" {
  with_school(school => {
    dentist = `{"first":"2027-03-02","session":"morning","text":"Dentist"}`
    expect school.parent.client.post(school.path("Ada", "notes"), dentist).status() == 201
    wait(day)
    expect school.halves("Ada", "2027-03-02") == "unmarked unmarked"
    school.mark(["Ada"], ["2027-03-02"], "absent")
    expect school.halves("Ada", "2027-03-02") == "excused unexplained"
  })
}

test "parents write about their own children, and withdraw their own notes" {
  with_school(school => {
    (pat, path) = (school.parent.client, school.path("Ada", "notes"))
    expect pat.post(school.path("Ben", "notes"), fever).status() == 404
    expect pat.post(path, `{"first":"2027-02-26","last":"2027-02-25","text":"Flu"}`).status() == 400
    expect pat.delete("{path}/{school.office.post(path, fever).text_at("id")}").status() == 403
    expect school.office.delete("{path}/{pat.post(path, fever).text_at("id")}").status() == 204
  })
}

test "a note has at most 4,000 bytes" {
  (size, status) = each((4_000, 201), (4_001, 400))
  with_school(school => {
    form = note_form("2027-02-26", "a".repeat(size))
    expect school.parent.client.post(school.path("Ada", "notes"), form).status() == status
  })
}

test "an author who reaches the limit doesn't block anyone else" {
  set_time_limit(120s)
  with_school(school => {
    path = school.path("Ada", "notes")
    for _ in 0..5 {
      for _ in 0..200 {
        expect school.parent.client.post(path, fever).status() == 201
      }

      wait(day)
    }

    refusal = school.parent.client.post(path, fever)
    expect refusal.status() == 409 and refusal.text_at("error") == "too_many"
    expect school.office.post(path, fever).status() == 201
  })
}

// Sending the same number again is a retry.
fn School.send_note(self, number: Int, author: TestClient, name: Str) -> scenarios.Reply {
  with_key(author, "note {number}").post(@path(name, "notes"), fever)
}

test "a parent or a teacher gets 200 notes a day, however many they withdraw" {
  set_time_limit(120s)
  with_school(school => {
    sam = add_person(school.office, "sam", "parent")
    children = ["Ada", "Ben"]
    for name in children {
      school.rewrite(name, child => child.guardians = [school.parent.id, school.teacher.id, sam.id])
    }

    author = each(school.parent, school.teacher).client
    replies = List.filled_by(200, i => school.send_note(i, author, children[i % 2]))
    for i, reply in replies[..199] {
      expect author.delete(school.path(children[i % 2], "notes/{reply.text_at("id")}")).status()
        == 204
    }

    expect school.send_note(200, author, "Ada").status() == 429
    expect author.get(school.path("Ada", "notes")).int_at("notes.size") == 0
    retry = school.send_note(199, author, "Ben")
    expect retry.status() == 201 and retry.body == replies[199].body

    expect school.send_note(0, sam.client, "Ada").status() == 201
    for staff in [school.office, school.head] {
      for i in 0..201 { expect school.send_note(i, staff, "Ada").status() == 201 }
    }
  })
}

test "retries and refusals aren't counted, and each note counts for 24 hours" {
  set_time_limit(120s)
  with_school(school => {
    pat = school.parent.client
    for _ in 0..3 { expect school.send_note(0, pat, "Ada").status() == 201 }
    expect school.send_note(1, pat, "Ben").status() == 404
    wait(12h)
    for i in 1..200 { expect school.send_note(i, pat, "Ada").status() == 201 }

    wait(11h + 59m)
    expect school.send_note(200, pat, "Ada").status() == 429
    wait(1m)
    expect [200, 201].map(i => school.send_note(i, pat, "Ada").status()) == [201, 429]
  })
}

test "notes that are sent at once don't get past the daily limit" {
  set_time_limit(120s)
  with_school(school => {
    pat = school.parent.client
    for i in 0..197 { expect school.send_note(i, pat, "Ada").status() == 201 }
    statuses = tasks.map_index(8, i => school.send_note(197 + i, pat, "Ada").status())
    expect statuses.sorted() == [201, 201, 201, 429, 429, 429, 429, 429]
    expect pat.get(school.path("Ada", "notes")).int_at("notes.size") == 200
  })
}

// Pat writes a note about this child and their siblings.
fn School.write_note(self, name: Str, first: Str, last: Str) -> scenarios.Reply {
  @parent.client.post(@path(name, "notes"), family_note_form(first, last))
}

// The names in the `copies` of a note that was accepted.
fn copied_to(reply: scenarios.Reply) -> Text {
  expect reply.status() == 201
  List.filled_by(reply.int_at("copies.size"), i => reply.text_at("copies.{i}.name")).join(" ")
}

// Eve, Fay and Hal are absent on October 5 and 6, and Pat writes about Eve and her siblings.
fn School.catch_bug(self) -> scenarios.Reply {
  for name in ["Eve", "Fay", "Hal"] { @mark([name], ["10-05", "10-06"], "absent") }
  @write_note("Eve", "10-05", "10-06")
}

test "a note is copied to the siblings who are enrolled, and excuses them too" {
  with_family(school => {
    reply = school.catch_bug()
    expect copied_to(reply) == "Fay" and reply.text_at("copies.0.pupil") == school.ids["Fay"]
    for name in ["Eve", "Fay"] { expect school.totals(name, "10-05", "10-06") == [0, 4, 0, 0] }
    expect school.totals("Hal", "10-05", "10-06") == [0, 0, 4, 0]
    expect school.note_counts() == [1, 1, 0, 0, 0, 0]

    expect reply.text_at("id") != reply.text_at("copies.0.note")
    for (name, id) in [("Eve", "id"), ("Fay", "copies.0.note")] {
      expect school.notes(name).json_at("notes.0")
        == json.object()
          .put("id", reply.text_at(id))
          .put("author", school.parent.id)
          .put("first", "2026-10-05")
          .put("last", "2026-10-06")
          .put("text", "A bug")
          .finish()
    }
  })
}

test "a sibling has to be enrolled on one of the dates, and the named child on none" {
  with_family(school => {
    reply = school.write_note("Eve", "10-09", "10-12")
    expect copied_to(reply) == "Fay Gus"
    expect reply.text_at("copies.0.pupil") < reply.text_at("copies.1.pupil")
    expect copied_to(school.write_note("Gus", "10-05", "10-05")) == "Eve Fay"
    expect school.note_counts() == [2, 2, 2, 0, 0, 0]
  })
}

test "the office's copies are in its name, for the same half day, and only excuse an absence" {
  with_family(school => {
    school.mark(["Eve"], ["10-13"], "absent")
    school.mark_half(["Fay"], "10-13", "morning", "present")
    school.mark_half(["Fay"], "10-13", "afternoon", "absent")
    form = `{"first":"2026-10-13","session":"morning","text":"Dentist","siblings":true}`
    expect copied_to(school.office.post(school.path("Eve", "notes"), form)) == "Fay Gus"
    olive = school.head.get("/people").text_at("people.1.id")
    for (name, halves) in [
      ("Eve", "excused unexplained"),
      ("Fay", "present unexplained"),
      ("Gus", "unmarked unmarked"),
    ] {
      expect school.notes(name).text_at("notes.0.author") == olive
      expect school.halves(name, "10-13") == halves
    }
  })
}

test "a child with no household has no siblings" {
  with_family(school => {
    expect school.write_note("Ida", "10-13", "10-13").json_at("copies") == "[]"
    expect school.note_counts() == [0, 0, 0, 0, 1, 0]
  })
}

test "a note is only copied if `siblings` is true" {
  with_family(school => {
    (pat, path) = (school.parent.client, school.path("Eve", "notes"))
    form = family_note_form("10-13", "10-13", siblings: false)
    for body in [form, form.replace(`,"siblings":false`, "")] {
      reply = pat.post(path, body)
      expect reply.status() == 201 and not reply.contains("copies")
    }

    for value in [`"yes"`, "1", "null"] {
      expect pat.post(path, form.replace("false", value)).status() == 400
    }

    expect school.note_counts() == [2, 0, 0, 0, 0, 0]
  })
}

test "a copy outlasts the note, and a change of household" {
  with_family(school => {
    id = school.catch_bug().text_at("id")
    fays = school.notes("Fay").body
    expect school.parent.client.delete("{school.path("Eve", "notes")}/{id}").status() == 204
    expect school.totals("Eve", "10-05", "10-06") == [0, 0, 4, 0]
    expect school.totals("Fay", "10-05", "10-06") == [0, 4, 0, 0]

    school.rewrite("Fay", fay => fay.household = "H2")
    expect school.notes("Fay").body == fays and school.note_counts() == [0, 1, 0, 0, 0, 0]
  })
}

test "withdrawing a copy leaves the note and the other copy" {
  with_family(school => {
    id = school.write_note("Eve", "10-13", "10-13").text_at("copies.0.note")
    others = ["Eve", "Gus"].map(name => school.notes(name).body)
    expect school.parent.client.delete("{school.path("Eve", "notes")}/{id}").status() == 404
    expect school.parent.client.delete("{school.path("Fay", "notes")}/{id}").status() == 204
    expect school.note_counts() == [1, 0, 1, 0, 0, 0]
    expect ["Eve", "Gus"].map(name => school.notes(name).body) == others
  })
}

fn School.write_singly(self, author: TestClient, name: Str, count: Size) {
  for _ in 0..count {
    expect author.post(@path(name, "notes"), fever).status() == 201
  }
}

test "each copy counts toward the daily limit, and notes that don't all fit use up nothing" {
  set_time_limit(120s)
  with_family(school => {
    school.write_singly(school.parent.client, "Hal", 198)
    refusal = school.write_note("Eve", "10-13", "10-13")
    expect refusal.status() == 429 and refusal.text_at("error") == "too_many"
    expect school.note_counts() == [0, 0, 0, 198, 0, 0]

    expect copied_to(school.write_note("Eve", "10-05", "10-05")) == "Fay"
    expect school.parent.client.post(school.path("Hal", "notes"), fever).status() == 429
  })
}

test "a sibling who has too many of the author's notes gets them all refused" {
  set_time_limit(120s)
  with_family(school => {
    office = school.office
    school.write_singly(office, "Fay", 1_000)
    refusal = office.post(school.path("Eve", "notes"), family_note_form("10-13", "10-13"))
    expect refusal.status() == 409 and refusal.text_at("error") == "too_many"
    expect school.note_counts() == [0, 1_000, 0, 0, 0, 0]
    expect copied_to(school.write_note("Eve", "10-13", "10-13")) == "Fay Gus"
  })
}

test "a full sibling uses up none of the day's notes, and is no obstacle once passed over" {
  set_time_limit(120s)
  with_family(school => {
    pat = school.parent.client
    for _ in 0..5 {
      school.write_singly(pat, "Gus", 200)
      expect school.write_note("Eve", "10-13", "10-13").status() == 429
      wait(day)
    }

    school.write_singly(pat, "Hal", 196)
    expect school.write_note("Eve", "10-13", "10-13").status() == 409
    expect copied_to(school.write_note("Eve", "10-05", "10-05")) == "Fay"
    school.rewrite("Gus", gus => gus.guardians = [])
    expect copied_to(school.write_note("Eve", "10-13", "10-13")) == "Fay"
    expect pat.post(school.path("Hal", "notes"), fever).status() == 429
    expect school.note_counts() == [2, 2, 1_000, 196, 0, 0]
  })
}

test "notes with copies that are sent at once don't get past the daily limit" {
  set_time_limit(120s)
  with_family(school => {
    school.write_singly(school.parent.client, "Hal", 192)
    statuses = tasks.map(
      ["Eve", "Fay", "Gus", "Eve", "Fay"],
      name => school.write_note(name, "10-13", "10-13").status(),
    )
    expect statuses.sorted() == [201, 201, 429, 429, 429]
    expect school.note_counts() == [2, 2, 2, 192, 0, 0]
  })
}

test "a retry gets the first reply, and copies nothing more" {
  with_family(school => {
    pat = with_key(school.parent.client, "bug")
    call = pat.new_request("POST", school.path("Eve", "notes"), family_note_form("10-13", "10-13"))
    reply = call.send()
    expect copied_to(reply) == "Fay Gus" and call.send().body == reply.body

    kill()
    start([])
    school.rewrite("Hal", hal => hal.household = "H1")
    expect call.send().body == reply.body
    expect school.note_counts() == [1, 1, 1, 0, 0, 0]
  })
}

test "a guardian's note passes over a sibling who isn't theirs, even one whom they teach" {
  with_family(school => {
    role = each("parent", "teacher")
    sam = add_person(school.head, "sam", role)
    for name in ["Eve", "Gus"] { school.rewrite(name, child => child.guardians.push(sam.id)) }
    fays_class = "/classes/{school.class_of("Fay")}"
    if role == "teacher" {
      expect school.head.put(fays_class, class_form("Fay", [sam.id])).status() == 200
    }

    form = family_note_form("10-13", "10-13")
    reply = sam.client.post(school.path("Eve", "notes"), form)
    expect copied_to(reply) == "Gus" and not reply.contains(school.ids["Fay"])
    expect sam.client.post(school.path("Fay", "notes"), form).status() == 404
    expect school.note_counts() == [1, 0, 1, 0, 0, 0]
  })
}
