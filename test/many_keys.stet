// Has one teacher use up their idempotency keys on a built server that has little memory, and
// checks that everyone else can carry on, even after a restart.
import json { Json }
import web
import ./built_server {
  Created, Line, anonymous, day_of, log_in, pupil_form, start, stop, term_form,
}

data Invitation is Json { id: Text, code: Text }
data Register is Json { pupils: List<Line> }
data Person { id: Text, api: web.Client }

// Both teachers teach the one class, and `parent` is every child's guardian.
data School {
  teacher: web.Client,
  other_teacher: web.Client,
  parent: web.Client,
  class: Text,
  pupils: List<Text>,
}

const memory: Setting = "80M"

fn add_person(head: web.Client, name: Str, role: Str) -> Person {
  invitation = head.post_json<Invitation>(
    "/people",
    json.object().put("name", name).put("role", role).finish(),
  )
  form = json.object().put("code", invitation.code).put("password", "{name} password")
  _ = anonymous().post("/join", :json(form.finish()))
  Person { id: invitation.id, api: log_in(name) }
}

fn set_up_school() -> School {
  head = log_in("head")
  (tess, tom) = (add_person(head, "tess", "teacher"), add_person(head, "tom", "teacher"))
  pat = add_person(head, "pat", "parent")
  first = day_of(2026, 9, 2)
  _ = head.post_json<Created>("/terms", term_form(first, day_of(2026, 12, 18)))
  teachers: List<Text> = [tess.id, tom.id]
  oak = json.object().put("name", "Oak").put("teachers", teachers)
  class = head.post_json<Created>("/classes", oak.finish()).id
  form = pupil_form("Ada", class, first, guardians: [pat.id])
  pupils = List.filled_by(30, _ => head.post_json<Created>("/pupils", form).id)
  School { teacher: tess.api, other_teacher: tom.api, parent: pat.api, class, pupils }
}

fn post(api: web.Client, path: Url, body: Str, key: Str?) -> web.Response {
  headers: List<(Str, Str)> = if key is some(text) { [("idempotency-key", text)] } else { [] }
  request = web.Request { method: "POST", headers, body: :bytes("application/json", body) }
  :response(reply) = api.send(path, request) else panic("the server didn't answer")
  reply
}

fn School.register(self) -> Url { "/classes/{@class}/registers/2026-10-27/morning" }

// Marks the whole class present, apart from the first child, who gets `mark`.
fn School.mark(self, teacher: web.Client, mark: Str, key: Str?) -> web.Response {
  marks =
    @pupils.map(pupil => Line { pupil, mark: if pupil == @pupils[0] { mark } else { "present" } })
  post(teacher, @register(), json.object().put("marks", marks).finish(), key)
}

fn School.absences(self) -> Int {
  @teacher.get_json<Register>(@register()).pupils.count(line => line.mark == "absent")
}

fn School.check_next_key_is_refused(self) {
  refusal = @mark(@teacher, "absent", "one more")
  if refusal.status != 429 or not refusal.body.contains("too_many") or @absences() != 0 {
    panic("a key past the limit wasn't refused")
  }
}

fn School.check_others_carry_on(self, key: Str) {
  note = post(@parent, "/pupils/{@pupils[0]}/notes", `{"first":"2026-10-27","text":"Flu"}`, key)
  if note.status != 201 { panic("a parent's note was refused") }
  if @mark(@other_teacher, "present", key).status != 200 { panic("another teacher was refused") }
  _ = log_in("head")
}

fn main() {
  var server = start(memory)
  school = set_up_school()
  for key in 0..2_000 {
    if school.mark(school.teacher, "present", "{key}").status != 200 {
      panic("a key within the limit was refused")
    }
  }

  school.check_next_key_is_refused()
  if school.mark(school.teacher, "absent", none).status != 200 or school.absences() != 1 {
    panic("a register without a key wasn't saved")
  }

  if school.mark(school.teacher, "present", "0").status != 200 or school.absences() != 1 {
    panic("a retry was refused, or saved again")
  }

  school.check_others_carry_on("before the restart")
  stop(server)
  server = start(memory)
  school.check_next_key_is_refused()
  school.check_others_carry_on("after the restart")
  stop(server)
}
