// What the scripts in this folder share: running the built server, and the bodies that they send.
import exec
import json { Json }
import settings
import time { Date }
import web

pub data Created is Json { id: Text }
pub data Line is Json { pupil: Text, mark: Text }
data Session is Json { token: Text }
data Enrollment { class: Text, first: Date }

data PupilForm is Json {
  name: Text,
  household: Text?,
  guardians: List<Text>,
  enrollments: List<Enrollment>,
}

pub fn day_of(year: Int, month: Int, day: Int) -> Date {
  Date.of(year, month, day) else panic("that's a date")
}

// `memory` is the server's limit, such as "80M".
pub fn start(memory: Setting? = none) -> exec.Child {
  program = settings.program("PROGRAM") else panic("PROGRAM isn't set")
  var options = exec.Start {
    output: :pipe,
    overrides: exec.any_environment(),
    error: :inherit,
    settings: [
      exec.EnvVar { name: "PRINCIPAL_NAME", value: "head" },
      exec.EnvVar { name: "PRINCIPAL_PASSWORD", value: "head password" },
    ],
  }

  if memory is some(value) {
    options.settings.push(exec.EnvVar { name: "STET_MEMORY", value })
  }

  :started(server) = exec.start(program, options) else panic("the server didn't start")
  if Exec.stream(server, :output)?.next() is none { panic("the server didn't start") }
  server
}

pub fn stop(take server: exec.Child) {
  if exec.stop(server, :term, 30s) is not :exited(0) { panic("the server didn't stop cleanly") }
}

fn server_url() -> Url { settings.url("URL") else panic("URL isn't set") }

pub fn anonymous() -> web.Client { web.Client { site: web.site(server_url()) } }

pub fn log_in(name: Str) -> web.Client {
  form = json.object().put("name", name).put("password", "{name} password")
  token = anonymous().post_json<Session>("/login", form.finish()).token
  web.Client { ..anonymous(), auth: web.bearer_from_secret(copy token, server_url()) }
}

pub fn term_form(first: Date, last: Date) -> Text {
  json.object()
    .put("name", "Term")
    .put("first", first)
    .put("last", last)
    .object("morning", json.object().put("starts", "09:00").put("ends", "12:00"))
    .object("afternoon", json.object().put("starts", "13:00").put("ends", "15:30"))
    .finish()
}

// The child is in `class` from `first` on.
pub fn pupil_form(
  name: Str,
  class: Str,
  first: Date,
  household: Text? = none,
  guardians: List<Text> = [],
) -> Text {
  json.encode(PupilForm { name, household, guardians, enrollments: [Enrollment { class, first }] })
}
