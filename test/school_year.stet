// Runs a large primary school's year through the built server, with one planted pattern of each
// kind, and reads it back after a kill. Set YEARS to give the school a longer past.
import exec
import json { Json }
import random
import settings
import tasks
import time { Date }
import web
import ./built_server { Created, Line, day_of, log_in, pupil_form, start, stop, term_form }

const class_count = 21
const class_size = 30

data Child { name: Text }
data Pattern { kind: Text, dates: List<Date>, pupils: List<Child> }
data NoteCopy { pupil: Text }
data CopiedNote is Json { copies: List<NoteCopy> }
data SetAside { date: Date }
data Gaps { unmarked: Int, half_days: Int }

data Report is Json {
  found: Int,
  followed_up: Int,
  patterns: List<Pattern>,
  set_aside: List<SetAside>,
  unmarked: List<Gaps>,
}

data Totals { present: Int, excused: Int, unexplained: Int, unmarked: Int }
data Record is Json { totals: Totals }

const last_day = day_of(2026, 7, 17)
const flu_day = day_of(2026, 6, 22)
const stretched_days = [day_of(2025, 12, 19), day_of(2026, 4, 13)]
const sibling_days = [day_of(2026, 5, 12), day_of(2026, 6, 3), day_of(2026, 7, 2)]

const short_days =
  day_of(2026, 7, 6).through(day_of(2026, 7, 13)).filter(date => date.weekday() <= 5)

// The terms of the school year that ends in `year`.
fn terms_of(year: Int) -> List<(Date, Date)> {
  [
    (day_of(year - 1, 9, 3), day_of(year - 1, 12, 19)),
    (day_of(year, 1, 6), day_of(year, 3, 27)),
    (day_of(year, 4, 13), day_of(year, 7, 17)),
  ]
}

fn is_planted_absence(class: Int, seat: Int, date: Date) -> Bool {
  match (class, seat) {
    (0, 0) => date.weekday() == 1 and date > day_of(2026, 6, 1)
    (0, 1..=14) => date == flu_day
    (1, 0) => stretched_days.has(date)
    (2 | 3, 0) => sibling_days.has(date)
    (4, 0) => true
    (6, 0) => date.month == 6 and date.day is 1 | 2 | 10 | 11 | 18 | 19 | 29 | 30
    else => false
  }
}

// Returns the term's school days.
fn add_term(api: web.Client, first: Date, last: Date) -> List<Date> {
  _ = api.post_json<Created>("/terms", term_form(first, last))
  first.through(last).filter(date => date.weekday() <= 5)
}

// Adds a class and all of its registers, and returns the id of the child in its first seat. The
// others are also absent at random.
fn add_class(api: web.Client, number: Int, school_days: [Date]) -> Text {
  class = api.post_json<Created>("/classes", `{"name":"Class","teachers":[]}`).id
  pupils = List.filled_by(class_size, seat => {
    form = pupil_form("{number}/{seat}", class, school_days[0], household: "{number / 2}/{seat}")
    api.post_json<Created>("/pupils", form).id
  })

  var rng = random.new(number)
  for date in school_days {
    marks = List.filled_by(class_size, seat => {
      is_absent = is_planted_absence(number, seat, date) or (seat > 0 and rng.below(25) == 0)
      Line { pupil: pupils[seat], mark: if is_absent { "absent" } else { "present" } }
    })

    for session in ["morning", "afternoon"] {
      form = json.object().put("marks", marks).finish()
      _ = api.post_json<json.RawJson>("/classes/{class}/registers/{date}/{session}", form)
    }
  }

  pupils[0]
}

// The child gets as many movements as a day may have, which sign them out for 2 minutes at a time.
fn add_errands(api: web.Client, pupil: Str, dates: [Date]) {
  _ = tasks.map_index(dates.size, max_tasks: 20, day => {
    for i in 0..50 {
      form = json.object()
        .put("date", dates[day])
        .put("kind", if i % 2 == 0 { "pickup" } else { "arrival" })
        .put("time", "{10 + i / 30}:{(2 * i % 60).zero_pad(2)}")
      _ = api.post_json<Created>("/pupils/{pupil}/movements", form.finish())
    }
  })
}

fn check_report(api: web.Client) {
  began = Clock.monotonic()
  report = api.get_json<Report>("/patterns?as_of={last_day}&limit=1000")
  Log.line("found {report.found} patterns in {Clock.monotonic() - began}")

  planted = report.patterns
    .filter(pattern => pattern.pupils[0].name.ends_with("/0"))
    .map(pattern => {
      names = pattern.pupils.map(child => child.name).sorted().join(" ")
      "{names} {pattern.kind} {pattern.dates.size}"
    })

  if planted != [
    "4/0 long_absence 207",
    "6/0 frequent_absence 8",
    "10/0 short_days 40",
    "8/0 short_days 6",
    "0/0 repeated_weekday 5",
    "2/0 3/0 siblings_together 3",
    "1/0 stretched_holidays 2",
  ] {
    panic("the planted patterns weren't found")
  }

  if report.set_aside != [SetAside { date: flu_day }] { panic("the flu wasn't set aside") }
  if not report.unmarked.is_empty() { panic("a fully marked class was listed as unmarked") }
}

// The child with the missed Mondays gets as many of the longest notes as one author may write.
fn check_longest_record(api: web.Client, pupil: Str, school_days: [Date]) {
  _ = tasks.map_index(1_000, max_tasks: 20, _ => {
    note = json.object().put("first", flu_day).put("text", "a".repeat(4_000))
    api.post_json<Created>("/pupils/{pupil}/notes", note.finish())
  })

  if api.get("/pupils/{pupil}/notes").body.size < 4_000_000 { panic("some notes are missing") }
  earliest = last_day.plus_days(-3_999) else panic("that's a date")
  record = api.get_json<Record>("/pupils/{pupil}/attendance?from={earliest}&to={last_day}")
  if record.totals
      != Totals { present: 2 * school_days.size - 12, excused: 2, unexplained: 10, unmarked: 0 } {
    panic("the totals are wrong")
  }
}

// The child who never came gets 1,000 of the largest follow-ups, which name their latest days.
fn check_follow_ups(api: web.Client, pupil: Str, school_days: [Date]) {
  latest = school_days.last_items(366)
  dates = List.filled_by(366, i => latest[i % latest.size])
  form = json.object().put("dates", dates).put("text", "a".repeat(4_000)).finish()
  _ = tasks.map_index(
    1_000,
    max_tasks: 20,
    _ => api.post_json<Created>("/pupils/{pupil}/follow-ups", form),
  )
  if api.get("/pupils/{pupil}/follow-ups").body.size < 6_000_000 {
    panic("some follow-ups are missing")
  }

  began = Clock.monotonic()
  report = api.get_json<Report>("/patterns?as_of={last_day}")
  Log.line("left out {report.followed_up} in {Clock.monotonic() - began}")
  if report.followed_up != 1 or report.patterns.any(pattern => pattern.pupils[0].name == "4/0") {
    panic("the long absence wasn't followed up")
  }
}

// A household has no limit, so this one is as large as the school, and has the longest names.
fn check_copies(api: web.Client) {
  class = api.post_json<Created>("/classes", `{"name":"Class","teachers":[]}`).id
  form = pupil_form("a".repeat(200), class, last_day, household: "everyone")
  pupils = List.filled_by(class_count * class_size, _ => api.post_json<Created>("/pupils", form).id)
  note = json.object()
    .put("first", "0001-01-01")
    .put("last", "9999-12-31")
    .put("text", "a".repeat(4_000))
    .put("siblings", true)

  began = Clock.monotonic()
  copies = api.post_json<CopiedNote>("/pupils/{pupils[0]}/notes", note.finish()).copies
  Log.line("made {copies.size} copies in {Clock.monotonic() - began}")
  if copies.map(made => made.pupil) != pupils[1..].sorted() { panic("the copies are wrong") }
}

fn main() {
  years = settings.int("YEARS", 1, 10) else 1
  var server = start()
  api = log_in("head")

  var school_days = List<Date>()
  for year in 2027 - years..2027 {
    for (first, last) in terms_of(year) { school_days.append(add_term(api, first, last)) }
  }

  first_seats = tasks.map_index(class_count, number => add_class(api, number, school_days))
  for date in short_days {
    arrival = json.object().put("date", date).put("kind", "arrival").put("time", "10:45")
    _ = api.post_json<Created>("/pupils/{first_seats[8]}/movements", arrival.finish())
  }

  add_errands(api, first_seats[10], school_days.filter(date => date >= terms_of(2026)[0].0))
  _ = exec.stop(server, :kill, 0s)
  server = start()
  check_longest_record(api, first_seats[0], school_days)
  check_report(api)
  check_follow_ups(api, first_seats[4], school_days)
  check_copies(api)
  stop(server)
}
