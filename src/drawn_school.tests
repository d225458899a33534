// Small schools drawn from a seed. Their children have habits, so that many of them come close to a
// pattern's thresholds. Days are numbered as for `weekday_number`.
import random { Rng }
import time { Date }
import ./attendance { Reports }
import ./calendar { Calendar, Closure, Session }
import ./facts { Marks, Movement, Note, Status }
import ./history { History }
import ./patterns { Findings, Kind }
import ./roster { Enrollment, Pupil }
import ./samples { term_of, weekday_number }

pub table Opening | open_halves: List<Session> {
  full_day        | [:morning, :afternoon]
  morning_only    | [:morning]
  afternoon_only  | [:afternoon]
  holiday         | []
  snow            | []
}

// `class` is none if the child isn't enrolled. `halves` has a status for each session, open or not.
// They come `late` for the first open half that they're present for. In the last one, they're
// signed out for an `errand`, and then go home `early`.
pub data Seat {
  class: Text?,
  halves: [Status; 2],
  late: Duration = 0m,
  errand: Duration = 0m,
  early: Duration = 0m,
}

pub data Child { name: Text, household: Text?, seats: List<Seat> }

// `openings` are the days of the school's only term. `year` is the dates that the report covers.
pub data School { openings: List<Opening>, children: List<Child>, year: List<Date> = [] }

pub fn School.open_days(self) -> List<Int> {
  List.filled_by(@openings.size, day => day).filter(day => @openings[day].open_halves.size > 0)
}

// Those that the report covers.
pub fn School.school_days(self) -> List<Int> {
  @open_days().filter(day => @year.has(weekday_number(day)))
}

// The child's statuses for the halves of this day on which school was open.
pub fn School.halves(self, child: Child, day: Int) -> List<Status> {
  @openings[day].open_halves.map(session => child.seats[day].halves[Int(session)])
}

// Whether the child went home in the morning, and nobody marked them for the afternoon.
pub fn School.is_signed_out_unmarked(self, child: Child, day: Int) -> Bool {
  @halves(child, day) == [:present, :unmarked] and child.seats[day].early > 0m
}

// `i` is a position in `halves`.
pub fn School.is_half_cut_short(self, child: Child, day: Int, i: Int) -> Bool {
  (seat, halves) = (child.seats[day], @halves(child, day))
  (halves.find(:present) == i and seat.late >= 30m)
    or (halves.find_last_where(status => status == :present) == i
      and seat.errand + seat.early >= 30m)
    or (i == 1 and @is_signed_out_unmarked(child, day))
}

pub fn School.was_cut_short(self, child: Child, day: Int) -> Bool {
  [0, 1].any(i => @is_half_cut_short(child, day, i))
}

fn chance(edit rng: Rng, percent: Int) -> Bool { rng.below(100) < percent }

fn draw_opening(edit rng: Rng, yesterday: Opening?) -> Opening {
  if yesterday == :holiday and chance(edit rng, 40) { return :holiday }
  match rng.below(40) {
    0..=2 => :holiday
    3 => :snow
    4 => :morning_only
    5 => :afternoon_only
    else => :full_day
  }
}

// A child who is absent for the day is still present for `present_percent` of its halves.
fn draw_half(
  edit rng: Rng,
  is_absent: Bool,
  unmarked_percent: Int,
  present_percent: Int,
) -> Status {
  if chance(edit rng, unmarked_percent) { return :unmarked }
  if not is_absent or chance(edit rng, present_percent) { return :present }
  if chance(edit rng, 30) { :excused } else { :unexplained }
}

fn draw_time_lost(edit rng: Rng, percent: Int) -> Duration {
  if chance(edit rng, percent) { [29m, 30m, 45m][rng.below(3)] } else { 0m }
}

fn draw_child(edit rng: Rng, name: Str, earlier: School) -> Child {
  size = earlier.openings.size
  household: Text? = if chance(edit rng, 30) { none } else { "home {rng.below(4)}" }
  sibling = earlier.children.first_where(other => other.household == household)
  (weekday, holiday_percent, sibling_percent) = (rng.below(8), 35 * rng.below(3), 40 * rng.below(3))
  (illness_percent, unmarked_percent) = (6 * rng.below(4), 10 * rng.below(3))
  (joins, moves, leaves) =
    (rng.below(2 * size) - 3 * size / 2, rng.below(size), rng.below(8 * size))
  classes = [["oak", "oak", "elm"][rng.below(3)], ["oak", "oak", "elm"][rng.below(3)]]
  time_lost_percent = 10 * rng.below(3)
  stops_coming = if chance(edit rng, 15) { size - rng.below(20) } else { size }

  var seats = List<Seat>(), is_absent = false
  for day in 0..size {
    is_by_holiday = [day - 1, day + 1].any(near => earlier.openings.get(near) == :holiday)
    is_sibling_absent = sibling is some(other) and other.seats[day].halves.has(:unexplained)
    is_absent = chance(edit rng, if is_absent { 30 } else { illness_percent })
      or (day % 5 == weekday and chance(edit rng, 60))
      or (is_by_holiday and chance(edit rng, holiday_percent))
      or (is_sibling_absent and chance(edit rng, sibling_percent))
    present_percent = if day < stops_coming { 20 } else { 3 }
    if day >= stops_coming { is_absent = true }
    seats.push(Seat {
      class: if joins <= day < leaves {
        classes[if day < moves { 0 } else { 1 }]
      } else {
        none
      },
      halves: [
        draw_half(edit rng, is_absent, unmarked_percent, present_percent),
        draw_half(edit rng, is_absent, unmarked_percent, present_percent),
      ],
      late: draw_time_lost(edit rng, time_lost_percent),
      errand: if chance(edit rng, time_lost_percent) { [1m, 29m, 30m][rng.below(3)] } else { 0m },
      early: draw_time_lost(edit rng, time_lost_percent),
    })
  }

  Child { name, household, seats }
}

pub fn draw(seed: Int) -> School {
  var rng = random.new(seed), school = School { openings: [], children: [] }
  for _ in 0..10 + rng.below(80) {
    school.openings.push(draw_opening(edit rng, school.openings.last()))
  }

  for i in 0..2 + rng.below(12) {
    school.children.push(draw_child(edit rng, "child {i}", school))
  }

  // The report may begin and end on any day of the week, in the term or out of it.
  dates = weekday_number(0).through(weekday_number(school.openings.size + 1))
  school.year = copy dates[rng.below(8)..dates.size - rng.below(8)]
  school
}

fn School.calendar(self) -> Calendar {
  var closures = List<Closure>()
  for day, opening in @openings {
    date = weekday_number(day)
    for session in Session.all.filter(half => not opening.open_halves.has(half)) {
      kind: calendar.ClosureKind = if opening is :snow { :unplanned } else { :holiday }
      closures.push(Closure { first: date, last: date, session, kind })
    }
  }

  Calendar { terms: [term_of("2027-01-04", "{weekday_number(@openings.size - 1)}")], closures }
}

fn Child.pupil(self) -> Pupil {
  var enrollments = List<Enrollment>()
  for day, seat in @seats {
    class = seat.class else continue
    date = weekday_number(day)
    if @seats.get(day - 1)?.class != class { enrollments.push(Enrollment { class, first: date }) }
    if @seats.get(day + 1)?.class != class { enrollments[enrollments.size - 1].last = date }
  }

  Pupil { name: @name, household: @household, guardians: [], enrollments }
}

fn Seat.movements(self, opening: Opening) -> List<Movement> {
  bells = opening.open_halves
    .filter(session => @halves[Int(session)] is :present)
    .map(session => if session is :morning { samples.morning } else { samples.afternoon })
  var log = List<Movement>()
  if bells.first() is some(hours) and @late > 0m {
    log.push(Movement { kind: :arrival, time: hours.starts.plus(@late) })
  }

  if bells.last() is some(hours) and @errand > 0m {
    log.push(Movement { kind: :pickup, time: hours.starts.plus(1h) })
    log.push(Movement { kind: :arrival, time: hours.starts.plus(1h + @errand) })
  }

  if bells.last() is some(hours) and @early > 0m {
    log.push(Movement { kind: :pickup, time: hours.ends.plus(-@early) })
  }

  log
}

// There are marks for closed days too, and for those on which the child wasn't enrolled.
fn Child.reports(self, openings: [Opening]) -> Reports {
  var reports = Reports {}
  for day, seat in @seats {
    date = weekday_number(day)
    log = seat.movements(openings[day])
    if not log.is_empty() { reports.movements[date] = log }
    for session in Session.all {
      status = seat.halves[Int(session)]
      if status is :unmarked { continue }
      edit marks = reports.marks.get_or_insert(date, Marks {})
      marks.set(session, if status is :present { :present } else { :absent })
      if status is :excused {
        reports.notes.push(Note { author: "pat", first: date, last: date, session, text: "Flu" })
      }
    }
  }

  reports
}

// What the real code finds, from the school's closures, enrollments, marks, movements and notes.
pub fn School.findings(self) -> Findings {
  schedule = @calendar()
  histories = @children.map(child => {
    record = attendance.record_of(schedule, child.pupil(), child.reports(@openings), @year)
    History { pupil: child.name, household: child.household, days: record.days }
  })

  patterns.find(schedule, @year, histories)
}

// A pattern, with each child's days.
pub data Found { kind: Kind, occasions: Int, days: List<(Text, List<Int>)> }

pub fn School.real_patterns(self) -> List<Found> {
  numbers = Map.of(@school_days(), day => (weekday_number(day), day))
  @findings().patterns.map(pattern => Found {
    kind: pattern.kind,
    occasions: pattern.occasions,
    days: pattern.evidence.map(part => (part.pupil, part.days.map(day => numbers[day.date]))),
  })
}
