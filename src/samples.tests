// Values that the tests of the pure modules share.
import time { Date, TimeOfDay }
import ./attendance { Day }
import ./calendar { Hours, Term }
import ./facts { Outcome, Status }
import ./history { History }
import ./roster { Enrollment }

// A date without a year, such as "10-05", is in 2026.
pub fn on(date: Str) -> Date {
  Date.parse(if date.size == 5 { "2026-{date}" } else { date })
    else panic("the test's date is valid")
}

pub fn at(clock: Str) -> TimeOfDay {
  TimeOfDay.parse(clock) else panic("the test's time is valid")
}

pub const morning = Hours { starts: at("09:00"), ends: at("12:00") }
pub const afternoon = Hours { starts: at("13:00"), ends: at("15:30") }

pub fn term_of(first: Str, last: Str) -> Term {
  Term { name: "Term", first: on(first), last: on(last), morning, afternoon }
}

pub fn enrollment_in(class: Str, first: Str, last: Str? = none) -> Enrollment {
  Enrollment { class, first: on(first), last: last.map(on) }
}

table halves(letter: u8) -> (Status, Status) {
  '.'  => (:present, :present)
  's'  => (:present, :present)  // but the morning is cut short
  'X'  => (:unexplained, :unexplained)
  'E'  => (:excused, :excused)
  'a'  => (:unexplained, :present)
  'p'  => (:present, :unexplained)
  'A'  => (:unexplained, :unmarked)
  'P'  => (:unmarked, :unexplained)
  '?'  => (:unmarked, :unmarked)
  else => panic("that letter stands for no day")
}

// A child in Oak, with a letter from `halves` for each weekday from Monday 2027-01-04. A dash is a
// day without school, and spaces are skipped.
pub fn history_of(pupil: Str, letters: Str) -> History {
  var days = List<Day>()
  for i, letter in letters.replace(" ", "").bytes {
    if letter == '-' { continue }
    days.push(Day {
      date: weekday_number(i),
      class: "oak",
      morning: Outcome {
        status: halves(letter).0,
        late: false,
        conflict: false,
        is_cut_short: letter == 's',
      },
      afternoon: Outcome { status: halves(letter).1, late: false, conflict: false },
    })
  }

  History { pupil, household: none, days }
}

pub fn weekday_number(i: Int) -> Date {
  on("2027-01-04").plus_days(i / 5 * 7 + i % 5) else panic("the test's date is valid")
}
