// Values that the tests of the pure modules share.
import time { Date, TimeOfDay }
import ./calendar { Hours, Term }
import ./roster { Enrollment }

pub fn on(date: Str) -> Date { Date.parse(date) else panic("the test's date is valid") }

pub fn at(clock: Str) -> TimeOfDay {
  TimeOfDay.parse(clock) else panic("the test's time is valid")
}

pub const morning = Hours { starts: at("09:00"), ends: at("12:00") }
pub const afternoon = Hours { starts: at("13:00"), ends: at("15:30") }

pub fn term_of(first: Str, last: Str) -> Term {
  Term { name: "Term", first: on(first), last: on(last), morning, afternoon }
}

pub fn stay_in(class: Str, first: Str, last: Str? = none) -> Enrollment {
  Enrollment { class, first: on(first), last: last.map(on) }
}
