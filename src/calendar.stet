// When the school is open.
import json { Json }
import time { Date, TimeOfDay }
import ./roster { Name }

pub type Session = morning | afternoon
pub Session is Json

// `number` is as `Date.weekday` gives it.
pub table Weekday | number: Int {
  monday          | 1
  tuesday         | 2
  wednesday       | 3
  thursday        | 4
  friday          | 5
}

pub data Hours { starts: TimeOfDay, ends: TimeOfDay }
  where starts < ends, "must start before it ends"

// Each term has its own hours, so that a new timetable doesn't change how past days are settled.
pub data Term is Json { name: Name, first: Date, last: Date, morning: Hours, afternoon: Hours }
  where first <= last and morning.ends <= afternoon.starts, "must have its dates and hours in order"

pub fn Term.includes(self, date: Date) -> Bool { @first <= date <= @last }

pub fn Term.overlaps(self, other: Term) -> Bool { @first <= other.last and other.first <= @last }

// Families can plan around a holiday or a training day, but not around snow.
pub type ClosureKind = holiday | unplanned

// With a `session`, only that half of each day is closed.
pub data Closure is Json { first: Date, last: Date, session: Session? = none, kind: ClosureKind }
  where first <= last, "can't end before it starts"

fn Closure.covers(self, date: Date, session: Session) -> Bool {
  @first <= date <= @last and (@session else session) == session
}

pub data Calendar { terms: List<Term>, closures: List<Closure> }

// School is open on a term's weekdays, apart from its closures.
pub spec fn Calendar.was_open(self, date: Date, session: Session) -> Bool {
  date.weekday() is 1..=5
    and (any term in @terms { term.first <= date <= term.last })
    and every closure in @closures {
      date < closure.first
        or closure.last < date
        or (closure.session is some(half) and half != session)
    }
}

// Returns none if school is closed for this half day.
pub fn Calendar.hours(self, date: Date, session: Session) -> Hours? {
  claim (result is not none) == @was_open(date, session)
  claim if result is some(bells) {
    any term in @terms {
      term.first <= date <= term.last
        and bells == if session is :morning { term.morning } else { term.afternoon }
    }
  }

  if is_weekend(date) or @closures.any(closure => closure.covers(date, session)) { return none }
  term = try @terms.first_where(each_term => each_term.includes(date))
  match session {
    :morning => term.morning
    :afternoon => term.afternoon
  }
}

// Whether school is open for at least half of the day.
pub fn Calendar.is_school_day(self, date: Date) -> Bool {
  Session.all.any(session => @hours(date, session) is not none)
}

const max_time_before_school = 3h

// Whether this is so long before the term's morning that it's likelier to be a slip, such as 03:15
// for 15:15. Closures make no difference.
pub fn Calendar.is_too_early(self, date: Date, time: TimeOfDay) -> Bool {
  // The route and its stored rule both rely on this, so the rule's proof alone wouldn't see a slip.
  claim result == any term in @terms {
    term.first <= date <= term.last
      and time.ms_since_midnight() + 3 * 3_600_000 < term.morning.starts.ms_since_midnight()
  }

  @terms.any(term => {
    term.includes(date) and time_between(time, term.morning.starts) > max_time_before_school
  })
}

pub fn time_between(earlier: TimeOfDay, later: TimeOfDay) -> Duration {
  Duration.from_ms(later.ms_since_midnight() - earlier.ms_since_midnight())
}

fn is_weekend(date: Date) -> Bool { date.weekday() > 5 }

// The school days on each side of a holiday. A side is none if it's outside the dates searched.
pub data Holiday { day_before: Date?, day_after: Date? }

// The holidays among or right beside these consecutive dates, in order. A holiday is a run of days
// without school that includes a planned weekday off, which may be outside the dates.
pub fn Calendar.holidays(self, dates: [Date]) -> List<Holiday> {
  if dates.is_empty() { return [] }
  var found = List<Holiday>(), day_before: Date? = none
  var is_on_holiday = @reaches_planned_day_off(dates[0], step: -1)
  for date in dates {
    if @is_school_day(date) {
      if is_on_holiday { found.push(Holiday { day_before, day_after: date }) }
      day_before = date
      is_on_holiday = false
    } else if @is_planned_weekday_off(date) {
      is_on_holiday = true
    }
  }

  if is_on_holiday or @reaches_planned_day_off(dates[dates.size - 1], step: 1) {
    found.push(Holiday { day_before, day_after: none })
  }

  found
}

// Whether the first planned weekday off in this direction from `start` comes before any school day.
fn Calendar.reaches_planned_day_off(self, start: Date, step: Int) -> Bool {
  require step == 1 or step == -1

  var date = start
  loop {
    decreases 3_000_000 - step * date.day_number()  // No Date is that many days from 1970.

    date = date.plus_days(step) else return false
    if @is_school_day(date) { return false }
    if @is_planned_weekday_off(date) { return true }
  }
}

fn Calendar.is_planned_weekday_off(self, date: Date) -> Bool {
  if is_weekend(date) { return false }
  if not @terms.any(term => term.includes(date)) { return true }
  Session.all.all(session => {
    @closures.any(closure => closure.kind is :holiday and closure.covers(date, session))
  })
}
