// One child's settled attendance over a run of dates. It's never stored, so a late note or a
// correction to the calendar shows in the next read.
import json { Json }
import time { Date }
import ./calendar { Calendar, Session }
import ./facts { Mark, Marks, Movement, Note, Outcome, Status, settle }
import ./roster { Pupil }

// All that's been reported about one child.
pub data Reports {
  marks: Map<Date, Marks> = Map(),
  movements: Map<Date, List<Movement>> = Map(),
  notes: List<Note> = [],
}

spec fn Reports.mark_for(self, date: Date, session: Session) -> Mark? {
  marks = try @marks.get(date)
  if session is :morning { marks.morning } else { marks.afternoon }
}

spec fn Reports.has_note_for(self, date: Date, session: Session) -> Bool {
  any note in @notes {
    note.first <= date <= note.last and (note.session is none or note.session == session)
  }
}

// Returns none if school was closed.
pub fn Reports.outcome(self, calendar: Calendar, date: Date, session: Session) -> Outcome? {
  claim (result is not none) == calendar.was_open(date, session)
  claim if result?.status is some(:excused | :unexplained) {
    @mark_for(date, session) is not none
      and (result?.status is some(:excused)) == @has_note_for(date, session)
  }

  // On a day with nothing from the office, the register decides.
  claim if result is some(settled) and not @movements.has(date) {
    match @mark_for(date, session) {
      none => settled.status is :unmarked
      some(:present) => settled.status is :present
      some(:absent) => settled.status is :excused | :unexplained
    }
  }

  // Nor is any of that day cut short.
  claim if result is some(settled) and not @movements.has(date) { not settled.is_cut_short }

  // A child whom the office saw during the half day, or whose stay covers it, is present.
  claim if calendar.hours(date, session) is some(bells) and @movements.get(date) is some(log) {
    if facts.has_stay_over(bells, log)
        or any seen in log { bells.starts < seen.time < bells.ends } {
      result?.status is some(:present)
    }
  }

  hours = try calendar.hours(date, session)
  mark = @marks.get(date)?.get(session)
  has_note = @notes.any(note => note.covers(date, session))
  settle(hours, mark, @movements.get(date) else [], has_note)
}

// A day on which the child was enrolled in `class`. A half is none if school was closed for it.
pub data Day is Json { date: Date, class: Text, morning: Outcome?, afternoon: Outcome? }

// The claims' own words for an absence, so that they don't share a slip with `is_missed`.
pub spec fn is_absence(half: Outcome?) -> Bool { half?.status is some(:excused | :unexplained) }

pub spec fn Day.has_absence(self) -> Bool { is_absence(@morning) or is_absence(@afternoon) }

pub spec fn Day.has_short_half(self) -> Bool {
  (@morning is some(half) and half.is_cut_short)
    or (@afternoon is some(other) and other.is_cut_short)
}

pub fn Day.status(self, session: Session) -> Status? {
  match session {
    :morning => @morning?.status
    :afternoon => @afternoon?.status
  }
}

pub fn Day.is_absent(self, session: Session) -> Bool {
  @status(session) is some(status) and status.is_absent()
}

// Whether the child was absent for either half.
pub fn Day.is_missed(self) -> Bool { @is_absent(:morning) or @is_absent(:afternoon) }

pub fn Day.is_cut_short(self) -> Bool {
  @morning?.is_cut_short == true or @afternoon?.is_cut_short == true
}

// Whether the child missed the day, or had it cut short.
pub fn Day.was_out(self) -> Bool { @is_missed() or @is_cut_short() }

// Whether the child was present for a half that wasn't cut short.
pub fn Day.has_whole_half(self) -> Bool { is_whole(@morning) or is_whole(@afternoon) }

fn is_whole(half: Outcome?) -> Bool { half?.status == :present and half?.is_cut_short == false }

// The first and last halves for which school was open.
pub fn Day.first_session(self) -> Session {
  if @morning is none { :afternoon } else { :morning }
}

pub fn Day.last_session(self) -> Session {
  if @afternoon is none { :morning } else { :afternoon }
}

pub fn Day.is_known(self, session: Session) -> Bool {
  @status(session) is some(status) and status is not :unmarked
}

// Whether either half has a status other than unmarked. The office's records can give it one, with
// no mark.
pub fn Day.has_known_half(self) -> Bool { Session.all.any(session => @is_known(session)) }

pub data Totals { present: Int = 0, excused: Int = 0, unexplained: Int = 0, unmarked: Int = 0 }
pub Totals is Json

spec fn Totals.sum(self) -> Int { @present + @excused + @unexplained + @unmarked }

fn Totals.add(edit self, outcome: Outcome?) {
  match outcome?.status {
    some(:present) => @present += 1
    some(:excused) => @excused += 1
    some(:unexplained) => @unexplained += 1
    some(:unmarked) => @unmarked += 1
    none => {}
  }
}

pub data Record { totals: Totals, days: List<Day> }

spec fn half_days_due(calendar: Calendar, pupil: Pupil, date: Date) -> Int {
  if not pupil.was_enrolled(date) { return 0 }
  (if calendar.was_open(date, :morning) { 1 } else { 0 })
    + (if calendar.was_open(date, :afternoon) { 1 } else { 0 })
}

spec fn Day.halves_with(self, status: Status) -> Int {
  (if @morning?.status == status { 1 } else { 0 })
    + (if @afternoon?.status == status { 1 } else { 0 })
}

spec fn Totals.agree_with(self, days: [Day]) -> Bool {
  @present == days.sum(day => day.halves_with(:present))
    and @excused == days.sum(day => day.halves_with(:excused))
    and @unexplained == days.sum(day => day.halves_with(:unexplained))
    and @unmarked == days.sum(day => day.halves_with(:unmarked))
}

pub fn record_of(calendar: Calendar, pupil: Pupil, reports: Reports, dates: [Date]) -> Record {
  // The four totals add up to the half days for which the child was enrolled and school was open.
  claim result.totals.sum() == dates.sum(date => half_days_due(calendar, pupil, date))

  // Each total counts the half days that are listed with its own status.
  claim result.totals.agree_with(result.days)

  // The days that are listed are just those that were due, each settled from its own reports.
  claim result.days.map(day => day.date)
    == dates.filter(date => half_days_due(calendar, pupil, date) > 0)
  claim every day in result.days {
    pupil.class_on(day.date) == day.class
      and day.morning == reports.outcome(calendar, day.date, :morning)
      and day.afternoon == reports.outcome(calendar, day.date, :afternoon)
  }

  // With no register marked, nothing that the office or a parent reports makes an absence.
  claim if reports.marks.is_empty() {
    result.totals.excused == 0 and result.totals.unexplained == 0
  }

  var totals = Totals {}, days = List<Day>()
  for done, date in dates {
    invariant totals.sum() == dates[..done].sum(past => half_days_due(calendar, pupil, past))
    invariant totals.agree_with(days)
    invariant days.map(day => day.date)
      == dates[..done].filter(past => half_days_due(calendar, pupil, past) > 0)

    class = pupil.class_on(date) else continue
    morning = reports.outcome(calendar, date, :morning)
    afternoon = reports.outcome(calendar, date, :afternoon)
    if morning is none and afternoon is none { continue }
    totals.add(morning)
    totals.add(afternoon)
    days.push(Day { date, class, morning, afternoon })
  }

  Record { totals, days }
}
