// The days that count for or against a child in a pattern, and the absences among them.
import time { Date }
import ./attendance { Day, is_absence }
import ./calendar { Session }
import ./history { ClassDay, Headcount, History, days_within }

// `days` are those that count, in order of date. A wholly unmarked day isn't among them, and nor
// are `days_set_aside`, which can only end a long absence.
pub data CountedHistory {
  pupil: Text,
  household: Text?,
  days: List<Day>,
  days_set_aside: List<Day>,
}

pub fn CountedHistory.of(whole: History, set_aside: Map<ClassDay, Headcount>) -> CountedHistory {
  History { pupil, household, days: all_days } = whole
  days = all_days.filter(day => day.has_known_half() and not set_aside.has((day.class, day.date)))
  days_set_aside = all_days.filter(day => set_aside.has((day.class, day.date)))
  CountedHistory { pupil, household, days, days_set_aside }
}

// The same history, from the first of `dates` on.
pub fn CountedHistory.within(self, dates: [Date]) -> CountedHistory {
  (days, days_set_aside) = (days_within(@days, dates), days_within(@days_set_aside, dates))
  CountedHistory { pupil: @pupil, household: @household, days, days_set_aside }
}

pub fn CountedHistory.missed_count(self) -> Int { @days.count(day => day.is_missed()) }

// The days missed since the child was last back, which takes a whole half day. That one may be on a
// set-aside day.
pub fn CountedHistory.missed_since_last_back(self) -> List<Day> {
  @days.filter(day => {
    day.is_missed()
      and not is_back_from(day.date, @days)
      and not is_back_from(day.date, @days_set_aside)
  })
}

fn is_back_from(first: Date, days: [Day]) -> Bool {
  // The latest days are the likeliest, so this starts with them.
  days.find_last_where(day => day.has_whole_half() and first <= day.date) is not none
}

spec fn is_same_absence(day: Day, other: Day) -> Bool {
  both_mornings = is_absence(day.morning) and is_absence(other.morning)
  both_afternoons = is_absence(day.afternoon) and is_absence(other.afternoon)
  day.date == other.date and (both_mornings or both_afternoons)
}

pub spec fn missed_together(days: [Day], others: [Day]) -> [Day] {
  days.filter(day => any other in others { is_same_absence(day, other) })
}

// This child's days on which the other was absent for the same half.
pub fn CountedHistory.missed_with(self, other: CountedHistory) -> List<Day> {
  claim result == missed_together(@days, other.days)

  @days.filter(day => {
    Session.all.any(session => day.is_absent(session) and other.was_absent(day.date, session))
  })
}

fn CountedHistory.was_absent(self, date: Date, session: Session) -> Bool {
  @days.any(day => day.date == date and day.is_absent(session))
}

spec fn is_absence_among(day: Day, missed: [Day]) -> Bool {
  day.has_absence() and any other in missed { other.date == day.date }
}

// Whether the child has been absent on one of `missed`, and hasn't been present since.
spec fn is_still_absent(days: [Day], missed: [Day]) -> Bool {
  day = days.last() else return false
  if day.afternoon?.status == :present { return false }
  is_absence_among(day, missed)
    or (day.morning?.status != :present and is_still_absent(days[..days.size - 1], missed))
}

pub spec fn occasions_in(days: [Day], missed: [Day]) -> Int {
  claim result >= 0
  claim if result > 0 {
    any day in days { is_absence_among(day, missed) }
  }

  day = days.last() else return 0
  earlier = days[..days.size - 1]
  is_new = day.morning?.status == :present or not is_still_absent(earlier, missed)
  occasions_in(earlier, missed) + if is_absence_among(day, missed) and is_new { 1 } else { 0 }
}

// How many separate absences `missed` belong to. An absence goes on until the child is next
// present, so that one long illness isn't taken for a habit.
pub fn CountedHistory.occasions(self, missed: [Day]) -> Int {
  claim result == occasions_in(@days, missed)

  dates = Set.of(missed.map(day => day.date))
  var count = 0, is_counted = false
  for done, day in @days {
    invariant count == occasions_in(@days[..done], missed)
    invariant is_counted == is_still_absent(@days[..done], missed)

    for session in Session.all {
      if day.status(session) == :present { is_counted = false }
      if day.is_absent(session) and not is_counted and dates.has(day.date) {
        count += 1
        is_counted = true
      }
    }
  }

  count
}
