// README.md's table of patterns, as terms for the claims in patterns.stet. None of this runs. It
// mustn't share a helper or a constant with the search, or one slip would change both.
import time { Date }
import ./attendance { Day, is_absence }
import ./calendar { Calendar, Holiday, Weekday }
import ./counted_history { CountedHistory, missed_together, occasions_in }
import ./facts { Outcome }
import ./history { History, was_much_of_class_out }

pub spec fn missed(days: [Day]) -> [Day] { days.filter(day => day.has_absence()) }

pub spec fn open_days(calendar: Calendar, year: [Date]) -> [Date] {
  year.filter(date => calendar.was_open(date, :morning) or calendar.was_open(date, :afternoon))
}

spec fn is_known(half: Outcome?) -> Bool {
  half?.status is some(:present | :excused | :unexplained)
}

pub spec fn with_counted_days(child: History, school: [History]) -> CountedHistory {
  days = child.days.filter(day => {
    (is_known(day.morning) or is_known(day.afternoon))
      and not was_much_of_class_out(school, (day.class, day.date))
  })

  days_set_aside = child.days.filter(day => was_much_of_class_out(school, (day.class, day.date)))
  CountedHistory { pupil: child.pupil, household: child.household, days, days_set_aside }
}

// The children who were enrolled on the latest school day, with the days that count.
pub spec fn counted(school: [History], school_days: [Date]) -> [CountedHistory] {
  school
    .filter(child => child.days.last()?.date == school_days.last())
    .map(child => with_counted_days(child, school))
}

// Those of `days` that aren't before the last `count` school days.
pub spec fn lately(days: [Day], school_days: [Date], count: Int) -> [Day] {
  days.filter(
    day => school_days.get(max(school_days.size - count, 0)) is some(first) and first <= day.date
  )
}

spec fn is_whole(half: Outcome?) -> Bool {
  half is some(outcome) and outcome.status is :present and not outcome.is_cut_short
}

spec fn was_back_since(days: [Day], date: Date) -> Bool {
  any day in days {
    date <= day.date and (is_whole(day.morning) or is_whole(day.afternoon))
  }
}

// The missed days on and after which the child hasn't been back, even on a set-aside day.
pub spec fn missed_since_back(child: CountedHistory) -> [Day] {
  child.days.filter(day => {
    day.has_absence()
      and not was_back_since(child.days, day.date)
      and not was_back_since(child.days_set_aside, day.date)
  })
}

pub spec fn not_set_aside(child: CountedHistory, school_days: [Date]) -> [Date] {
  school_days.filter(date => every day in child.days_set_aside { day.date != date })
}

pub spec fn has_long_absence(child: CountedHistory, school_days: [Date]) -> Bool {
  lately(missed_since_back(child), not_set_aside(child, school_days), 10).size >= 5
}

pub spec fn is_absent_for_a_fifth(days: [Day]) -> Bool {
  absent = days.count(day => is_absence(day.morning)) + days.count(day => is_absence(day.afternoon))
  known = days.count(day => is_known(day.morning)) + days.count(day => is_known(day.afternoon))
  5 * absent >= known
}

pub spec fn is_often_absent(days: [Day]) -> Bool {
  occasions_in(days, missed(days)) >= 4 and is_absent_for_a_fifth(days)
}

pub spec fn has_many_short_days(days: [Day]) -> Bool {
  days.count(day => day.has_short_half()) >= 6
}

// `chances` are some of `days`.
pub spec fn are_missed_twice_as_often(chances: [Day], days: [Day]) -> Bool {
  others = days.size - chances.size
  others_missed = missed(days).size - missed(chances).size
  others > 0 and missed(chances).size * others >= 2 * others_missed * chances.size
}

pub spec fn keeps_missing(days: [Day], weekday: Weekday) -> Bool {
  chances = days.filter(day => day.date.weekday() == Int(weekday) + 1)  // Monday is 1.
  occasions_in(days, missed(chances)) >= 3 and are_missed_twice_as_often(chances, days)
}

// The child was absent for the last half day before a holiday, or the first one after it.
pub spec fn stretches_one_of(holidays: [Holiday], day: Day) -> Bool {
  any holiday in holidays {
    (holiday.day_before == day.date and is_absence(day.afternoon else day.morning))
      or (holiday.day_after == day.date and is_absence(day.morning else day.afternoon))
  }
}

pub spec fn stretching(holidays: [Holiday], days: [Day]) -> [Day] {
  days.filter(day => stretches_one_of(holidays, day))
}

pub spec fn keeps_stretching(days: [Day], holidays: [Holiday]) -> Bool {
  last_three = holidays[max(holidays.size - 3, 0)..]
  chances = days.filter(day => {
    any holiday in holidays {
      holiday.day_before == day.date or holiday.day_after == day.date
    }
  })

  (occasions_in(days, stretching(holidays, days)) >= 3
      or occasions_in(days, stretching(last_three, days)) >= 2)
    and are_missed_twice_as_often(chances, days)
}

pub spec fn keep_missing_together(days: [Day], others: [Day]) -> Bool {
  shared = missed_together(days, others)
  occasions_in(days, shared) >= 3
    and occasions_in(others, shared) >= 3
    and (2 * shared.size >= missed(days).size or 2 * shared.size >= missed(others).size)
}

pub spec fn is_often_absent_with_one_of(family: [CountedHistory], child: CountedHistory) -> Bool {
  any sibling in family {
    sibling.pupil != child.pupil and keep_missing_together(child.days, sibling.days)
  }
}

pub spec fn is_often_absent_with_a_sibling(
  child: CountedHistory,
  children: [CountedHistory],
  school_days: [Date],
) -> Bool {
  any sibling in children {
    child.household is not none
      and sibling.household == child.household
      and sibling.pupil != child.pupil
      and keep_missing_together(
        lately(child.days, school_days, 60),
        lately(sibling.days, school_days, 60),
      )
  }
}
