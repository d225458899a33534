// README.md's table of patterns, as terms for the claims in patterns.stet. None of this runs. It
// mustn't share a helper or a constant with the search, or one slip would change both.
import time { Date }
import ./attendance { Day, is_absence }
import ./calendar { Holiday }
import ./history { History, missed_together, occasions_in }

pub spec fn missed(days: [Day]) -> [Day] { days.filter(day => day.has_absence()) }

pub spec fn since_first_of(lookback: [Date], days: [Day]) -> [Day] {
  days.filter(day => lookback.size > 0 and lookback[0] <= day.date)
}

// `chances` are some of `days`.
pub spec fn are_missed_twice_as_often(chances: [Day], days: [Day]) -> Bool {
  others = days.size - chances.size
  others_missed = missed(days).size - missed(chances).size
  others > 0 and missed(chances).size * others >= 2 * others_missed * chances.size
}

// Monday is 1.
pub spec fn keeps_missing(days: [Day], weekday: Int) -> Bool {
  chances = days.filter(day => day.date.weekday() == weekday)
  occasions_in(days, missed(chances)) >= 3 and are_missed_twice_as_often(chances, days)
}

// The child was absent for the last half day before a holiday, or the first one after it.
pub spec fn stretches_one_of(holidays: [Holiday], day: Day) -> Bool {
  any holiday in holidays {
    (holiday.day_before == day.date and is_absence(day.afternoon else day.morning))
      or (holiday.day_after == day.date and is_absence(day.morning else day.afternoon))
  }
}

pub spec fn stretching(holidays: [Holiday], days: [Day]) -> [Day] {
  days.filter(day => stretches_one_of(holidays, day))
}

pub spec fn keeps_stretching(days: [Day], holidays: [Holiday]) -> Bool {
  last_three = holidays[max(holidays.size - 3, 0)..]
  chances = days.filter(day => {
    any holiday in holidays {
      holiday.day_before == day.date or holiday.day_after == day.date
    }
  })

  (occasions_in(days, stretching(holidays, days)) >= 3
      or occasions_in(days, stretching(last_three, days)) >= 2)
    and are_missed_twice_as_often(chances, days)
}

pub spec fn keep_missing_together(days: [Day], others: [Day]) -> Bool {
  shared = missed_together(days, others)
  occasions_in(days, shared) >= 3
    and occasions_in(others, shared) >= 3
    and (2 * shared.size >= missed(days).size or 2 * shared.size >= missed(others).size)
}

pub spec fn is_often_out_with_one_of(family: [History], child: History) -> Bool {
  any sibling in family {
    sibling.pupil != child.pupil and keep_missing_together(child.days, sibling.days)
  }
}
