// What the claims in patterns.stet say of a list of patterns. None of this runs.
part of patterns

// Each of these days is one of the child's `days`, and they were absent for some of it. For
// `short_days`, it was cut short instead.
spec fn Evidence.comes_from(self, pupil: Text, days: [Day], kind: Kind) -> Bool {
  @pupil == pupil and every day in @days {
    days.has(day) and if kind is :short_days { day.has_short_half() } else { day.has_absence() }
  }
}

spec fn Pattern.is_about(self, child: CountedHistory) -> Bool {
  every part in @evidence { part.comes_from(child.pupil, child.days, @kind) }
}

spec fn Pattern.is_about_some_of(self, children: [CountedHistory]) -> Bool {
  every part in @evidence {
    any child in children { part.comes_from(child.pupil, child.days, @kind) }
  }
}

// The same, of the histories that `find` was given.
spec fn Pattern.rests_on(self, histories: [History]) -> Bool {
  every part in @evidence {
    any child in histories { part.comes_from(child.pupil, child.days, @kind) }
  }
}

spec fn Pattern.names(self, pupil: Text) -> Bool {
  any part in @evidence { part.pupil == pupil }
}

// The pattern is of this kind, and is about this child and nobody else.
spec fn Pattern.is_own(self, child: CountedHistory, kind: Kind) -> Bool {
  @kind == kind and @names(child.pupil) and @is_about(child)
}

spec fn is_reported(patterns: [Pattern], pupil: Text, kind: Kind) -> Bool {
  any pattern in patterns { pattern.kind == kind and pattern.names(pupil) }
}

spec fn has_own_habit(
  child: CountedHistory,
  kind: Kind,
  school_days: [Date],
  holidays: [Holiday],
) -> Bool {
  match kind {
    :long_absence => habits.has_long_absence(child, school_days)
    :frequent_absence => habits.is_often_absent(habits.lately(child.days, school_days, 40))
    :repeated_weekday(weekday) =>
      habits.keeps_missing(habits.lately(child.days, school_days, 40), weekday)
    :short_days => habits.has_many_short_days(habits.lately(child.days, school_days, 40))
    :stretched_holidays => habits.keeps_stretching(child.days, holidays)
    :siblings_together => false
  }
}

spec fn has_habit(
  child: CountedHistory,
  kind: Kind,
  children: [CountedHistory],
  school_days: [Date],
  holidays: [Holiday],
) -> Bool {
  if kind is :siblings_together {
    habits.is_often_absent_with_a_sibling(child, children, school_days)
  } else {
    has_own_habit(child, kind, school_days, holidays)
  }
}

spec fn misses_no_habit(
  patterns: [Pattern],
  children: [CountedHistory],
  school_days: [Date],
  holidays: [Holiday],
) -> Bool {
  every child in children {
    every kind: Kind {
      if has_habit(child, kind, children, school_days, holidays) {
        is_reported(patterns, child.pupil, kind)
      }
    }
  }
}

spec fn Pattern.is_a_habit(
  self,
  children: [CountedHistory],
  school_days: [Date],
  holidays: [Holiday],
) -> Bool {
  every part in @evidence {
    any child in children {
      child.pupil == part.pupil and has_habit(child, @kind, children, school_days, holidays)
    }
  }
}

spec fn Pattern.is_of_siblings(self, children: [CountedHistory], school_days: [Date]) -> Bool {
  @kind is :siblings_together and every part in @evidence {
    any child in children {
      child.pupil == part.pupil
        and habits.is_often_absent_with_a_sibling(child, children, school_days)
    }
  }
}
