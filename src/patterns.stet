// Finds absences that recur. README.md gives these rules in words, so change the two together.
import time { Date }
import ./attendance { Day }
import ./calendar { Calendar, Holiday }
import ./habits
import ./history { ClassDay, Headcount, History, class_wide_days, was_much_of_class_out }

const min_occasions = 3

// How many school days a search looks back over. A whole year would dilute a new habit.
const weekday_lookback = 40
const sibling_lookback = 60

pub type Kind = repeated_weekday(Weekday) | stretched_holidays | siblings_together
pub type Weekday = monday | tuesday | wednesday | thursday | friday

// The missed days that put one child in a pattern.
pub data Evidence { pupil: Text, days: List<Day> }

pub data Pattern { kind: Kind, occasions: Int, evidence: List<Evidence> }

pub fn Pattern.dates(self) -> List<Date> {
  Set.of(@evidence.flat_map(child => child.days.map(day => day.date))).keys().sorted()
}

pub data Findings { patterns: List<Pattern>, set_aside: Map<ClassDay, Headcount> }

// Each of these days is one of the child's own, and they were absent for some of it.
spec fn Evidence.comes_from(self, child: History) -> Bool {
  @pupil == child.pupil and every day in @days { day.has_absence() and child.days.has(day) }
}

spec fn Pattern.is_about(self, child: History) -> Bool {
  every part in @evidence { part.comes_from(child) }
}

spec fn Pattern.rests_on(self, histories: [History]) -> Bool {
  every part in @evidence {
    any child in histories { part.comes_from(child) }
  }
}

// `histories` are every child's, over the consecutive dates in `year`. Patterns with the most
// occasions come first, and then the most recent.
pub fn find(calendar: Calendar, year: [Date], histories: [History]) -> Findings {
  claim every pattern in result.patterns { pattern.rests_on(histories) }

  // A day is set aside just if much of the class was out, and no such day is behind a pattern.
  claim every key: ClassDay {
    result.set_aside.has(key) == was_much_of_class_out(histories, key)
  }

  claim every pattern in result.patterns {
    every part in pattern.evidence {
      every day in part.days { not was_much_of_class_out(histories, (day.class, day.date)) }
    }
  }

  school_days = year.filter(date => calendar.is_school_day(date))
  set_aside = class_wide_days(histories)
  children = histories
    .filter(child => child.days.last()?.date == school_days.last())  // They haven't left.
    .map(child => child.without(set_aside))

  Findings { patterns: search(children, school_days, calendar.holidays(year)), set_aside }
}

fn search(children: [History], school_days: [Date], holidays: [Holiday]) -> List<Pattern> {
  claim every pattern in result { pattern.rests_on(children) }

  var patterns = household_patterns(children, school_days.last_items(sibling_lookback))
  for child in children {
    patterns.append(weekday_patterns(child, school_days.last_items(weekday_lookback)))
    if stretched_holidays(child, holidays) is some(found) { patterns.push(found) }
  }

  patterns.sort_by(rank)
  patterns
}

fn weekday_patterns(child: History, lookback: [Date]) -> List<Pattern> {
  claim every pattern in result { pattern.is_about(child) }

  recent = child.within(lookback)
  Weekday.all.filter_map(weekday => repeated_weekday(recent, weekday))
}

fn household_patterns(children: [History], lookback: [Date]) -> List<Pattern> {
  claim every pattern in result { pattern.rests_on(children) }

  var patterns = List<Pattern>()
  for household in Set.of(children.filter_map(child => child.household)) {
    invariant every pattern in patterns { pattern.rests_on(children) }

    family =
      children.filter(child => child.household == household).map(child => child.within(lookback))
    prove every sibling in family {
      any child in children {
        child.pupil == sibling.pupil and every day in sibling.days { child.days.has(day) }
      }
    }

    if siblings_together(family) is some(found) { patterns.push(found) }
  }

  patterns
}

fn rank(pattern: Pattern) -> (Int, Int) {
  latest = pattern.dates().last() else panic("a pattern has dates")
  (-pattern.occasions, -latest.day_number())
}

fn repeated_weekday(child: History, weekday: Weekday) -> Pattern? {
  claim (result is not none) == habits.keeps_missing(child.days, Int(weekday) + 1)
  claim if result is some(pattern) { pattern.is_about(child) }

  chances = child.days.filter(day => day.date.weekday() == Int(weekday) + 1)
  missed = chances.filter(day => day.is_missed())
  occasions = child.occasions(missed)
  if occasions < min_occasions or not stands_out(child, chances) { return none }
  Pattern {
    kind: :repeated_weekday(weekday),
    occasions,
    evidence: [Evidence { pupil: child.pupil, days: missed }],
  }
}

fn stretched_holidays(child: History, holidays: [Holiday]) -> Pattern? {
  claim (result is not none) == habits.keeps_stretching(child.days, holidays)
  claim if result is some(pattern) { pattern.is_about(child) }

  missed = stretched_days(child, holidays)
  occasions = child.occasions(missed)

  // Holidays are weeks apart, so waiting for a third would take most of a year.
  is_new_habit = child.occasions(stretched_days(child, holidays.last_items(3))) >= 2
  if occasions < min_occasions and not is_new_habit { return none }

  chances = child.days.filter(day => {
    holidays.any(holiday => holiday.day_before == day.date or holiday.day_after == day.date)
  })

  if not stands_out(child, chances) { return none }
  Pattern {
    kind: :stretched_holidays,
    occasions,
    evidence: [Evidence { pupil: child.pupil, days: missed }],
  }
}

// The missed days that made one of these holidays longer.
fn stretched_days(child: History, holidays: [Holiday]) -> List<Day> {
  claim result == habits.stretching(holidays, child.days)

  child.days.filter(day => holidays.any(holiday => runs_into(day, holiday)))
}

// The child has to be absent for the half day that touches the holiday. If that one is unmarked,
// they may well have been in school for it.
fn runs_into(day: Day, holiday: Holiday) -> Bool {
  (holiday.day_before == day.date and day.is_absent(day.last_session()))
    or (holiday.day_after == day.date and day.is_absent(day.first_session()))
}

spec fn Pattern.names(self, pupil: Text) -> Bool {
  any part in @evidence { part.pupil == pupil }
}

// A household gets one pattern, however many of its pairs of children are often out together.
fn siblings_together(family: [History]) -> Pattern? {
  claim every child in family {
    if habits.is_often_out_with_one_of(family, child) {
      result is some(pattern) and pattern.names(child.pupil)
    }
  }

  claim if result is some(pattern) {
    pattern.kind is :siblings_together and every part in pattern.evidence {
      any child in family {
        child.pupil == part.pupil and habits.is_often_out_with_one_of(family, child)
      }
    }
  }

  claim if result is some(pattern) { pattern.rests_on(family) }

  var evidence = List<Evidence>(), occasions = 0
  for done, child in family {
    invariant every earlier in family[..done] {
      if habits.is_often_out_with_one_of(family, earlier) {
        any part in evidence { part.pupil == earlier.pupil }
      }
    }

    invariant every part in evidence {
      any named in family {
        named.pupil == part.pupil and habits.is_often_out_with_one_of(family, named)
      }
    }

    var dates = Set<Date>()
    for at, sibling in family {
      invariant dates.is_empty() or habits.is_often_out_with_one_of(family, child)
      invariant if habits.is_often_out_with_one_of(family[..at], child) {
        any day in child.days { day.has_absence() and dates.has(day.date) }
      }

      if sibling.pupil == child.pupil { continue }
      shared = child.missed_with(sibling)

      // A child who is out for a month is out with their siblings on just one occasion.
      times = min(child.occasions(shared), sibling.occasions(shared))
      is_usual = 2 * shared.size >= min(child.missed_count(), sibling.missed_count())
      prove (times >= min_occasions and is_usual)
        == habits.keep_missing_together(child.days, sibling.days)
      if times < min_occasions or not is_usual { continue }
      prove shared.size > 0
      prove shared[0].has_absence() and child.days.has(shared[0])
      dates.extend(shared.map(day => day.date))
      prove dates.has(shared[0].date)
      occasions = max(occasions, times)
    }

    days = child.days.filter(day => day.is_missed() and dates.has(day.date))
    if not days.is_empty() { evidence.push(Evidence { pupil: child.pupil, days }) }
  }

  if evidence.is_empty() { return none }
  Pattern { kind: :siblings_together, occasions, evidence }
}

// Whether the child misses these of their days at least twice as often as they miss the others.
fn stands_out(child: History, days: [Day]) -> Bool {
  claim result == habits.are_missed_twice_as_often(days, child.days)

  missed = days.count(day => day.is_missed())
  others = child.days.size - days.size
  others_missed = child.missed_count() - missed
  others > 0 and missed * others >= 2 * others_missed * days.size
}
