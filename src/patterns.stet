// Finds absences that last or recur. README.md gives these rules in words, so change the two
// together.
part pattern_terms

import time { Date }
import ./attendance { Day }
import ./calendar { Calendar, Holiday, Weekday }
import ./counted_history { CountedHistory }
import ./habits
import ./history { ClassDay, Headcount, History, class_wide_days, was_much_of_class_out }
import ./unmarked { ClassGaps }

const min_occasions = 3
const min_long_absence_days = 5
const min_frequent_occasions = 4
const min_short_days = 6

// How many school days a search looks back over. A whole year would dilute a new habit.
const long_absence_lookback = 10
const frequent_lookback = 40
const short_days_lookback = 40
const weekday_lookback = 40
const sibling_lookback = 60

pub type Kind =
  | long_absence
  | frequent_absence
  | short_days
  | repeated_weekday(Weekday)
  | stretched_holidays
  | siblings_together

// The days that put one child in a pattern. They were missed or, for `short_days`, cut short.
pub data Evidence { pupil: Text, days: List<Day> }

pub data Pattern { kind: Kind, occasions: Int, evidence: List<Evidence> }

fn one_child_pattern(
  child: CountedHistory,
  kind: Kind,
  occasions: Int,
  take days: List<Day>,
) -> Pattern {
  Pattern { kind, occasions, evidence: [Evidence { pupil: child.pupil, days }] }
}

pub fn Pattern.dates(self) -> List<Date> {
  Set.of(@evidence.flat_map(child => child.days.map(day => day.date))).keys().sorted()
}

pub data Findings {
  patterns: List<Pattern>,
  set_aside: Map<ClassDay, Headcount>,
  unmarked: List<ClassGaps>,
}

// `histories` are every child's, over the consecutive dates in `year`. Patterns are in order of
// `rank`.
pub fn find(calendar: Calendar, year: [Date], histories: [History]) -> Findings {
  claim every pattern in result.patterns { pattern.rests_on(histories) }

  // A day is set aside just if much of the class was out, and no such day is behind a pattern.
  claim every key: ClassDay {
    result.set_aside.has(key) == was_much_of_class_out(histories, key)
  }

  claim every pattern in result.patterns {
    every part in pattern.evidence {
      every day in part.days { not was_much_of_class_out(histories, (day.class, day.date)) }
    }
  }

  // A child is in a pattern just if they meet its rule.
  spec open_days = habits.open_days(calendar, year)
  spec counted = habits.counted(histories, open_days)
  claim misses_no_habit(result.patterns, counted, open_days, calendar.holidays(year))
  claim every pattern in result.patterns {
    pattern.is_a_habit(counted, open_days, calendar.holidays(year))
  }

  school_days = year.filter(date => calendar.is_school_day(date))
  prove school_days == open_days
  set_aside = class_wide_days(histories)
  children = current_children(histories, school_days, set_aside)
  Findings {
    patterns: search(children, school_days, calendar.holidays(year)),
    set_aside,
    unmarked: unmarked.classes(histories, school_days.last_items(weekday_lookback)),
  }
}

// Leaves out the children who have left, and the days that don't count.
fn current_children(
  histories: [History],
  school_days: [Date],
  set_aside: Map<ClassDay, Headcount>,
) -> List<CountedHistory> {
  proved require every key: ClassDay { set_aside.has(key) == was_much_of_class_out(histories, key) }
  claim identical(result, habits.counted(histories, school_days))
  claim every child in result {
    any whole in histories {
      whole.pupil == child.pupil and every day in child.days { whole.days.has(day) }
    }
  }

  claim every child in result {
    every day in child.days { not set_aside.has((day.class, day.date)) }
  }

  current = histories.filter(child => child.days.last()?.date == school_days.last())
  children = current.map(child => CountedHistory.of(child, set_aside))
  prove every i in 0..current.size {
    identical(children[i], habits.with_counted_days(current[i], histories))
  } by {
    prove identical(children[i].days, habits.with_counted_days(current[i], histories).days)
  }

  children
}

fn search(children: [CountedHistory], school_days: [Date], holidays: [Holiday]) -> List<Pattern> {
  claim every pattern in result { pattern.is_about_some_of(children) }
  claim misses_no_habit(result, children, school_days, holidays)
  claim every pattern in result { pattern.is_a_habit(children, school_days, holidays) }

  var patterns = household_patterns(children, school_days)
  for done, child in children {
    invariant every other in children[..done] {
      every kind: Kind {
        if has_habit(other, kind, children, school_days, holidays) {
          is_reported(patterns, other.pupil, kind)
        }
      }
    }

    patterns.append(own_patterns(child, school_days, holidays))
  }

  patterns.sort_by(rank)
  patterns
}

// The patterns that are about this child alone.
fn own_patterns(child: CountedHistory, school_days: [Date], holidays: [Holiday]) -> List<Pattern> {
  claim every pattern in result {
    pattern.is_about(child) and has_own_habit(child, pattern.kind, school_days, holidays)
  }

  claim every kind: Kind {
    if has_own_habit(child, kind, school_days, holidays) { is_reported(result, child.pupil, kind) }
  }

  var patterns = weekday_patterns(child, school_days)
  if stretched_holidays(child, holidays) is some(found) { patterns.push(found) }
  if long_absence(child, school_days) is some(found) { patterns.push(found) }
  if frequent_absence(child, school_days) is some(found) { patterns.push(found) }
  if short_days(child, school_days) is some(found) { patterns.push(found) }
  patterns
}

fn weekday_patterns(child: CountedHistory, school_days: [Date]) -> List<Pattern> {
  claim every pattern in result { pattern.is_about(child) }
  spec days = habits.lately(child.days, school_days, 40)
  claim every weekday: Weekday {
    if habits.keeps_missing(days, weekday) {
      is_reported(result, child.pupil, :repeated_weekday(weekday))
    }
  }

  claim every pattern in result {
    pattern.kind is :repeated_weekday(weekday) and habits.keeps_missing(days, weekday)
  }

  recent = child.within(school_days.last_items(weekday_lookback))
  prove recent.days == days
  Weekday.all.filter_map(weekday => repeated_weekday(recent, weekday))
}

fn household_patterns(children: [CountedHistory], school_days: [Date]) -> List<Pattern> {
  claim every pattern in result { pattern.is_about_some_of(children) }
  claim every child in children {
    if habits.is_often_absent_with_a_sibling(child, children, school_days) {
      is_reported(result, child.pupil, :siblings_together)
    }
  }

  claim every pattern in result { pattern.is_of_siblings(children, school_days) }

  households = Set.of(children.filter_map(child => child.household)).keys()
  prove every child in children {
    if child.household is some(home) { households.has(home) }
  }

  var patterns = List<Pattern>()
  for done, household in households {
    invariant every child in children {
      if child.household is some(home)
          and households[..done].has(home)
          and habits.is_often_absent_with_a_sibling(child, children, school_days) {
        is_reported(patterns, child.pupil, :siblings_together)
      }
    }

    if household_pattern(children, household, school_days) is some(found) { patterns.push(found) }
  }

  patterns
}

fn household_pattern(children: [CountedHistory], household: Text, school_days: [Date]) -> Pattern? {
  claim if result is some(pattern) { pattern.is_about_some_of(children) }
  claim if result is some(pattern) { pattern.is_of_siblings(children, school_days) }
  claim every child in children {
    if child.household == household
        and habits.is_often_absent_with_a_sibling(child, children, school_days) {
      result is some(pattern) and pattern.names(child.pupil)
    }
  }

  lookback = school_days.last_items(sibling_lookback)
  family =
    children.filter(child => child.household == household).map(child => child.within(lookback))
  prove every sibling in family {
    any child in children {
      child.pupil == sibling.pupil
        and child.household == household
        and sibling.days == habits.lately(child.days, school_days, 60)
    }
  }

  prove every child in children {
    if child.household == household {
      any sibling in family {
        child.pupil == sibling.pupil and sibling.days == habits.lately(child.days, school_days, 60)
      }
    }
  }

  siblings_together(family)
}

// The most pressing kinds come first, then the largest patterns, and then the most recent.
fn rank(pattern: Pattern) -> (Int, Int, Int) {
  dates = pattern.dates()
  latest = dates.last() else panic("a pattern has dates")
  (group, size) = match pattern.kind {
    :long_absence => (0, dates.size)
    :frequent_absence => (1, dates.size)
    :short_days | :repeated_weekday(_) | :stretched_holidays | :siblings_together =>
      (2, pattern.occasions)
  }

  (group, -size, -latest.day_number())
}

fn long_absence(child: CountedHistory, school_days: [Date]) -> Pattern? {
  claim (result is not none) == habits.has_long_absence(child, school_days)
  claim if result is some(pattern) { pattern.is_own(child, :long_absence) }

  missed = child.missed_since_last_back()
  prove identical(missed, habits.missed_since_back(child))
  if missed.size < min_long_absence_days { return none }

  not_set_aside = school_days.filter(date => child.days_set_aside.all(day => day.date != date))
  first = try not_set_aside.last_items(long_absence_lookback).first()
  if missed.count(day => first <= day.date) < min_long_absence_days { return none }
  one_child_pattern(child, :long_absence, 1, missed)
}

fn frequent_absence(child: CountedHistory, school_days: [Date]) -> Pattern? {
  spec days = habits.lately(child.days, school_days, 40)
  claim (result is not none) == habits.is_often_absent(days)
  claim if result is some(pattern) { pattern.is_own(child, :frequent_absence) }

  recent = child.within(school_days.last_items(frequent_lookback))
  prove recent.days == days
  missed = recent.days.filter(day => day.is_missed())
  prove missed == habits.missed(days)
  occasions = recent.occasions(missed)
  if occasions < min_frequent_occasions or not misses_a_fifth(recent.days) { return none }
  one_child_pattern(child, :frequent_absence, occasions, missed)
}

// Unmarked half days are left out.
fn misses_a_fifth(days: [Day]) -> Bool {
  claim result == habits.is_absent_for_a_fifth(days)

  absent = days.count(day => day.is_absent(:morning)) + days.count(day => day.is_absent(:afternoon))
  known = days.count(day => day.is_known(:morning)) + days.count(day => day.is_known(:afternoon))
  5 * absent >= known
}

fn short_days(child: CountedHistory, school_days: [Date]) -> Pattern? {
  claim (result is not none)
    == habits.has_many_short_days(habits.lately(child.days, school_days, 40))
  claim if result is some(pattern) { pattern.is_own(child, :short_days) }

  recent = child.within(school_days.last_items(short_days_lookback))
  days = recent.days.filter(day => day.is_cut_short())
  prove days.size == recent.days.count(day => day.has_short_half())
  if days.size < min_short_days { return none }
  one_child_pattern(child, :short_days, days.size, days)
}

fn repeated_weekday(child: CountedHistory, weekday: Weekday) -> Pattern? {
  claim (result is not none) == habits.keeps_missing(child.days, weekday)
  claim if result is some(pattern) { pattern.is_own(child, :repeated_weekday(weekday)) }

  chances = child.days.filter(day => day.date.weekday() == weekday.number)
  missed = chances.filter(day => day.is_missed())
  occasions = child.occasions(missed)
  if occasions < min_occasions or not stands_out(child, chances) { return none }
  one_child_pattern(child, :repeated_weekday(weekday), occasions, missed)
}

fn stretched_holidays(child: CountedHistory, holidays: [Holiday]) -> Pattern? {
  claim (result is not none) == habits.keeps_stretching(child.days, holidays)
  claim if result is some(pattern) { pattern.is_own(child, :stretched_holidays) }

  missed = stretched_days(child, holidays)
  occasions = child.occasions(missed)

  // Holidays are weeks apart, so waiting for a third would take most of a year.
  is_new_habit = child.occasions(stretched_days(child, holidays.last_items(3))) >= 2
  if occasions < min_occasions and not is_new_habit { return none }

  chances = child.days.filter(day => {
    holidays.any(holiday => holiday.day_before == day.date or holiday.day_after == day.date)
  })

  if not stands_out(child, chances) { return none }
  one_child_pattern(child, :stretched_holidays, occasions, missed)
}

// The missed days that made one of these holidays longer.
fn stretched_days(child: CountedHistory, holidays: [Holiday]) -> List<Day> {
  claim result == habits.stretching(holidays, child.days)

  child.days.filter(day => holidays.any(holiday => runs_into(day, holiday)))
}

// The child has to be absent for the half day that touches the holiday. If that one is unmarked,
// they may well have been in school for it.
fn runs_into(day: Day, holiday: Holiday) -> Bool {
  (holiday.day_before == day.date and day.is_absent(day.last_session()))
    or (holiday.day_after == day.date and day.is_absent(day.first_session()))
}

// A household gets one pattern, however many of its pairs of children are often absent together.
fn siblings_together(family: [CountedHistory]) -> Pattern? {
  claim every child in family {
    if habits.is_often_absent_with_one_of(family, child) {
      result is some(pattern) and pattern.names(child.pupil)
    }
  }

  claim if result is some(pattern) {
    pattern.kind is :siblings_together and every part in pattern.evidence {
      any child in family {
        child.pupil == part.pupil and habits.is_often_absent_with_one_of(family, child)
      }
    }
  }

  claim if result is some(pattern) { pattern.is_about_some_of(family) }

  var evidence = List<Evidence>(), occasions = 0
  for done, child in family {
    invariant every earlier in family[..done] {
      if habits.is_often_absent_with_one_of(family, earlier) {
        any part in evidence { part.pupil == earlier.pupil }
      }
    }

    shared = shared_with_any(child, family) else continue
    occasions = max(occasions, shared.occasions)
    evidence.push(Evidence { pupil: child.pupil, days: shared.days })
  }

  if evidence.is_empty() { return none }
  Pattern { kind: :siblings_together, occasions, evidence }
}

// Some of a child's days, on which a sibling was absent for the same half.
data SharedAbsences { occasions: Int, days: List<Day> }

spec fn SharedAbsences.belong_to(self, child: CountedHistory) -> Bool {
  not @days.is_empty() and every day in @days { child.days.has(day) and day.has_absence() }
}

// Gathers the days from each of this child's pairs, and the most occasions that any of them has.
fn shared_with_any(child: CountedHistory, family: [CountedHistory]) -> SharedAbsences? {
  claim (result is not none) == habits.is_often_absent_with_one_of(family, child)
  claim if result is some(shared) { shared.belong_to(child) }

  pairs = family.filter_map(sibling => shared_with(child, sibling))
  occasions = try pairs.map(pair => pair.occasions).max()
  var dates = Set<Date>()
  for done, pair in pairs {
    invariant done == 0 or dates.has(pairs[0].days[0].date)

    dates.extend(pair.days.map(day => day.date))
  }

  days = child.days.filter(day => day.is_missed() and dates.has(day.date))
  prove days.has(pairs[0].days[0])
  SharedAbsences { occasions, days }
}

// Judges one pair, and returns none unless they're often absent together.
fn shared_with(child: CountedHistory, sibling: CountedHistory) -> SharedAbsences? {
  claim (result is not none)
    == (sibling.pupil != child.pupil and habits.keep_missing_together(child.days, sibling.days))
  claim if result is some(shared) { shared.belong_to(child) }

  if sibling.pupil == child.pupil { return none }
  days = child.missed_with(sibling)
  if 2 * days.size < min(child.missed_count(), sibling.missed_count()) { return none }

  // A child who is absent for a month is absent with their siblings on just one occasion.
  occasions = min(child.occasions(days), sibling.occasions(days))
  if occasions < min_occasions { return none }
  SharedAbsences { occasions, days }
}

// Whether the child misses these of their days at least twice as often as they miss the others.
fn stands_out(child: CountedHistory, days: [Day]) -> Bool {
  claim result == habits.are_missed_twice_as_often(days, child.days)

  missed = days.count(day => day.is_missed())
  others = child.days.size - days.size
  others_missed = child.missed_count() - missed
  others > 0 and missed * others >= 2 * others_missed * days.size
}
