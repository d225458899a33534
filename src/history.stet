// A child's settled days, and which of them count toward a personal pattern.
import time { Date }
import ./attendance { Day, is_absence }
import ./calendar { Session }

// `days` are in order of date. `without` moves those that are set aside to `days_set_aside`.
pub data History { pupil: Text, household: Text?, days: List<Day>, days_set_aside: List<Day> = [] }

// A class's id and a date.
pub type ClassDay = (Text, Date)

// `out` is the children who missed the day or had it cut short, and `households` is how many homes
// they come from.
pub data Headcount { enrolled: Size = 0, out: Size = 0, households: Size = 0 }

// The share is of those enrolled, and not of those marked, since a teacher may mark only the few
// who are missing.
fn Headcount.is_much_of_class(self) -> Bool { @out * 3 >= @enrolled and @households >= 3 }

spec fn times_enrolled(days: [Day], key: ClassDay) -> Int {
  days.count(day => day.class == key.0 and day.date == key.1)
}

spec fn times_out(days: [Day], key: ClassDay) -> Int {
  days.count(day => {
    day.class == key.0 and day.date == key.1 and (day.has_absence() or day.has_short_half())
  })
}

spec fn number_enrolled(children: [History], key: ClassDay) -> Int {
  children.sum(child => times_enrolled(child.days, key))
}

spec fn number_out(children: [History], key: ClassDay) -> Int {
  children.sum(child => times_out(child.days, key))
}

spec fn has_child_out(children: [History], home: Text, key: ClassDay) -> Bool {
  any child in children { child.household == home and times_out(child.days, key) > 0 }
}

// A household is counted at its first child who was out. A child who has none counts as their own.
spec fn households_out(children: [History], key: ClassDay) -> Int {
  child = children.last() else return 0
  earlier = children[..children.size - 1]
  households_out(earlier, key) + new_households(earlier, child.household, child.days, key)
}

spec fn new_households(earlier: [History], household: Text?, days: [Day], key: ClassDay) -> Int {
  home = household else return times_out(days, key)
  if times_out(days, key) > 0 and not has_child_out(earlier, home, key) { 1 } else { 0 }
}

// At least a third of those enrolled were out, from three or more households.
pub spec fn was_much_of_class_out(children: [History], key: ClassDay) -> Bool {
  3 * number_out(children, key) >= number_enrolled(children, key)
    and households_out(children, key) >= 3
}

spec fn count_for(counts: Map<ClassDay, Headcount>, key: ClassDay) -> Headcount {
  counts.get(key) else Headcount {}
}

// The days when much of a class was out. It needs every child's history, including those who left.
pub fn class_wide_days(histories: [History]) -> Map<ClassDay, Headcount> {
  claim every key: ClassDay { result.has(key) == was_much_of_class_out(histories, key) }
  claim every key, count in result {
    count.enrolled == number_enrolled(histories, key) and count.out == number_out(histories, key)
  }

  var counts = Map<ClassDay, Headcount>(), counted_homes = Set<(ClassDay, Text)>()
  for done, history in histories {
    invariant every key: ClassDay {
      count_for(counts, key).enrolled == number_enrolled(histories[..done], key)
        and count_for(counts, key).out == number_out(histories[..done], key)
        and count_for(counts, key).households == households_out(histories[..done], key)
    }

    invariant every key: ClassDay {
      every home: Text {
        counted_homes.has((key, home)) == has_child_out(histories[..done], home, key)
      }
    }

    spec earlier = histories[..done]
    for at, day in history.days {
      invariant every key: ClassDay {
        count_for(counts, key).enrolled
          == number_enrolled(earlier, key) + times_enrolled(history.days[..at], key)
      }

      invariant every key: ClassDay {
        count_for(counts, key).out == number_out(earlier, key) + times_out(history.days[..at], key)
      }

      invariant every key: ClassDay {
        count_for(counts, key).households
          == households_out(earlier, key)
            + new_households(earlier, history.household, history.days[..at], key)
      }

      invariant every key: ClassDay {
        every home: Text {
          counted_homes.has((key, home))
            == (has_child_out(earlier, home, key)
              or (history.household == home and times_out(history.days[..at], key) > 0))
        }
      }

      key: ClassDay = (day.class, day.date)
      edit count = counts.get_or_insert(key, Headcount {})
      count.enrolled += 1
      if not day.was_out() { continue }
      count.out += 1
      if history.household is some(home) and not counted_homes.add((key, home)) { continue }
      count.households += 1
    }
  }

  counts.retain((_, count) => count.is_much_of_class())
  counts
}

// Keeps the days that say something about this child. The others count neither for nor against.
pub fn History.without(self, set_aside: Map<ClassDay, Headcount>) -> History {
  days = @days.filter(day => day.is_marked() and not set_aside.has((day.class, day.date)))
  days_set_aside = @days.filter(day => set_aside.has((day.class, day.date)))
  History { pupil: @pupil, household: @household, days, days_set_aside }
}

// Keeps the `days` from the first of `dates` on.
pub fn History.within(self, dates: [Date]) -> History {
  days = @days.filter(day => dates.first() is some(first) and first <= day.date)
  History { pupil: @pupil, household: @household, days, days_set_aside: @days_set_aside }
}

pub fn History.missed_count(self) -> Int { @days.count(day => day.is_missed()) }

// The days missed since the child was last back, which takes a whole half day. That one may be on a
// set-aside day.
pub fn History.missed_since_last_back(self) -> List<Day> {
  @days.filter(day => {
    day.is_missed()
      and not is_back_from(day.date, @days)
      and not is_back_from(day.date, @days_set_aside)
  })
}

fn is_back_from(first: Date, days: [Day]) -> Bool {
  // The latest days are the likeliest, so this starts with them.
  days.find_last_where(day => day.has_whole_half() and first <= day.date) is not none
}

spec fn is_same_absence(day: Day, other: Day) -> Bool {
  both_mornings = is_absence(day.morning) and is_absence(other.morning)
  both_afternoons = is_absence(day.afternoon) and is_absence(other.afternoon)
  day.date == other.date and (both_mornings or both_afternoons)
}

pub spec fn missed_together(days: [Day], others: [Day]) -> [Day] {
  days.filter(day => any other in others { is_same_absence(day, other) })
}

// This child's days on which the other was absent for the same half.
pub fn History.missed_with(self, other: History) -> List<Day> {
  claim result == missed_together(@days, other.days)

  @days.filter(day => {
    Session.all.any(session => day.is_absent(session) and other.was_absent(day.date, session))
  })
}

fn History.was_absent(self, date: Date, session: Session) -> Bool {
  @days.any(day => day.date == date and day.is_absent(session))
}

spec fn is_absence_among(day: Day, missed: [Day]) -> Bool {
  day.has_absence() and any other in missed { other.date == day.date }
}

// Whether the child has been absent on one of `missed`, and hasn't been present since.
spec fn is_still_absent(days: [Day], missed: [Day]) -> Bool {
  day = days.last() else return false
  if day.afternoon?.status == :present { return false }
  is_absence_among(day, missed)
    or (day.morning?.status != :present and is_still_absent(days[..days.size - 1], missed))
}

pub spec fn occasions_in(days: [Day], missed: [Day]) -> Int {
  claim result >= 0
  claim if result > 0 {
    any day in days { is_absence_among(day, missed) }
  }

  day = days.last() else return 0
  earlier = days[..days.size - 1]
  is_new = day.morning?.status == :present or not is_still_absent(earlier, missed)
  occasions_in(earlier, missed) + if is_absence_among(day, missed) and is_new { 1 } else { 0 }
}

// How many separate absences `missed` belong to. An absence goes on until the child is next
// present, so that one long illness isn't taken for a habit.
pub fn History.occasions(self, missed: [Day]) -> Int {
  claim result == occasions_in(@days, missed)

  dates = Set.of(missed.map(day => day.date))
  var count = 0, is_counted = false
  for done, day in @days {
    invariant count == occasions_in(@days[..done], missed)
    invariant is_counted == is_still_absent(@days[..done], missed)

    for session in Session.all {
      if day.status(session) == :present { is_counted = false }
      if day.is_absent(session) and not is_counted and dates.has(day.date) {
        count += 1
        is_counted = true
      }
    }
  }

  count
}
