// All of a child's settled days, and the days on which much of a class was out.
import time { Date }
import ./attendance { Day }

// `days` are all that the child was enrolled for, in order of date.
pub data History { pupil: Text, household: Text?, days: List<Day> }

// A class's id and a date.
pub type ClassDay = (Text, Date)

// `out` is the children who missed the day or had it cut short, and `households` is how many homes
// they come from.
pub data Headcount { enrolled: Size = 0, out: Size = 0, households: Size = 0 }

// The share is of those enrolled, and not of those marked, since a teacher may mark only the few
// who are missing.
fn Headcount.is_much_of_class(self) -> Bool { @out * 3 >= @enrolled and @households >= 3 }

spec fn times_enrolled(days: [Day], key: ClassDay) -> Int {
  days.count(day => day.class == key.0 and day.date == key.1)
}

spec fn times_out(days: [Day], key: ClassDay) -> Int {
  days.count(day => {
    day.class == key.0 and day.date == key.1 and (day.has_absence() or day.has_short_half())
  })
}

spec fn number_enrolled(children: [History], key: ClassDay) -> Int {
  children.sum(child => times_enrolled(child.days, key))
}

spec fn number_out(children: [History], key: ClassDay) -> Int {
  children.sum(child => times_out(child.days, key))
}

spec fn has_child_out(children: [History], home: Text, key: ClassDay) -> Bool {
  any child in children { child.household == home and times_out(child.days, key) > 0 }
}

// A household is counted at its first child who was out. A child who has none counts as their own.
spec fn households_out(children: [History], key: ClassDay) -> Int {
  child = children.last() else return 0
  earlier = children[..children.size - 1]
  households_out(earlier, key) + new_households(earlier, child.household, child.days, key)
}

spec fn new_households(earlier: [History], household: Text?, days: [Day], key: ClassDay) -> Int {
  home = household else return times_out(days, key)
  if times_out(days, key) > 0 and not has_child_out(earlier, home, key) { 1 } else { 0 }
}

// At least a third of those enrolled were out, from three or more households.
pub spec fn was_much_of_class_out(children: [History], key: ClassDay) -> Bool {
  3 * number_out(children, key) >= number_enrolled(children, key)
    and households_out(children, key) >= 3
}

spec fn count_for(counts: Map<ClassDay, Headcount>, key: ClassDay) -> Headcount {
  counts.get(key) else Headcount {}
}

// The days when much of a class was out. It needs every child's history, including those who left.
pub fn class_wide_days(histories: [History]) -> Map<ClassDay, Headcount> {
  claim every key: ClassDay { result.has(key) == was_much_of_class_out(histories, key) }
  claim every key, count in result {
    count.enrolled == number_enrolled(histories, key) and count.out == number_out(histories, key)
  }

  var counts = Map<ClassDay, Headcount>(), counted_homes = Set<(ClassDay, Text)>()
  for done, history in histories {
    invariant every key: ClassDay {
      count_for(counts, key).enrolled == number_enrolled(histories[..done], key)
        and count_for(counts, key).out == number_out(histories[..done], key)
        and count_for(counts, key).households == households_out(histories[..done], key)
    }

    invariant every key: ClassDay {
      every home: Text {
        counted_homes.has((key, home)) == has_child_out(histories[..done], home, key)
      }
    }

    spec earlier = histories[..done]
    for at, day in history.days {
      invariant every key: ClassDay {
        count_for(counts, key).enrolled
          == number_enrolled(earlier, key) + times_enrolled(history.days[..at], key)
      }

      invariant every key: ClassDay {
        count_for(counts, key).out == number_out(earlier, key) + times_out(history.days[..at], key)
      }

      invariant every key: ClassDay {
        count_for(counts, key).households
          == households_out(earlier, key)
            + new_households(earlier, history.household, history.days[..at], key)
      }

      invariant every key: ClassDay {
        every home: Text {
          counted_homes.has((key, home))
            == (has_child_out(earlier, home, key)
              or (history.household == home and times_out(history.days[..at], key) > 0))
        }
      }

      key: ClassDay = (day.class, day.date)
      edit count = counts.get_or_insert(key, Headcount {})
      count.enrolled += 1
      if not day.was_out() { continue }
      count.out += 1
      if history.household is some(home) and not counted_homes.add((key, home)) { continue }
      count.households += 1
    }
  }

  counts.retain((_, count) => count.is_much_of_class())
  counts
}

// Those of `days` from the first of `dates` on.
pub fn days_within(days: [Day], dates: [Date]) -> List<Day> {
  days.filter(day => dates.first() is some(first) and first <= day.date)
}
