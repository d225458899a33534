// What the search must never hold against a child, on drawn schools. These are worded from a
// family's side, so they'd notice a bad rule that the plain search shared.
import ./drawn_school { School, Seat }
import ./patterns { Kind }
import ./plain_search { is_set_aside }

fn School.has_half_marked_day(self, name: Str, from: Int) -> Bool {
  child = @children.first_where(other => other.name == name) else panic("the child was drawn")
  @school_days().any(day => {
    halves = @halves(child, day)
    day >= from and halves.has(:unmarked) and halves.any(status => status != :unmarked)
  })
}

test "leaving one half of a day unmarked adds nothing to any pattern" (seed: Int) {
  school = drawn_school.draw(seed)
  var marked = copy school
  for edit child in marked.children {
    for day in school.school_days() {
      if school.halves(child, day).all(status => status == :unmarked) { continue }

      // The office's record shows that the child wasn't there, so it can't be marked as present.
      if school.is_signed_out_unmarked(child, day) { continue }
      for edit status in child.seats[day].halves {
        if status == :unmarked { status = :present }
      }
    }
  }

  kept = marked.real_patterns()
  first_of_40 = school.school_days().last_items(40).first() else return
  for found in school.real_patterns() {
    for (name, days) in found.days {
      // Being present for the other half of any day since then would have ended a long absence.
      if found.kind is :long_absence and school.has_half_marked_day(name, from: days[0]) {
        continue
      }

      // It would also add to the half days of which a frequent absence needs a fifth.
      if found.kind is :frequent_absence and school.has_half_marked_day(name, from: first_of_40) {
        continue
      }

      expect kept.any(other => {
        other.kind == found.kind
          and other.days.any(part => part.0 == name and days.all(day => part.1.has(day)))
      })
    }
  }
}

test "a note changes no pattern" (seed: Int) {
  school = drawn_school.draw(seed)
  var without_notes = copy school
  for edit child in without_notes.children {
    for edit seat in child.seats {
      for edit status in seat.halves {
        if status == :excused { status = :unexplained }
      }
    }
  }

  expect without_notes.real_patterns() == school.real_patterns()
}

// Whether the child lost some of that day, while most of their class was in school.
fn School.may_hold_against(self, name: Str, day: Int, kind: Kind) -> Bool {
  child = @children.first_where(other => other.name == name) else return false
  class = child.seats[day].class else return false
  if is_set_aside(self, class, day) { return false }
  if kind is :short_days { return @was_cut_short(child, day) }
  @halves(child, day).any(status => status is :excused | :unexplained)
}

test "no pattern rests on a set-aside day, or on one that the child didn't lose" (seed: Int) {
  school = drawn_school.draw(seed)
  for found in school.real_patterns() {
    for (name, days) in found.days {
      expect days.all(day => school.may_hold_against(name, day, found.kind))
    }
  }
}

type Number = Int where 0 <= it < 1_000

test "a day that the whole school lost, each in their own way, is in no pattern" (
  seed: Int,
  days_ago: Number,
  ways: [Number; 5],
) {
  var school = drawn_school.draw(seed)
  days = school.school_days().last_items(40).reversed()
  if days.is_empty() or school.children.size < 3 { return }
  day = days[days_ago % days.size]
  for i, edit child in school.children {
    child.household = "home {i % 3}"
    seat = Seat { class: "oak", halves: [:present, :present] }
    child.seats[day] = match ways[i % 5] % 5 {
      0 => Seat { ..seat, halves: [:excused, :unexplained] }
      1 => Seat { ..seat, late: 30m }
      2 => Seat { ..seat, early: 30m }
      3 if school.openings[day] is :full_day => Seat {
        ..seat,
        halves: [:present, :unmarked],
        early: 1m,
      }
      else => Seat { ..seat, errand: 30m }
    }
  }

  for found in school.real_patterns() { expect found.days.all(part => not part.1.has(day)) }
}

test "a child who looks in for part of a half day stays a long absence, with every date" (
  seed: Int,
  ways: [Number; 5],
) {
  school = drawn_school.draw(seed)
  long_absences = school.real_patterns().filter(found => found.kind is :long_absence)
  var visited = copy school
  for found in long_absences {
    (name, days) = found.days[0]
    edit child = visited.children.first_where(other => other.name == name) else panic("it's drawn")
    for day in days.filter(number => school.openings[number] is :full_day) {
      edit seat = child.seats[day]
      way = ways[day % 5]
      seat.halves = if way % 2 == 0 { [:unexplained, :present] } else { [:present, :excused] }
      (seat.late, seat.early) = if way % 4 < 2 { (30m, 0m) } else { (0m, 30m) }
    }
  }

  expect visited.real_patterns().filter(found => found.kind is :long_absence) == long_absences
}
