// README.md's rules for patterns, written out slowly on numbered days. It mustn't share a helper or
// a constant with the real search, or one slip would change both.
import ./calendar { Weekday }
import ./drawn_school { Child, Found, School }
import ./facts { Status }
import ./patterns { Kind }

fn is_absence(status: Status?) -> Bool { status == :excused or status == :unexplained }

fn School.missed(self, child: Child, days: [Int]) -> List<Int> {
  days.filter(day => @halves(child, day).any(status => is_absence(status)))
}

fn School.had_whole_half(self, child: Child, day: Int) -> Bool {
  [0, 1].any(i => @halves(child, day).get(i) == :present and not @is_half_cut_short(child, day, i))
}

pub fn is_set_aside(school: School, class: Str, day: Int) -> Bool {
  enrolled = school.children.filter(child => child.seats[day].class == class)
  out = enrolled.filter(
    child => school.missed(child, [day]) == [day] or school.was_cut_short(child, day)
  )
  homes = Set.of(out.map(child => child.household else child.name))
  homes.size > 2 and out.size >= enrolled.size.ceil_div(3)
}

// Those of the latest school days that count for or against this child.
fn School.counted(self, child: Child, lookback: Int) -> List<Int> {
  @school_days().last_items(lookback).filter(day => {
    child.seats[day].class is some(class)
      and @halves(child, day).any(status => status != :unmarked)
      and not is_set_aside(self, class, day)
  })
}

// Absences are on the same occasion if the child had been present as many times before each.
fn School.occasions(self, child: Child, counted: [Int], missed: [Int]) -> Int {
  halves = counted.flat_map(day => @halves(child, day).map(status => (day, status)))
  var occasions = Set<Int>()
  for i, (day, status) in halves {
    if is_absence(status) and missed.has(day) {
      occasions.add(halves[..i].count(earlier => earlier.1 == :present))
    }
  }

  occasions.size
}

fn School.is_missed_twice_as_often(self, child: Child, counted: [Int], chances: [Int]) -> Bool {
  others = counted.filter(day => not chances.has(day))
  if chances.is_empty() or others.is_empty() { return false }
  rate = F64(@missed(child, chances).size) / F64(chances.size)
  rate >= 2.0 * F64(@missed(child, others).size) / F64(others.size)
}

// Goes back a day at a time, until it comes to one on which the child had a whole half day.
fn School.long_absence(self, child: Child) -> Found? {
  var missed = List<Int>(), days_back = 0, lately = 0
  for day in @school_days().reversed() {
    class = child.seats[day].class
    if class is not none and @had_whole_half(child, day) { break }
    if class is some(name) and is_set_aside(self, name, day) { continue }
    days_back += 1
    if class is none or @missed(child, [day]).is_empty() { continue }
    missed.insert(0, day)
    if days_back <= 10 { lately += 1 }
  }

  if lately < 5 { return none }
  Found { kind: :long_absence, occasions: 1, days: [(child.name, missed)] }
}

fn School.frequent_absence(self, child: Child) -> Found? {
  counted = @counted(child, 40)
  missed = @missed(child, counted)
  occasions = @occasions(child, counted, missed)
  halves = counted.flat_map(day => @halves(child, day)).filter(status => status != :unmarked)
  if occasions < 4 or halves.count(status => is_absence(status)) < halves.size.ceil_div(5) {
    return none
  }

  Found { kind: :frequent_absence, occasions, days: [(child.name, missed)] }
}

fn School.short_days(self, child: Child) -> Found? {
  days = @counted(child, 40).filter(day => @was_cut_short(child, day))
  if days.size < 6 { return none }
  Found { kind: :short_days, occasions: days.size, days: [(child.name, days)] }
}

fn School.weekdays(self, child: Child) -> List<Found> {
  counted = @counted(child, 40)
  Weekday.all.filter_map(weekday => {
    chances = counted.filter(day => day % 5 == Int(weekday))
    missed = @missed(child, chances)
    occasions = @occasions(child, counted, missed)
    if occasions < 3 or not @is_missed_twice_as_often(child, counted, chances) { return none }
    Found { kind: :repeated_weekday(weekday), occasions, days: [(child.name, missed)] }
  })
}

// The days on each side of each holiday that one of the report's days could stretch. They come from
// the whole calendar, in which there's a holiday on each side of the term.
fn School.holidays(self) -> List<(Int, Int)> {
  (edges, covered) = ([-1] + @open_days() + [@openings.size], @school_days())
  List
    .filled_by(edges.size - 1, i => (edges[i], edges[i + 1]))
    .filter(((before, after)) => covered.has(before) or covered.has(after))
    .filter(((before, after)) => {
      before == -1 or after == @openings.size or @openings[before + 1..after].has(:holiday)
    })
}

fn School.stretched(self, child: Child, counted: [Int], holidays: [(Int, Int)]) -> List<Int> {
  counted.filter(day => {
    (holidays.any(sides => sides.0 == day) and is_absence(@halves(child, day).last()))
      or (holidays.any(sides => sides.1 == day) and is_absence(@halves(child, day).first()))
  })
}

fn School.stretched_holidays(self, child: Child) -> Found? {
  (counted, holidays) = (@counted(child, @openings.size), @holidays())
  missed = @stretched(child, counted, holidays)
  occasions = @occasions(child, counted, missed)
  lately = @occasions(child, counted, @stretched(child, counted, holidays.last_items(3)))
  chances = counted.filter(day => holidays.any(((before, after)) => before == day or after == day))
  if occasions < 3 and lately < 2 { return none }
  if not @is_missed_twice_as_often(child, counted, chances) { return none }
  Found { kind: :stretched_holidays, occasions, days: [(child.name, missed)] }
}

// The occasions and the days on which these two were absent together, if that's often enough.
fn School.together(self, one: Child, other: Child) -> (Int, List<Int>)? {
  (ones, others) = (@counted(one, 60), @counted(other, 60))
  shared = ones.filter(day => {
    others.has(day) and @openings[day].open_halves.any(session => {
      [one, other].all(child => is_absence(child.seats[day].halves[Int(session)]))
    })
  })

  occasions = min(@occasions(one, ones, shared), @occasions(other, others, shared))
  is_usual = shared.size >= @missed(one, ones).size.ceil_div(2)
    or shared.size >= @missed(other, others).size.ceil_div(2)
  if occasions >= 3 and is_usual { (occasions, shared) } else { none }
}

fn School.siblings(self, family: [Child]) -> Found? {
  var found = Found { kind: :siblings_together, occasions: 0, days: [] }
  for child in family {
    pairs = family.filter(other => other != child).filter_map(other => @together(child, other))
    most = pairs.map(pair => pair.0).max() else continue
    found.occasions = max(found.occasions, most)
    found.days.push((child.name, Set.of(pairs.flat_map(pair => copy pair.1)).keys().sorted()))
  }

  if found.days.is_empty() { none } else { found }
}

fn School.plain_patterns(self) -> List<Found> {
  latest = @school_days().last() else return []
  current = @children.filter(child => child.seats[latest].class is not none)
  homes = Set.of(current.filter_map(child => child.household)).keys()
  current.filter_map(child => @long_absence(child))
    + current.filter_map(child => @frequent_absence(child))
    + current.filter_map(child => @short_days(child))
    + current.flat_map(child => @weekdays(child))
    + current.filter_map(child => @stretched_holidays(child))
    + homes.filter_map(home => @siblings(current.filter(child => child.household == home)))
}

// Returns the patterns that both searches found.
fn compare_searches(school: School) -> List<Found> {
  (real, plain) = (school.real_patterns(), school.plain_patterns())
  expect real.map(found => "{found}").sorted() == plain.map(found => "{found}").sorted()

  ranks = real.map(found => {
    days = found.days.flat_map(part => copy part.1)
    (is_long, is_frequent) = (found.kind is :long_absence, found.kind is :frequent_absence)
    size = if is_long or is_frequent { days.size } else { found.occasions }
    (is_long, is_frequent, size, days.max() else 0)
  })

  expect ranks.reversed().is_sorted()
  real
}

test "the search finds just what the plain one does, in order" (seed: Int) {
  _ = compare_searches(drawn_school.draw(seed))
}

// Without this, the two could agree on schools in which there's nothing to find.
test "the searches agree on schools that have every kind of pattern" {
  set_time_limit(120s)
  kinds = List
    .filled_by(200, seed => drawn_school.draw(seed))
    .flat_map(school => compare_searches(school).map(found => found.kind))
  for kind in Weekday.all.map(day => Kind.repeated_weekday(day))
      + [:long_absence, :frequent_absence, :short_days, :stretched_holidays, :siblings_together] {
    expect kinds.count(other => other == kind) >= 20
  }
}

// Each class that the report should warn of, with its unmarked half days and all of them.
fn School.plain_unmarked(self) -> List<(Text, Int, Int)> {
  var listed = List<(Text, Int, Int)>()
  for class in ["elm", "oak"] {
    halves = @school_days().last_items(40).flat_map(day => {
      @children
        .filter(child => child.seats[day].class == class)
        .flat_map(child => @halves(child, day))
    })

    gaps = halves.count(status => status == :unmarked)
    if gaps > 0 and gaps >= halves.size.ceil_div(10) { listed.push((class, gaps, halves.size)) }
  }

  if listed.size == 2 and listed[1].1 > listed[0].1 { listed.reversed() } else { listed }
}

// Returns how many classes were listed.
fn compare_unmarked(school: School) -> Int {
  real = school.findings().unmarked.map(gaps => (gaps.class, gaps.unmarked, gaps.half_days))
  expect real == school.plain_unmarked()
  real.size
}

test "the unmarked classes are just those of a plain count, in order" (seed: Int) {
  _ = compare_unmarked(drawn_school.draw(seed))
}

test "the counts agree on schools that have none, one and both of their classes listed" {
  sizes = List.filled_by(100, seed => compare_unmarked(drawn_school.draw(seed)))
  for size in 0..=2 { expect sizes.count(other => other == size) >= 10 }
}
