import ./samples { afternoon, at, morning }

fn arrival(clock: Str) -> Movement { Movement { kind: :arrival, time: at(clock) } }

fn pickup(clock: Str) -> Movement { Movement { kind: :pickup, time: at(clock) } }

// The morning's and the afternoon's status, if both have this mark and there's no note.
fn day_with(mark: Mark?, movements: [Movement]) -> (Status, Status) {
  (settle(morning, mark, movements, false).status, settle(afternoon, mark, movements, false).status)
}

test "with nothing from the office, the register decides" {
  expect day_with(:present, []) == (:present, :present)
  expect day_with(:absent, []) == (:unexplained, :unexplained)
  expect day_with(none, []) == (:unmarked, :unmarked)
}

test "a note excuses an absence, but doesn't make one" {
  expect settle(morning, :absent, [], true).status == :excused
  expect settle(morning, :present, [], true).status == :present
  expect settle(morning, none, [], true).status == :unmarked
}

test "a late arrival overrules an absent mark, for that half day alone" {
  expect settle(morning, :absent, [arrival("09:20")], true)
    == Outcome { status: :present, late: true, conflict: true }
  expect day_with(:absent, [arrival("11:59")]) == (:present, :unexplained)
  expect day_with(:absent, [arrival("13:30")]) == (:unexplained, :present)
  expect day_with(none, [arrival("09:20")]) == (:present, :unmarked)
}

test "a pickup overrules a later present mark, but leaves an unmarked register alone" {
  expect day_with(:present, [pickup("10:30")]) == (:present, :unexplained)
  expect day_with(none, [pickup("10:30")]) == (:present, :unmarked)
  expect settle(afternoon, :present, [pickup("10:30")], true)
    == Outcome { status: :excused, late: false, conflict: true }
}

test "a child who comes back is present, and is only late if they missed the start" {
  expect settle(morning, :present, [pickup("10:00"), arrival("11:00")], false)
    == Outcome { status: :present, late: false, conflict: false }
  expect day_with(:present, [arrival("12:30"), pickup("10:00")]) == (:present, :present)
  expect settle(afternoon, :present, [pickup("10:00"), arrival("14:00")], false).late
  expect day_with(:present, [pickup("10:00"), arrival("11:00"), pickup("12:30")]).1 == :unexplained
}

test "times on the bell, and ties" {
  expect day_with(:absent, [arrival("12:00")]) == (:unexplained, :unexplained)
  expect day_with(:absent, [pickup("12:00")]) == (:present, :unexplained)
  expect day_with(:present, [pickup("13:00")]) == (:present, :unexplained)
  expect day_with(:present, [pickup("12:30"), arrival("15:30")]) == (:present, :unexplained)
  expect day_with(:present, [pickup("12:30"), arrival("12:30")]) == (:present, :present)
  expect settle(morning, none, [arrival("09:00")], false)
    == Outcome { status: :present, late: false, conflict: false }
}

test "a child who is fetched, but signed back in at once, wasn't late" {
  expect settle(morning, :present, [pickup("10:00"), arrival("10:00")], false)
    == Outcome { status: :present, late: false, conflict: false }
}

type Hour = Int where 8 <= it <= 16

test "the order in which the office posted doesn't matter" (
  mark: Mark?,
  log: List<(Direction, Hour)>,
) {
  movements = log.map(((kind, hour)) => Movement { kind, time: at("{hour.zero_pad(2)}:00") })
  for hours in [morning, afternoon] {
    outcome = settle(hours, mark, movements, false)
    expect settle(hours, mark, movements.reversed(), false) == outcome
    expect settle(hours, mark, movements.sorted_by(movement => movement.time), false) == outcome
  }
}
