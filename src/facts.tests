import ./samples { afternoon, at, morning }

fn arrival(clock: Str) -> Movement { Movement { kind: :arrival, time: at(clock) } }

fn pickup(clock: Str) -> Movement { Movement { kind: :pickup, time: at(clock) } }

// The morning's and the afternoon's status, if both have this mark and there's no note.
fn day_with(mark: Mark?, movements: [Movement]) -> (Status, Status) {
  (settle(morning, mark, movements, false).status, settle(afternoon, mark, movements, false).status)
}

test "with nothing from the office, the register decides" {
  expect day_with(:present, []) == (:present, :present)
  expect day_with(:absent, []) == (:unexplained, :unexplained)
  expect day_with(none, []) == (:unmarked, :unmarked)
}

test "a note excuses an absence, but doesn't make one" {
  expect settle(morning, :absent, [], true).status == :excused
  expect settle(morning, :present, [], true).status == :present
  expect settle(morning, none, [], true).status == :unmarked
}

test "a late arrival overrules an absent mark, for that half day alone" {
  expect settle(morning, :absent, [arrival("09:20")], true)
    == Outcome { status: :present, late: true, conflict: true }
  expect day_with(:absent, [arrival("11:59")]) == (:present, :unexplained)
  expect day_with(:absent, [arrival("13:30")]) == (:unexplained, :present)
  expect day_with(none, [arrival("09:20")]) == (:present, :unmarked)
}

test "an arrival doesn't overrule an earlier present mark" {
  expect settle(morning, :present, [arrival("13:30")], false)
    == Outcome { status: :present, late: false, conflict: false }
}

test "a pickup overrules a later present mark, but leaves an unmarked register alone" {
  expect day_with(:present, [pickup("10:30")]) == (:present, :unexplained)
  expect day_with(none, [pickup("10:30")]) == (:present, :unmarked)
  expect settle(afternoon, :present, [pickup("10:30")], true)
    == Outcome { status: :excused, late: false, conflict: true }
}

test "a child who returns is present, and is only late if they missed the start" {
  expect settle(morning, :present, [pickup("10:00"), arrival("11:00")], false)
    == Outcome { status: :present, late: false, conflict: false, is_cut_short: true }
  expect day_with(:present, [arrival("12:30"), pickup("10:00")]) == (:present, :present)
  expect settle(afternoon, :present, [pickup("10:00"), arrival("14:00")], false).late
  expect day_with(:present, [pickup("10:00"), arrival("11:00"), pickup("12:30")]).1 == :unexplained
}

test "times on the bell, and ties" {
  expect day_with(:absent, [arrival("12:00")]) == (:unexplained, :unexplained)
  expect day_with(:absent, [pickup("12:00")]) == (:present, :unexplained)
  expect day_with(:present, [pickup("13:00")]) == (:present, :unexplained)
  expect day_with(:present, [pickup("12:30"), arrival("15:30")]) == (:present, :unexplained)
  expect day_with(:present, [pickup("12:30"), arrival("12:30")]) == (:present, :present)
  expect settle(morning, none, [arrival("09:00")], false)
    == Outcome { status: :present, late: false, conflict: false }
}

test "a child who is fetched, but signed in again at once, wasn't late" {
  expect settle(morning, :present, [pickup("10:00"), arrival("10:00")], false)
    == Outcome { status: :present, late: false, conflict: false }
}

type Hour = Int where 8 <= it <= 16

test "the order in which the office posted doesn't matter" (
  mark: Mark?,
  log: List<(Direction, Hour)>,
) {
  movements = log.map(((kind, hour)) => Movement { kind, time: at("{hour.zero_pad(2)}:00") })
  for hours in [morning, afternoon] {
    outcome = settle(hours, mark, movements, false)
    expect settle(hours, mark, movements.reversed(), false) == outcome
    expect settle(hours, mark, movements.sorted_by(movement => movement.time), false) == outcome
  }
}

test "lateness is measured to the first arrival, and doesn't add to the time signed out" {
  cases: List<(List<Movement>, Bool)> = [
    ([arrival("09:30")], true),
    ([arrival("09:29:59")], false),
    ([arrival("12:00")], false),
    ([arrival("09:10"), pickup("10:40"), arrival("11:00")], false),
    ([arrival("09:10"), pickup("10:00"), arrival("11:00")], true),
    ([pickup("11:30")], true),
    ([pickup("11:30:01")], false),
    ([pickup("11:40"), pickup("11:45")], false),
    ([pickup("09:00")], false),
    ([pickup("10:00"), arrival("10:00")], false),
    ([pickup("10:00"), arrival("16:00")], true),
  ]

  for (log, is_cut_short) in cases {
    expect (log, settle(morning, :present, log, false).is_cut_short) == (log, is_cut_short)
  }
}

const morning_minutes = List.filled_by(180, i => at("09:00").plus(i * 1m))
const half_past_nine = at("09:30")

// Looks at where the child is in each minute of the morning. `log` is in order.
fn replay_minutes_signed_out(log: [Movement]) -> Int {
  var signed_out = false, minutes = 0, next = 0
  for now in morning_minutes {
    while log.get(next) is some(movement) and movement.time <= now {
      signed_out = movement.kind is :pickup
      next += 1
    }

    if signed_out { minutes += 1 }
  }

  minutes
}

// README.md's rules for a morning, by going through the office's log in order. In a tie, the pickup
// comes first. It mustn't share a helper with `settle`, or one slip would change both.
fn replay(mark: Mark?, movements: [Movement]) -> Outcome {
  log = movements.sorted_by(other => (other.time, other.kind is :arrival))
  var was_seen = false, signed_out = false, previous: Movement? = none
  var late = false, is_very_late = false
  for movement in log {
    Movement { kind, time } = movement
    if previous is some(came) and came.kind is :arrival and kind is :pickup {
      if came.time <= morning.starts and time >= morning.ends { was_seen = true }
    }

    previous = movement
    if kind is :pickup and time <= morning.ends {
      signed_out = true
      if time > morning.starts { was_seen = true }
    } else if kind is :arrival and time < morning.ends {
      signed_out = false
      if time > morning.starts and not was_seen {
        (late, is_very_late) = (true, time >= half_past_nine)
      }

      if time >= morning.starts { was_seen = true }
    }
  }

  (status, conflict): (Status, Bool) = match (was_seen, mark) {
    (true, _) => (:present, mark == :absent)
    (false, none) => (:unmarked, false)
    (false, some(:absent)) => (:unexplained, false)
    (false, some(:present)) => (if signed_out { :unexplained } else { :present }, signed_out)
  }

  is_cut_short =
    is_very_late or (status is not :unexplained and replay_minutes_signed_out(log) >= 30)
  Outcome { status, late, conflict, is_cut_short }
}

test "every log of up to four movements settles as it does when it's replayed in order" {
  set_time_limit(120s)
  clocks = each(
    ["08:00", "08:30", "09:00", "10:00", "11:00", "12:00", "12:30", "12:45"],  // around the bells
    ["08:30", "09:00", "09:29", "09:30", "11:30", "11:31", "12:00", "12:30"],  // around 30 minutes
  )

  choices = clocks.map(arrival) + clocks.map(pickup)
  for length in 0..=4 {
    for number in 0..choices.size.pow(length) {
      log = List.filled_by(length, i => choices[number / choices.size.pow(i) % choices.size])
      for mark in [none, some(Mark.present), some(Mark.absent)] {
        expect (log, mark, settle(morning, mark, log, false)) == (log, mark, replay(mark, log))
      }
    }
  }
}
