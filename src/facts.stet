// What teachers, the office and parents report, and how it settles one half day for one child.
import json { Json }
import time { Date, TimeOfDay }
import ./calendar { Hours, Session, time_between }

pub type Mark = present | absent

// A child's marks for one day.
pub data Marks { morning: Mark? = none, afternoon: Mark? = none }

pub fn Marks.get(self, session: Session) -> Mark? {
  match session {
    :morning => @morning
    :afternoon => @afternoon
  }
}

pub fn Marks.set(edit self, session: Session, mark: Mark?) {
  match session {
    :morning => @morning = mark
    :afternoon => @afternoon = mark
  }
}

// A late arrival or a pickup, as the office recorded it.
pub type Direction = arrival | pickup
pub data Movement { kind: Direction, time: TimeOfDay }

pub type NoteText = Text where not it.is_blank() and it.size <= 4_000, "must have 1 to 4000 bytes"

// An explanation for any absence from `first` through `last`, or in one half of each of those days.
pub data Note { author: Text, first: Date, last: Date, session: Session?, text: NoteText }

pub fn Note.covers(self, date: Date, session: Session) -> Bool {
  @first <= date <= @last and (@session else session) == session
}

pub type Status = present | excused | unexplained | unmarked
pub Status is Json

pub fn Status.is_absent(self) -> Bool { self is :excused | :unexplained }

// `conflict` means that the office's record overruled the teacher's mark, so one of them is wrong.
pub data Outcome { status: Status, late: Bool, conflict: Bool, is_cut_short: Bool = false }
pub Outcome is Json { skip is_cut_short }

// A stay is an arrival and the very next movement, if that's a pickup. A pickup comes before an
// arrival at the same time, so a movement that ties with either end isn't between them.
pub spec fn has_stay_over(hours: Hours, movements: [Movement]) -> Bool {
  any came in movements {
    came.kind is :arrival and came.time <= hours.starts and any left in movements {
      left.kind is :pickup
        and hours.ends <= left.time
        and every other in movements { other.time <= came.time or left.time <= other.time }
    }
  }
}

spec fn Movement.ms(self) -> Int { @time.ms_since_midnight() }

// A child is signed out from a pickup until their next arrival, if there is one.
spec fn is_signed_out(movements: [Movement], ms: Int) -> Bool {
  any left in movements {
    left.kind is :pickup
      and left.ms() <= ms
      and every came in movements { not (came.kind is :arrival and left.ms() <= came.ms() <= ms) }
  }
}

// Goes through the milliseconds from `from` up to `to`, which are counted from midnight.
spec fn ms_signed_out(movements: [Movement], from: Int, to: Int) -> Int {
  decreases to - from

  if to <= from { return 0 }
  ms_signed_out(movements, from, to - 1) + if is_signed_out(movements, to - 1) { 1 } else { 0 }
}

// `movements` are all of the child's for that day, in any order.
pub fn settle(hours: Hours, mark: Mark?, movements: [Movement], has_note: Bool) -> Outcome {
  // An unmarked register never makes a child absent, and a marked one is never ignored.
  claim if mark is none {
    result.status is :present | :unmarked
  } else {
    result.status is not :unmarked
  }

  // A child whom the office saw during the half day is present.
  claim if any seen in movements { hours.starts < seen.time < hours.ends } {
    result.status is :present
  }

  // So is one whose stay covers it, whatever the register says.
  claim if has_stay_over(hours, movements) {
    result.status is :present and result.conflict == (mark is some(:absent))
  }

  // A child who was marked present is only absent if someone had picked them up.
  claim if mark is some(:present) and result.status is not :present {
    any left in movements { left.kind is :pickup and left.time <= hours.starts }
  }

  // A child who wasn't marked present is only so by a stay, or by a record from those hours.
  claim if mark is not some(:present) and result.status is :present {
    has_stay_over(hours, movements)
      or any seen in movements { hours.starts <= seen.time <= hours.ends }
  }

  claim if has_note { result.status is not :unexplained } else { result.status is not :excused }

  // It's cut short just if they were 30 minutes late, or else weren't absent, but were signed out
  // for 30 minutes of it in all.
  spec starts = hours.starts.ms_since_midnight()
  spec half_an_hour = 30 * 60_000
  spec came_soon = any came in movements {
    came.kind is :arrival and starts < came.ms() < starts + half_an_hour
  }

  claim result.is_cut_short
    == ((result.late and not came_soon)
      or (result.status is :present | :unmarked
        and ms_signed_out(movements, starts, hours.ends.ms_since_midnight()) >= half_an_hour))

  settled = settled_mark(hours, mark, movements)
  status = status_of(settled, has_note)
  Outcome {
    status,
    late: movements.any(came => came.is_late(hours, movements)),
    conflict: mark is not none and settled != mark,
    is_cut_short: cuts_short(hours, status, movements),
  }
}

pub proof fn a_note_only_excuses(hours: Hours, mark: Mark?, movements: [Movement]) {
  claim match settle(hours, mark, movements, false).status {
    :unexplained => settle(hours, mark, movements, true).status is :excused
    other => settle(hours, mark, movements, true).status == other
  }
}

table status_of(settled: Mark?, has_note: Bool) -> Status {
  some(:present) | _     => :present
  some(:absent)  | true  => :excused
  some(:absent)  | false => :unexplained
  none           | _     => :unmarked
}

// The office's records have times, so they can overrule a mark. But they can't stand in for a
// missing one to make a child absent.
fn settled_mark(hours: Hours, mark: Mark?, movements: [Movement]) -> Mark? {
  if movements.any(movement => movement.shows_presence(hours)) { return :present }
  if stayed_throughout(hours, movements) { return :present }
  if mark is not none and had_left(hours, movements) { return :absent }
  mark
}

// A child who arrives as a half day ends, or leaves as it starts, has had none of it.
fn Movement.shows_presence(self, hours: Hours) -> Bool {
  match @kind {
    :arrival => hours.starts <= @time < hours.ends
    :pickup => hours.starts < @time <= hours.ends
  }
}

// If a pickup and an arrival have the same time, the pickup came first, so the child is in school.
fn Movement.order(self) -> (TimeOfDay, Bool) { (@time, @kind is :arrival) }

fn Movement.is_before(self, other: Movement) -> Bool { @order() < other.order() }

// Whether the child was signed in by the first bell, and their next movement was a pickup that came
// no earlier than the second.
fn stayed_throughout(hours: Hours, movements: [Movement]) -> Bool {
  claim result == has_stay_over(hours, movements)

  earlier = movements.filter(movement => movement.time <= hours.starts)
  later = movements.filter(movement => movement.time > hours.starts)
  came = earlier.max_by(movement => movement.order()) else return false
  left = later.min_by(movement => movement.order()) else return false
  came.kind is :arrival and left.kind is :pickup and left.time >= hours.ends
}

// Whether the child was picked up before these hours, and didn't arrive again for them.
fn had_left(hours: Hours, movements: [Movement]) -> Bool {
  movements.any(left => {
    left.kind is :pickup
      and left.time <= hours.starts
      and not movements.any(
        came => came.kind is :arrival and left.is_before(came) and came.time < hours.ends
      )
  })
}

// Returning from an appointment in the same half day isn't being late.
fn Movement.is_late(self, hours: Hours, movements: [Movement]) -> Bool {
  @kind is :arrival
    and hours.starts < @time < hours.ends
    and not movements.any(earlier => earlier.shows_presence(hours) and earlier.is_before(self))
}

const min_time_lost = 30m

// Lateness and time signed out don't add up, and an absent half day is missed instead.
fn cuts_short(hours: Hours, status: Status, movements: [Movement]) -> Bool {
  if movements.is_empty() or status.is_absent() { return false }
  came_much_later = movements.any(came => {
    came.is_late(hours, movements) and time_between(hours.starts, came.time) >= min_time_lost
  })

  came_much_later or time_signed_out(hours, movements) >= min_time_lost
}

// Adds up the part of these hours that lies between each pickup and whatever comes next.
fn time_signed_out(hours: Hours, movements: [Movement]) -> Duration {
  claim result == Duration.from_ms(
    ms_signed_out(movements, hours.starts.ms_since_midnight(), hours.ends.ms_since_midnight())
  )

  log = movements.sorted_by(movement => movement.order())
  (starts, ends) = (hours.starts.ms_since_midnight(), hours.ends.ms_since_midnight())
  var total = 0, since = starts, signed_out = false
  for done, movement in log {
    invariant since == if done == 0 { starts } else { max(starts, min(log[done - 1].ms(), ends)) }
    invariant signed_out == (done > 0 and log[done - 1].kind is :pickup)
    invariant total == ms_signed_out(movements, starts, since)

    until = movement.time.ms_since_midnight().clamp(starts, ends)
    prove every ms in since..until { is_signed_out(movements, ms) == signed_out } by {
      latest_decides(movements, log, done, ms)
    }

    proof adds_a_stretch(movements, starts, since, until, signed_out)
    if signed_out { total += until - since }
    since = until
    signed_out = movement.kind is :pickup
  }

  proof adds_a_stretch(movements, starts, since, ends, signed_out)
  if signed_out { total += ends - since }
  Duration.from_ms(total)
}

// Between two movements of a log that's in order, the earlier one says where the child is.
proof fn latest_decides(movements: [Movement], log: [Movement], done: Int, ms: Int) {
  require is_permutation(log, movements), 0 <= done <= log.size
  require every j in 0..log.size {
    every i in 0..j { log[i].order() <= log[j].order() }
  }

  require done == 0 or log[done - 1].ms() <= ms, done == log.size or ms < log[done].ms()
  claim is_signed_out(movements, ms) == (done > 0 and log[done - 1].kind is :pickup)
}

proof fn adds_a_stretch(
  movements: [Movement],
  from: Int,
  since: Int,
  until: Int,
  signed_out: Bool,
) {
  require from <= since <= until
  require every ms in since..until { is_signed_out(movements, ms) == signed_out }
  claim ms_signed_out(movements, from, until)
    == ms_signed_out(movements, from, since) + if signed_out { until - since } else { 0 }
  decreases until - since

  if since < until {
    adds_a_stretch(movements, from, since, until - 1, signed_out)
  }
}
