// Classes, and who is in them.
import json { Json }
import time { Date }

pub type Name = Text where not it.is_blank() and it.size <= 200, "must have 1 to 200 bytes"

// `teachers` are the ids of the accounts that may mark the class's register.
pub data Class { name: Name, teachers: List<Text> }

// A child's time in one class, from `first` through `last`. It has no `last` while it goes on.
pub data Enrollment is Json { class: Text, first: Date, last: Date? = none }
  where first <= (last else first), "can't end before it starts"

fn Enrollment.includes(self, date: Date) -> Bool { @first <= date <= (@last else date) }

fn are_in_order(enrollments: [Enrollment]) -> Bool {
  every i in 1..enrollments.size {
    enrollments[i - 1].last is some(left) and left < enrollments[i].first
  }
}

// So a child is in at most one class on any day.
pub type Enrollments = List<Enrollment> where are_in_order(it), "must be in order, with no overlap"

// Pupils who have the same `household` are siblings. That doesn't go by `guardians`, which are the
// ids of accounts, because the families that matter most here may never make an account.
pub data Pupil { name: Name, household: Name?, guardians: List<Text>, enrollments: Enrollments }

pub spec fn Pupil.was_enrolled(self, date: Date) -> Bool {
  any enrollment in @enrollments {
    enrollment.first <= date and not (enrollment.last is some(left) and left < date)
  }
}

// Returns none if the child wasn't enrolled that day.
pub fn Pupil.class_on(self, date: Date) -> Str? {
  claim (result is not none) == @was_enrolled(date)
  claim if result is some(class) {
    any enrollment in @enrollments {
      enrollment.class == class
        and enrollment.first <= date
        and not (enrollment.last is some(left) and left < date)
    }
  }

  found = try @enrollments.first_where(enrollment => enrollment.includes(date))
  found.class
}

// Whether the child is enrolled on any date from `first` through `last`, even if school is closed.
pub fn Pupil.is_enrolled_between(self, first: Date, last: Date) -> Bool {
  claim result == any date: Date { first <= date <= last and @was_enrolled(date) }

  @enrollments.any(
    enrollment => max(enrollment.first, first) <= min(enrollment.last else last, last)
  )
}
