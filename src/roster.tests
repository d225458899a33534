import ./samples { on, enrollment_in }

test "a child is in a class from the first day of their enrollment through the last" {
  enrollments: Enrollments = [
    enrollment_in("oak", "2027-01-04", "2027-01-29"),
    enrollment_in("elm", "2027-02-08"),
  ]
  pupil = Pupil { name: "Ada", household: none, guardians: [], enrollments }
  expect pupil.class_on(on(each("2027-01-03", "2027-01-30", "2027-02-07"))) is none
  expect pupil.class_on(on(each("2027-01-04", "2027-01-29"))) == "oak"
  expect pupil.class_on(on(each("2027-02-08", "9999-12-31"))) == "elm"
}

test "a child can't be in two classes at once" {
  january = enrollment_in("oak", "2027-01-04", "2027-01-29")
  expect are_in_order([]) and are_in_order([january, enrollment_in("elm", "2027-01-30")])
  expect not are_in_order([january, enrollment_in("elm", "2027-01-29")])
  expect not are_in_order([enrollment_in("elm", "2026-09-01"), january])
}

test "a child is enrolled between two dates just if they're in a class on one of those days" {
  both = [enrollment_in("oak", "2027-01-05", "2027-01-06"), enrollment_in("elm", "2027-01-09")]
  enrollments: Enrollments = copy both[..each(0..=2)]
  pupil = Pupil { name: "Ada", household: none, guardians: [], enrollments }
  days = on("2027-01-03").through(on("2027-01-10"))
  for first in days {
    for last in days {
      expect pupil.is_enrolled_between(first, last)
        == days.any(date => first <= date <= last and pupil.class_on(date) is not none)
    }
  }
}
