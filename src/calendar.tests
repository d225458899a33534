import ./samples { at, on, term_of }

fn closed(first: Str, last: Str, kind: ClosureKind, session: Session? = none) -> Closure {
  Closure { first: on(first), last: on(last), session, kind }
}

fn spring() -> Calendar {
  Calendar {
    terms: [term_of("2027-01-04", "2027-03-25")],
    closures: [
      closed("2027-02-15", "2027-02-19", :holiday),
      closed("2027-01-13", "2027-01-13", :unplanned),
      closed("2027-01-22", "2027-01-22", :holiday, :afternoon),
    ],
  }
}

fn open_sessions(date: Str) -> List<Session> {
  Session.all.filter(session => spring().hours(on(date), session) is not none)
}

test "school is open on a term's weekdays, including its first and last" {
  expect open_sessions(each("2027-01-04", "2027-02-12", "2027-02-22", "2027-03-25")).size == 2
}

test "school is closed out of term, at weekends and during closures" {
  date = each("2027-01-01", "2027-03-26", "2027-01-09", "2027-01-10", "2027-01-13", "2027-02-19")
  expect not spring().is_school_day(on(date))
}

test "a closure can be for half a day" {
  expect open_sessions("2027-01-22") == [:morning]
  expect spring().is_school_day(on("2027-01-22"))
}

test "a half day has the hours of its own term" {
  early = Hours { starts: at("08:00"), ends: at("11:00") }
  var year = spring()
  year.terms.push(Term { ..term_of("2027-04-12", "2027-07-16"), morning: early })
  expect year.hours(on("2027-04-12"), :morning) == early
  expect year.hours(on("2027-03-25"), :morning) == samples.morning
  expect year.hours(on("2027-03-25"), :afternoon) == samples.afternoon
}

test "holidays are the breaks in and around terms, but not weekends, snow days or half days" {
  expect spring().holidays(on("2026-12-28").through(on("2027-03-31"))) == [
    Holiday { day_before: none, day_after: on("2027-01-04") },
    Holiday { day_before: on("2027-02-12"), day_after: on("2027-02-22") },
    Holiday { day_before: on("2027-03-25"), day_after: none },
  ]
}

// Each of three weeks' days is open, or closed in one of the two ways.
test "which days are beside a holiday doesn't depend on the dates that are searched" (
  closed_days: [ClosureKind?; 15],
) {
  var school = Calendar { terms: [term_of("2027-01-04", "2027-01-22")], closures: [] }
  for i, closed_as in closed_days {
    date = samples.weekday_number(i)
    school.closures.push(Closure { first: date, last: date, kind: closed_as else continue })
  }

  month = on("2027-01-01").through(on("2027-01-25"))
  whole = school.holidays(month)
  for start in 0..month.size {
    for end in start..=month.size {
      dates = month[start..end]
      found = school.holidays(dates)
      expect found.filter_map(holiday => holiday.day_before)
        == whole.filter_map(holiday => holiday.day_before).filter(date => dates.has(date))
      expect found.filter_map(holiday => holiday.day_after)
        == whole.filter_map(holiday => holiday.day_after).filter(date => dates.has(date))
    }
  }
}
