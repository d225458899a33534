// When the report lists a child as a `long_absence`, and what ends one. October 27 is the 40th
// school day.
import server/scenarios
import ./school { school_days, thirty_names, with_class_of_six, with_class_of_thirty }

with scenarios

test "a child is listed from their fifth missed day, until they're back for a whole half day" {
  with_class_of_six(school => {
    school.mark(["Ada"], school_days("10-05", "10-30"), "absent")
    note = `{"first":"2026-10-05","last":"2026-10-30","text":"Unwell"}`
    expect school.head.post(school.path("Ada", "notes"), note).status() == 201
    expect school.listed("10-08").is_empty()
    expect school.listed("10-09") == ["Ada long_absence 1: 10-05 10-06 10-07 10-08 10-09"]

    school.mark(["Ada"], ["10-07"], "unmarked")
    expect school.listed("10-09").is_empty()
    expect school.listed("10-12") == ["Ada long_absence 1: 10-05 10-06 10-08 10-09 10-12"]

    school.record_movement("Ada", "10-13", "arrival", "14:00")
    expect school.listed("10-13") == ["Ada long_absence 1: 10-05 10-06 10-08 10-09 10-12 10-13"]
    school.record_movement("Ada", "10-13", "arrival", "13:15")
    expect school.listed("10-13").is_empty()
  })
}

test "a set-aside day isn't part of a long absence, but a whole day in school on it ends one" {
  with_class_of_six(school => {
    school.mark(["Ada"], school_days("10-05", "10-12"), "absent")
    school.mark(["Ben", "Cy"], ["10-07"], "absent")
    expect school.listed("10-09").is_empty()
    expect school.listed("10-12") == ["Ada long_absence 1: 10-05 10-06 10-08 10-09 10-12"]

    school.mark(["Ada"], ["10-07"], "present")
    school.mark(["Dee"], ["10-07"], "absent")
    expect school.listed("10-12").is_empty()
      and school.report("10-12").int_at("set_aside.size") == 1
  })
}

fn adas_long_absence(dates: [Text]) -> Text { "Ada long_absence 1: {dates.join(" ")}" }

test "an afternoon that's cut short doesn't end a long absence" {
  (time, is_back) = each(("15:25", false), ("13:30", false), ("13:29", true))
  with_class_of_thirty(school => {
    missed = school_days("09-09", "10-27")
    school.mark(["Ada"], missed, "absent")
    school.record_movement("Ada", "10-27", "arrival", time)
    expect missed.size == 35 and school.totals("Ada", "09-02", "10-27") == [11, 0, 69, 0]
    expect school.listed("10-27") == if is_back { [] } else { [adas_long_absence(missed)] }
  })
}

test "one whole half day ends a long absence, and two that are cut short don't" {
  with_class_of_thirty(school => {
    missed = school_days("09-09", "10-26")
    school.mark(["Ada"], missed, "absent")
    school.record_movement("Ada", "10-27", "arrival", "09:40")
    expect school.listed("10-27").is_empty()
    school.record_movement("Ada", "10-27", "pickup", "14:00")
    expect missed.size == 34 and school.listed("10-27") == [adas_long_absence(missed)]
  })
}

test "on a set-aside day too, it takes a whole half day to end a long absence" {
  (time, is_back) = each(("09:30", false), ("13:10", true))
  with_class_of_thirty(school => {
    missed = school_days("09-09", "10-26")
    school.mark(["Ada"], missed, "absent")
    for name in thirty_names { school.record_movement(name, "10-27", "pickup", time) }
    expect school.set_aside("10-27") == ["2026-10-27: 30 of 30"]
    expect school.listed("10-27") == if is_back { [] } else { [adas_long_absence(missed)] }
  })
}

test "on the sixth day of coming in for a little of each half, a long absence is short days" {
  with_class_of_thirty(school => {
    (missed, visits) = (school_days("09-09", "10-19"), school_days("10-20", "10-27"))
    school.mark(["Ada"], missed, "absent")
    for date in visits {
      school.record_movement("Ada", date, "arrival", "09:40")
      school.record_movement("Ada", date, "pickup", "14:00")
    }

    expect missed.size == 29 and school.listed("10-26") == [adas_long_absence(missed)]
    expect school.listed("10-27") == ["Ada short_days 6: 10-20 10-21 10-22 10-23 10-26 10-27"]
  })
}
