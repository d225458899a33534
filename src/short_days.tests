// When late arrivals and pickups make a `short_days`, and when they set a day aside instead.
// October 27 is the 40th school day.
import server/scenarios
import ./school { School, school_days, thirty_names, with_class_of_six, with_class_of_thirty }

with scenarios

const six_days = school_days("09-02", "09-09")

// The last arrival and the last pickup are at these times.
pub fn cut_cys_days_short(school: School, arrival: Str = "09:30", pickup: Str = "15:00") {
  for date in ["09-07", "09-14"] { school.record_movement("Cy", date, "arrival", "09:30") }
  for date in ["09-11", "09-18"] { school.record_movement("Cy", date, "pickup", "15:00") }
  school.record_movement("Cy", "09-21", "arrival", arrival)
  school.record_movement("Cy", "09-25", "pickup", pickup)
}

test "losing half an hour on six days is listed, but not if one is only ten minutes signed out" {
  with_class_of_six(school => {
    cut_cys_days_short(school)
    expect school.listed("09-25") == ["Cy short_days 6: 09-07 09-11 09-14 09-18 09-21 09-25"]
    school.record_movement("Cy", "09-18", "arrival", "15:10")
    expect school.listed("09-25").is_empty()
  })
}

test "29 minutes don't cut a day short" {
  (arrival, pickup) = each(("09:29", "15:00"), ("09:30", "15:01"))
  with_class_of_six(school => {
    cut_cys_days_short(school, arrival, pickup)
    expect school.listed("09-25").is_empty()
  })
}

fn with_adas_five_late_days(run: fn(School)) {
  with_class_of_thirty(school => {
    for date in six_days[..5] { school.record_movement("Ada", date, "arrival", "09:40") }
    run(school)
  })
}

test "a day when the whole class went home early is set aside" {
  (time, afternoon) = each(("09:30", "unmarked"), ("13:10", "present"))
  with_adas_five_late_days(school => {
    school.mark_half(thirty_names, "10-27", "afternoon", afternoon)
    for name in thirty_names { school.record_movement(name, "10-27", "pickup", time) }
    expect school.listed("10-27").is_empty()
    expect school.set_aside("10-27") == ["2026-10-27: 30 of 30"]
  })
}

test "a late bus sets its days aside and hides no other pattern, and they may be followed up" {
  with_class_of_thirty(school => {
    for date in six_days {
      for name in thirty_names { school.record_movement(name, date, "arrival", "09:40") }
    }

    school.mark(["Ada"], ["10-12", "10-19", "10-26"], "absent")
    expect school.listed("10-27") == ["Ada repeated_weekday 3: 10-12 10-19 10-26"]
    expect school.set_aside("10-27") == six_days.map(date => "2026-{date}: 30 of 30")
    expect school.follow_up("Ada", ["09-02"]).status() == 201
  })
}

test "children who were late and children who were absent add up to a third of the class" {
  with_adas_five_late_days(school => {
    for name in thirty_names[..5] { school.record_movement(name, "10-27", "arrival", "09:40") }
    school.mark(thirty_names[5..10], ["10-27"], "absent")
    expect school.listed("10-27").is_empty()
    expect school.set_aside("10-27") == ["2026-10-27: 10 of 30"]
  })
}

test "a child who was both late and absent is only out once" {
  with_adas_five_late_days(school => {
    for name in thirty_names[..5] { school.record_movement(name, "10-27", "arrival", "09:40") }
    school.mark(thirty_names[5..9], ["10-27"], "absent")
    school.mark_half(["Ada"], "10-27", "afternoon", "absent")
    expect school.listed("10-27") == ["Ada short_days 6: 09-02 09-03 09-04 09-07 09-08 10-27"]
    expect school.set_aside("10-27").is_empty()
  })
}

fn School.sign_out(self, name: Str, dates: [Text], from: Str, until: Str) {
  for date in dates {
    @record_movement(name, date, "pickup", from)
    @record_movement(name, date, "arrival", until)
  }
}

fn short_days(name: Str, dates: [Text]) -> Text {
  "{name} short_days {dates.size}: {dates.join(" ")}"
}

test "a child who is signed out for nearly all of every day is listed" {
  with_class_of_thirty(school => {
    every_day = school_days("09-02", "10-27")
    school.sign_out("Ben", every_day, "09:05", "13:00")
    school.sign_out("Ben", every_day, "13:05", "15:25")
    expect every_day.size == 40 and school.listed("10-27") == [short_days("Ben", every_day)]
  })
}

test "time signed out adds up within a half day, and only between its bells" {
  with_class_of_thirty(school => {
    school.sign_out("Ada", six_days, "10:00", "10:30")
    school.sign_out("Ben", six_days, "10:00", "10:29")
    school.sign_out("Cy", six_days, "10:00", "10:15")
    school.sign_out("Cy", six_days, "11:00", "11:15")
    school.sign_out("Dee", six_days, "11:45", "13:15")
    for name in thirty_names[..4] {
      expect school.totals(name, "09-02", "10-27") == [80, 0, 0, 0]
    }

    expect school.listed("10-27").sorted()
      == [short_days("Ada", six_days), short_days("Cy", six_days)]

    expect school.follow_up("Ada", ["09-02"]).status() == 201
    refusal = school.follow_up("Ben", ["09-02"])
    expect refusal.status() == 409 and refusal.text_at("error") == "not_missed"
  })
}

test "going home at lunch cuts an unmarked afternoon short, but not an absent one" {
  with_class_of_thirty(school => {
    for date in six_days {
      for name in ["Ada", "Ben"] { school.record_movement(name, date, "pickup", "12:00") }
      school.mark_half(["Ada"], date, "afternoon", "unmarked")
    }

    expect school.totals("Ada", "09-02", "10-27") == [74, 0, 0, 6]
      and school.totals("Ben", "09-02", "10-27") == [74, 0, 6, 0]
    expect school.listed("10-27") == [short_days("Ada", six_days)]
  })
}

test "a wholly unmarked day can be cut short, but is no pattern's date" {
  with_adas_five_late_days(school => {
    school.mark(thirty_names, ["10-27"], "unmarked")
    school.record_movement("Ada", "10-27", "pickup", "08:45")
    expect school.totals("Ada", "09-02", "10-27") == [78, 0, 0, 2]
      and school.listed("10-27").is_empty()
    expect school.follow_up("Ada", ["10-27"]).status() == 201

    for name in thirty_names[1..10] { school.record_movement(name, "10-27", "pickup", "08:45") }
    expect school.set_aside("10-27") == ["2026-10-27: 10 of 30"]
  })
}
