// How late arrivals and pickups count toward patterns, in a class of 30. Reports are as of October
// 27, which is the 40th school day.
import server/scenarios
import ./autumn { Autumn, school_days, thirty_names, with_class_of_thirty }
import ./forms { movement_form }

with scenarios

const six_days = school_days("09-02", "09-09")

// Each day that's set aside, as in "2026-10-27: 10 of 30".
fn Autumn.set_aside(self) -> List<Text> {
  report = @report("10-27")
  List.filled_by(report.int_at("set_aside.size"), i => {
    (out, enrolled) = (report.int_at("set_aside.{i}.out"), report.int_at("set_aside.{i}.enrolled"))
    "{report.text_at("set_aside.{i}.date")}: {out} of {enrolled}"
  })
}

fn with_adas_five_late_days(run: fn(Autumn)) {
  with_class_of_thirty(oak => {
    for date in six_days[..5] { oak.record_movement("Ada", date, "arrival", "09:40") }
    run(oak)
  })
}

test "a day when the whole class went home early is set aside" {
  (time, afternoon) = each(("09:30", "unmarked"), ("13:10", "present"))
  with_adas_five_late_days(oak => {
    oak.mark_half(thirty_names, "10-27", "afternoon", afternoon)
    for name in thirty_names { oak.record_movement(name, "10-27", "pickup", time) }
    expect oak.listed("10-27").is_empty()
    expect oak.set_aside() == ["2026-10-27: 30 of 30"]
  })
}

test "children who were late and children who were absent add up to a third of the class" {
  with_adas_five_late_days(oak => {
    for name in thirty_names[..5] { oak.record_movement(name, "10-27", "arrival", "09:40") }
    oak.mark(thirty_names[5..10], ["10-27"], "absent")
    expect oak.listed("10-27").is_empty()
    expect oak.set_aside() == ["2026-10-27: 10 of 30"]
  })
}

test "a child who was both late and absent is only out once" {
  with_adas_five_late_days(oak => {
    for name in thirty_names[..5] { oak.record_movement(name, "10-27", "arrival", "09:40") }
    oak.mark(thirty_names[5..9], ["10-27"], "absent")
    oak.mark_half(["Ada"], "10-27", "afternoon", "absent")
    expect oak.listed("10-27") == ["Ada short_days 6: 09-02 09-03 09-04 09-07 09-08 10-27"]
    expect oak.set_aside().is_empty()
  })
}

// The child's present, excused, unexplained and unmarked half days.
fn Autumn.totals(self, name: Str) -> List<Int> {
  record = @head.get(@path(name, "attendance?to=2026-10-27"))
  ["present", "excused", "unexplained", "unmarked"].map(status => record.int_at("totals.{status}"))
}

fn adas_long_absence(dates: [Text]) -> Text { "Ada long_absence 1: {dates.join(" ")}" }

test "an afternoon that's cut short doesn't end a long absence" {
  (time, is_back) = each(("15:25", false), ("13:30", false), ("13:29", true))
  with_class_of_thirty(oak => {
    away = school_days("09-09", "10-27")
    oak.mark(["Ada"], away, "absent")
    oak.record_movement("Ada", "10-27", "arrival", time)
    expect away.size == 35 and oak.totals("Ada") == [11, 0, 69, 0]
    expect oak.listed("10-27") == if is_back { [] } else { [adas_long_absence(away)] }
  })
}

test "one whole half day ends a long absence, and two that are cut short don't" {
  with_class_of_thirty(oak => {
    away = school_days("09-09", "10-26")
    oak.mark(["Ada"], away, "absent")
    oak.record_movement("Ada", "10-27", "arrival", "09:40")
    expect oak.listed("10-27").is_empty()
    oak.record_movement("Ada", "10-27", "pickup", "14:00")
    expect away.size == 34 and oak.listed("10-27") == [adas_long_absence(away)]
  })
}

test "on a set-aside day too, it takes a whole half day to end a long absence" {
  (time, is_back) = each(("09:30", false), ("13:10", true))
  with_class_of_thirty(oak => {
    away = school_days("09-09", "10-26")
    oak.mark(["Ada"], away, "absent")
    for name in thirty_names { oak.record_movement(name, "10-27", "pickup", time) }
    expect oak.set_aside() == ["2026-10-27: 30 of 30"]
    expect oak.listed("10-27") == if is_back { [] } else { [adas_long_absence(away)] }
  })
}

fn Autumn.sign_out(self, name: Str, dates: [Text], from: Str, until: Str) {
  for date in dates {
    @record_movement(name, date, "pickup", from)
    @record_movement(name, date, "arrival", until)
  }
}

fn short_days(name: Str, dates: [Text]) -> Text {
  "{name} short_days {dates.size}: {dates.join(" ")}"
}

test "a child who is signed out for nearly all of every day is listed" {
  with_class_of_thirty(oak => {
    every_day = school_days("09-02", "10-27")
    oak.sign_out("Ben", every_day, "09:05", "13:00")
    oak.sign_out("Ben", every_day, "13:05", "15:25")
    expect every_day.size == 40 and oak.listed("10-27") == [short_days("Ben", every_day)]
  })
}

test "time signed out adds up within a half day, and only between its bells" {
  with_class_of_thirty(oak => {
    oak.sign_out("Ada", six_days, "10:00", "10:30")
    oak.sign_out("Ben", six_days, "10:00", "10:29")
    oak.sign_out("Cy", six_days, "10:00", "10:15")
    oak.sign_out("Cy", six_days, "11:00", "11:15")
    oak.sign_out("Dee", six_days, "11:45", "13:15")
    for name in thirty_names[..4] { expect oak.totals(name) == [80, 0, 0, 0] }
    expect oak.listed("10-27").sorted() == [short_days("Ada", six_days), short_days("Cy", six_days)]

    expect oak.follow_up("Ada", ["09-02"]).status() == 201
    refusal = oak.follow_up("Ben", ["09-02"])
    expect refusal.status() == 409 and refusal.text_at("error") == "not_missed"
  })
}

test "going home at lunch cuts an unmarked afternoon short, but not an absent one" {
  with_class_of_thirty(oak => {
    for date in six_days {
      for name in ["Ada", "Ben"] { oak.record_movement(name, date, "pickup", "12:00") }
      oak.mark_half(["Ada"], date, "afternoon", "unmarked")
    }

    expect oak.totals("Ada") == [74, 0, 0, 6] and oak.totals("Ben") == [74, 0, 6, 0]
    expect oak.listed("10-27") == [short_days("Ada", six_days)]
  })
}

test "a wholly unmarked day can be cut short, but is no pattern's date" {
  with_adas_five_late_days(oak => {
    oak.mark(thirty_names, ["10-27"], "unmarked")
    oak.record_movement("Ada", "10-27", "pickup", "08:45")
    expect oak.totals("Ada") == [78, 0, 0, 2] and oak.listed("10-27").is_empty()
    expect oak.follow_up("Ada", ["10-27"]).status() == 201

    for name in thirty_names[1..10] { oak.record_movement(name, "10-27", "pickup", "08:45") }
    expect oak.set_aside() == ["2026-10-27: 10 of 30"]
  })
}

test "an arrival or a pickup in the small hours is refused" {
  with_class_of_thirty(oak => {
    path = oak.path("Ada", "movements")
    for (kind, time) in [("pickup", "03:15"), ("arrival", "05:59")] {
      refusal = oak.head.post(path, movement_form("2026-10-27", kind, time))
      expect refusal.status() == 409 and refusal.text_at("error") == "too_early"
    }

    expect oak.head.get(path).json_at("movements") == "[]" and oak.totals("Ada") == [80, 0, 0, 0]
    oak.record_movement("Ada", "10-27", "arrival", "06:00")
    oak.record_movement("Ada", "10-27", "pickup", "23:00")
  })
}
