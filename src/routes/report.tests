import server/scenarios
import /src/forms { term_form }
import /src/samples
import /src/school {
  School, dates_at, school_days, with_autumn, with_class_of_six, with_class_of_thirty, with_school,
}
import /src/short_days { cut_cys_days_short }

with scenarios

const mondays: List<Text> = ["2027-02-01", "2027-02-08", "2027-02-22"]

fn miss_mondays(school: School, names: [Text]) {
  school.mark(names, ["2027-02-02", "2027-02-09"], "present")
  school.mark(names, mondays, "absent")
}

test "the principal alone gets patterns, with the dates behind each" {
  with_school(school => {
    miss_mondays(school, ["Ada", "Ben"])
    report = school.head.get("/patterns?limit=1")
    expect report.int_at("found") == 2 and report.int_at("patterns.size") == 1
    expect report.text_at("patterns.0.kind") == "repeated_weekday"
    expect report.text_at("patterns.0.weekday") == "monday"
    expect report.json_at("patterns.0.dates") == json.encode(mondays)
    expect report.text_at("patterns.0.pupils.0.name") == "Ada"
    expect school.head.get("/patterns?as_of=2027-02-21").int_at("found") == 0
    for client in [school.office, school.teacher.client, school.parent.client] {
      expect client.get("/patterns").status() == 403
    }
  })
}

test "a report's limit is from 1 to 1,000, and it stops at today" {
  with_class_of_thirty(school => {
    expect [0, 1, 1_000, 1_001].map(limit => school.report("10-27", "&limit={limit}").status())
      == [400, 200, 200, 400]
    expect school.report("9999-12-31").body == school.head.get("/patterns").body
  })
}

test "a late arrival that's entered afterward ends a pattern" {
  with_school(school => {
    miss_mondays(school, ["Ada"])
    school.record_movement("Ada", mondays[0], "arrival", "09:15")
    expect school.head.get("/patterns").int_at("found") == 1  // The afternoon is still absent.

    school.mark_half(["Ada"], mondays[0], "afternoon", "present")
    expect school.head.get("/patterns").int_at("found") == 0
  })
}

test "a whole day's stay that's entered afterward ends a pattern" {
  with_school(school => {
    miss_mondays(school, ["Ada"])
    for (kind, time, found) in [("arrival", "08:55", 1), ("pickup", "15:45", 0)] {
      school.record_movement("Ada", mondays[0], kind, time)
      expect school.head.get("/patterns").int_at("found") == found
    }
  })
}

test "a class-wide day is set aside from patterns, but stays in the child's record" {
  with_school(school => {
    miss_mondays(school, ["Ada"])
    school.enroll("Cy")
    school.mark(["Ben", "Cy"], [mondays[1]], "absent")
    report = json.decode<ReportView>(school.head.get("/patterns").body)
    expect report.found == 0
    expect report.set_aside
      == [SetAsideView { date: samples.on(mondays[1]), class: school.oak, out: 3, enrolled: 3 }]
    expect school.halves("Ada", mondays[1]) == "unexplained unexplained"
  })
}

test "the office's households and closures lead to their patterns" {
  with_school(school => {
    _ = school.office.post(
      "/closures",
      `{"first":"2027-02-15","last":"2027-02-19","kind":"holiday"}`,
    )
    twins: List<Text> = ["Cy", "Di"]
    for name in twins { school.enroll(name, household: "Okafor") }
    school.mark(twins, ["2027-01-04", "2027-01-20", "2027-02-12"], "absent")
    school.mark(twins, ["2027-01-05", "2027-01-21"], "present")
    report = json.decode<ReportView>(school.head.get("/patterns").body)
    expect report.patterns.map(pattern => (pattern.kind, pattern.pupils.size, pattern.dates.size))
      == [("siblings_together", 2, 3), ("stretched_holidays", 1, 2), ("stretched_holidays", 1, 2)]
  })
}

test "siblings who miss afternoons together are a pattern, and those who leave early aren't" {
  (time, misses_afternoon) = each(("14:00", false), ("12:30", true))
  with_class_of_thirty(school => {
    for name in ["Ada", "Ben"] {
      school.rewrite(name, child => child.household = "Okafor")
      for date in ["09-08", "09-16", "09-24"] { school.record_movement(name, date, "pickup", time) }
    }

    if misses_afternoon {
      expect school.listed("10-27") == ["Ada siblings_together 3: 09-08 09-16 09-24"]
      expect school.report("10-27").text_at("patterns.0.pupils.1.name") == "Ben"
    } else {
      expect school.listed("10-27").is_empty()
    }
  })
}

test "unmarked mornings after two holidays don't make the afternoons a pattern" {
  with_school(school => {
    office = copy school.office
    expect office.post("/terms", term_form("2026-09-28", "2026-12-18")).status() == 201
    for (first, last) in [("2026-10-02", "2026-10-02"), ("2026-10-26", "2026-10-30")] {
      holiday = json.object().put("first", first).put("last", last).put("kind", "holiday")
      expect office.post("/closures", holiday.finish()).status() == 201
    }

    school.enroll("Cy", first: "2026-09-28")
    record = office.get(school.path("Cy", "attendance?to=2026-11-06"))
    for i in 0..record.int_at("days.size") {
      school.mark(["Cy"], [record.text_at("days.{i}.date")], "present")
    }

    for (morning, found) in [("present", 0), ("unmarked", 0), ("absent", 1)] {
      for date in ["2026-10-05", "2026-11-02"] {
        school.mark_half(["Cy"], date, "morning", morning)
        school.mark_half(["Cy"], date, "afternoon", "absent")
      }

      expect school.head.get("/patterns?as_of=2026-11-06").int_at("found") == found
    }
  })
}

test "missing a holiday's eve counts from that day on, and not just once the weekend is over" {
  with_school(school => {
    half_term = `{"first":"2027-02-15","last":"2027-02-19","kind":"holiday"}`
    expect school.office.post("/closures", half_term).status() == 201
    school.mark(["Ada"], ["2027-01-05"], "present")
    school.mark(["Ada"], ["2027-01-04", "2027-02-12"], "absent")

    found = [11, 12, 13, 14, 15].map(day => {
      school.head.get("/patterns?as_of=2027-02-{day}").int_at("found")
    })

    expect found == [0, 1, 1, 1, 1]
  })
}

test "missing the day after a holiday counts for as long as that day is in the report's year" {
  with_school(school => {
    expect school.office.post("/terms", term_form("2026-02-23", "2026-07-17")).status() == 201
    school.enroll("Cy", first: "2026-02-23")
    school.mark(["Cy"], ["2026-02-24"], "present")
    school.mark(["Cy"], ["2026-02-23", "2026-07-17"], "absent")

    // The year that ends on the 22nd begins on 2026-02-23.
    found = [19, 20, 21, 22, 23].map(day => {
      school.head.get("/patterns?as_of=2027-02-{day}").int_at("found")
    })

    expect found == [1, 1, 1, 1, 0]
  })
}

fn School.unmarked(self, as_of: Str) -> Text {
  @report(as_of).json_at("unmarked").replace(@oak, "oak")
}

test "a class whose teacher marks only the absences has no patterns, but is listed as unmarked" {
  with_autumn(school => {
    for name in ["Ada", "Ben"] { school.enroll(name) }
    school.mark(["Ada"], ["09-07", "09-14", "09-21", "09-28", "10-05", "10-12", "10-19"], "absent")
    expect school.report("10-20").int_at("found") == 0
    expect school.unmarked("10-20") == `[{"class":"oak","unmarked":126,"half_days":140}]`
    expect school.unmarked("11-06") == `[{"class":"oak","unmarked":148,"half_days":160}]`
  })
}

test "a class is listed while at least a tenth of its half days are unmarked" {
  with_autumn(school => {
    school.enroll("Cy")
    school.mark(["Cy"], ["09-02", "09-04", "09-07", "09-08", "09-09"], "present")
    school.mark_half(["Cy"], "09-03", "afternoon", "present")
    expect school.unmarked("09-01") == "[]"
    expect school.unmarked("09-08") == `[{"class":"oak","unmarked":1,"half_days":10}]`
    expect school.unmarked("09-09") == "[]"
  })
}

test "the most unmarked classes come first, then by id, and the limit cuts none" {
  with_school(school => {
    others = ["Elm", "Ash"].map(name => school.add_class(name))
    for class in others.sorted().reversed() { school.enroll("Child in {class}", class: class) }
    report = school.head.get("/patterns?limit=1")
    listed =
      List.filled_by(report.int_at("unmarked.size"), i => report.text_at("unmarked.{i}.class"))
    expect listed == [school.oak] + others.sorted()
  })
}

const bens_days: List<Text> = [
  "09-07", "09-08", "09-16", "09-17", "10-01", "10-02", "10-19", "10-20",
]

test "a child who misses 16 of 80 half days on four occasions is listed, and at 15 isn't" {
  with_class_of_six(school => {
    school.mark(["Ben"], bens_days, "absent")
    expect school.listed("10-27") == ["Ben frequent_absence 4: {bens_days.join(" ")}"]
    school.mark_half(["Ben"], "10-20", "afternoon", "present")
    expect school.listed("10-27").is_empty()
  })
}

fn counts(report: scenarios.Reply) -> (Int, Int) {
  (report.int_at("found"), report.int_at("followed_up"))
}

const dees_mondays: List<Text> = ["09-14", "09-21", "09-28"]

test "a pattern that's followed up makes room for the next, until it has a new date" {
  with_class_of_six(school => {
    school.mark(["Ada"], school_days("10-21", "10-30"), "absent")
    school.mark(["Ben"], bens_days, "absent")
    cut_cys_days_short(school)
    school.mark(["Dee"], dees_mondays, "absent")
    expect school.listed("10-27").map(line => Text(line.cut(':').0)) == [
      "Ada long_absence 1",
      "Ben frequent_absence 4",
      "Cy short_days 6",
      "Dee repeated_weekday 3",
    ]

    expect school.follow_up("Ada", school_days("10-21", "10-27")).status() == 201
    short_list = school.report("10-27", "&limit=1")
    expect short_list.text_at("patterns.0.pupils.0.name") == "Ben" and counts(short_list) == (3, 1)
    expect short_list.int_at("patterns.size") == 1

    everything = school.report("10-27", "&all=true")
    expect everything.text_at("patterns.0.pupils.0.name") == "Ada" and counts(everything) == (4, 1)
    expect everything.json_at("patterns.0.pupils.0.new_dates") == "[]"
    expect counts(school.report("10-27", "&all=false")) == (3, 1)

    expect school.listed("10-28")[0] == "Ada long_absence 1: 10-21 10-22 10-23 10-26 10-27 10-28"
    expect dates_at(school.report("10-28"), "patterns.0.pupils.0.new_dates") == "10-28"

    expect school.follow_up("Ben", bens_days).status() == 201
    expect school.follow_up("Cy", ["09-07", "09-11", "09-14", "09-18", "09-21", "09-25"]).status()
      == 201
    expect school.listed("10-27") == ["Dee repeated_weekday 3: 09-14 09-21 09-28"]
  })
}

test "a correction or a withdrawal brings a pattern back, with all its dates" {
  with_class_of_six(school => {
    school.mark(["Dee"], dees_mondays, "absent")
    first = school.follow_up("Dee", dees_mondays).text_at("id")
    expect counts(school.report("09-30")) == (0, 1)

    school.mark(["Dee"], ["09-07"], "absent")
    expect school.listed("09-30") == ["Dee repeated_weekday 4: 09-07 09-14 09-21 09-28"]
    expect dates_at(school.report("09-30"), "patterns.0.pupils.0.new_dates") == "09-07"

    expect school.follow_up("Dee", ["09-07"]).status() == 201
    expect counts(school.report("09-30")) == (0, 1)
    scenarios.kill()
    scenarios.start([])
    expect counts(school.report("09-30")) == (0, 1)

    expect school.head.delete(school.path("Dee", "follow-ups/{first}")).status() == 204
    expect dates_at(school.report("09-30"), "patterns.0.pupils.0.new_dates") == "09-14 09-21 09-28"
  })
}

test "siblings stay on the list until each one's dates are followed up" {
  with_class_of_six(school => {
    for name in ["Eve", "Fay"] { school.rewrite(name, child => child.household = "Okafor") }
    dates: List<Text> = ["09-08", "09-16", "09-24"]
    school.mark(["Eve", "Fay"], dates, "absent")
    expect school.follow_up("Eve", dates).status() == 201
    expect school.listed("09-25") == ["Eve siblings_together 3: 09-08 09-16 09-24"]
    report = school.report("09-25")
    expect [0, 1].map(i => dates_at(report, "patterns.0.pupils.{i}.new_dates"))
      == ["", "09-08 09-16 09-24"]

    expect school.follow_up("Fay", dates).status() == 201
    expect counts(school.report("09-25")) == (0, 1)
  })
}
