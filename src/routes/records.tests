import server/scenarios
import /src/school { with_class_of_thirty, with_school }

with scenarios

test "a parent reads their own child's record, which stops at today" {
  with_school(school => {
    school.mark(["Ada"], ["2027-01-04"], "absent")
    school.mark(["Ada", "Ben"], ["2027-03-01"], "present")
    for query in ["", "?from=2026-09-01&to=2027-07-31"] {
      record = school.parent.client.get(school.path("Ada", "attendance{query}"))
      expect record.text_at("to") == "2027-03-01" and record.int_at("days.size") == 41
      expect record.json_at("totals") == `{"present":2,"excused":0,"unexplained":2,"unmarked":78}`
    }

    expect school.parent.client.get(school.path("Ben", "attendance")).status() == 404
  })
}

test "a closure that's entered afterward takes its day out, until it's removed" {
  with_school(school => {
    school.mark(["Ada"], ["2027-01-13"], "absent")
    path = school.path("Ada", "attendance?from=2027-01-13&to=2027-01-13")
    snow = school.office.post(
      "/closures",
      `{"first":"2027-01-13","last":"2027-01-13","kind":"unplanned"}`,
    )
    expect school.office.get(path).json_at("totals") == json.encode(Totals {})
    expect school.office.delete("/closures/{snow.text_at("id")}").status() == 204
    expect school.office.get(path).json_at("totals") == json.encode(Totals { unexplained: 2 })
  })
}

test "a range can't be backward, in the future or endless" {
  with_school(school => {
    for query in [
      "from=2027-02-02&to=2027-02-01", "from=2027-03-02", "from=0001-01-01", "to=0000-01-01",
    ] {
      expect school.office.get(school.path("Ada", "attendance?{query}")).status() == 400
    }
  })
}

test "a record covers at most 4,000 days" {
  (from, status) = each(("2015-11-15", 200), ("2015-11-14", 400))
  with_class_of_thirty(school => {
    path = school.path("Ada", "attendance?from={from}&to=2026-10-27")
    expect school.office.get(path).status() == status
  })
}
