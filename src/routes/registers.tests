import tasks
import server/scenarios { kill, start }
import /src/forms { class_form, marks_form }
import /src/school { with_school }

with scenarios

test "a register changes only the children and the half day that it names" {
  with_school(school => {
    (tess, path) = (school.teacher.client, school.register("2027-03-01", "morning"))
    posted = tess.post(path, marks_form([school.ids["Ada"]], "absent"))
    expect posted.text_at("pupils.0.settled.status") == "unexplained"
    expect posted.text_at("pupils.1.settled.status") == "unmarked"

    afternoon = school.register("2027-03-01", "afternoon")
    expect tess.get(afternoon).text_at("pupils.0.settled.status") == "unmarked"
    expect tess.post(afternoon, marks_form([school.ids["Ada"]], "present")).status() == 200
    expect tess.post(path, marks_form([school.ids["Ben"]], "present")).text_at("pupils.0.mark")
      == "absent"
  })
}

test "a mark can be corrected or taken back" {
  with_school(school => {
    for mark in ["present", "unmarked"] {
      school.mark(["Ada"], ["2027-03-01"], "absent")
      posted = school.office.post(
        school.register("2027-03-01", "morning"),
        marks_form([school.ids["Ada"]], mark),
      )
      expect posted.text_at("pupils.0.settled.status") == mark
    }
  })
}

test "a register with one bad line saves nothing" {
  with_school(school => {
    school.enroll("Cy", first: "2027-03-02")
    path = school.register("2027-03-01", "morning")
    for other in [school.ids["Cy"], school.ids["Ada"], "nobody"] {
      refused = school.office.post(path, marks_form([school.ids["Ada"], other], "absent"))
      expect refused.text_at("error") == "not_on_roll"
    }

    expect not school.office.get(path).contains("absent")
  })
}

test "a register is for an open half day that has come, in the school's time zone" {
  with_school(school => {
    form = marks_form([school.ids["Ada"]], "absent")
    expect school.office.post(school.register("2027-02-28", "morning"), form).text_at("error")
      == "school_closed"
    expect school.office.post(school.register("2027-03-02", "morning"), form).text_at("error")
      == "future_date"

    kill()
    start(["TIME_ZONE=Pacific/Honolulu"])  // It's still Sunday there.
    expect school.office.post(school.register("2027-03-01", "morning"), form).text_at("error")
      == "future_date"
  })
}

test "a teacher who leaves a class loses its registers, and parents never have them" {
  with_school(school => {
    expect school.office.put("/classes/{school.oak}", class_form("Oak", [])).status() == 200
    path = school.register("2027-03-01", "morning")
    for client in [school.teacher.client, school.parent.client] {
      expect client.get(path).status() == 403
      expect client.post(path, marks_form([school.ids["Ada"]], "present")).status() == 403
    }
  })
}

test "marks that are posted at the same time are all kept" {
  with_school(school => {
    paths = ["morning", "afternoon"].map(session => school.register("2027-03-01", session))
    pupils = [school.ids["Ada"], school.ids["Ben"]]
    clients = [school.teacher.client, school.office]
    statuses = simulate(only: [], () => tasks.map_index(4, i => {
      clients[i % 2].post(paths[i % 2], marks_form([pupils[i / 2]], "absent")).status()
    }))

    expect statuses.all(status => status == 200)
    for path in paths { expect school.office.get(path).body.count("absent") == 2 }
  })
}
