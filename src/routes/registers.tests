import tasks
import server/scenarios { kill, start }
import /src/forms { class_form, marks_form, pupil_form }
import /src/samples { stay_in }
import /src/scene { with_school }

with scenarios

test "a register changes only the children and the half day that it names" {
  with_school(school => {
    (tess, path) = (school.teacher.client, school.register("2027-03-01", "morning"))
    posted = tess.post(path, marks_form([school.ada], "absent"))
    expect posted.text_at("pupils.0.settled.status") == "unexplained"
    expect posted.text_at("pupils.1.settled.status") == "unmarked"

    afternoon = school.register("2027-03-01", "afternoon")
    expect tess.get(afternoon).text_at("pupils.0.settled.status") == "unmarked"
    expect tess.post(afternoon, marks_form([school.ada], "present")).status() == 200
    expect tess.post(path, marks_form([school.ben], "present")).text_at("pupils.0.mark") == "absent"
  })
}

test "a mark can be corrected or taken back" {
  with_school(school => {
    for mark in ["present", "unmarked"] {
      school.mark([school.ada], "2027-03-01", "absent")
      posted =
        school.office.post(school.register("2027-03-01", "morning"), marks_form([school.ada], mark))
      expect posted.text_at("pupils.0.settled.status") == mark
    }
  })
}

test "a register with one bad line saves nothing" {
  with_school(school => {
    newcomer = pupil_form("Cy", [], [stay_in(school.oak, "2027-03-02")])
    cy = school.office.post("/pupils", newcomer).text_at("id")
    path = school.register("2027-03-01", "morning")
    for other in [cy, school.ada, "nobody"] {
      refused = school.office.post(path, marks_form([school.ada, other], "absent"))
      expect refused.text_at("error") == "not_on_roll"
    }

    expect not school.office.get(path).contains("absent")
  })
}

test "a register is for an open half day that has come, in the school's time zone" {
  with_school(school => {
    form = marks_form([school.ada], "absent")
    expect school.office.post(school.register("2027-02-28", "morning"), form).text_at("error")
      == "school_closed"
    expect school.office.post(school.register("2027-03-02", "morning"), form).text_at("error")
      == "future_date"

    kill()
    start(["TIME_ZONE=Pacific/Honolulu"])  // It's still Sunday there.
    expect school.office.post(school.register("2027-03-01", "morning"), form).text_at("error")
      == "future_date"
  })
}

test "a teacher who leaves a class loses its registers, and parents never have them" {
  with_school(school => {
    expect school.office.put("/classes/{school.oak}", class_form("Oak", [])).status() == 200
    path = school.register("2027-03-01", "morning")
    for client in [school.teacher.client, school.parent.client] {
      expect client.get(path).status() == 403
      expect client.post(path, marks_form([school.ada], "present")).status() == 403
    }
  })
}

test "marks that are posted at the same time are all kept" {
  with_school(school => {
    paths = ["morning", "afternoon"].map(session => school.register("2027-03-01", session))
    pupils = [school.ada, school.ben]
    clients = [school.teacher.client, school.office]
    statuses = simulate(only: [], () => tasks.map_index(4, i => {
      clients[i % 2].post(paths[i % 2], marks_form([pupils[i / 2]], "absent")).status()
    }))

    expect statuses.all(status => status == 200)
    for path in paths { expect school.office.get(path).body.count("absent") == 2 }
  })
}
