import server/scenarios
import /src/forms { pupil_form }
import /src/samples { enrollment_in }
import /src/school { with_school }

with scenarios

test "parents see their own children, and nobody else's" {
  with_school(school => {
    expect school.parent.client.get("/pupils").int_at("pupils.size") == 1
    ada = school.parent.client.get(school.path("Ada"))
    expect ada.text_at("name") == "Ada" and not ada.contains("guardians")
    expect school.parent.client.get(school.path("Ben")).status() == 404
    expect school.teacher.client.get("/pupils").int_at("pupils.size") == 0
    expect school.office.get("/pupils").int_at("pupils.size") == 2
  })
}

test "access follows the child's guardians, who may be staff" {
  with_school(school => {
    path = school.path("Ada")
    form = pupil_form("Ada", [school.teacher.id], [enrollment_in(school.oak, "2027-01-04")])
    expect school.teacher.client.put(path, form).status() == 403
    expect school.office.put(path, form).status() == 200
    expect school.teacher.client.get(path).status() == 200
    expect school.parent.client.get(path).status() == 404
  })
}

test "a pupil needs real guardians and classes, and one class at a time" {
  with_school(school => {
    enrollment = enrollment_in(school.oak, "2027-01-04")
    for form in [
      pupil_form("Cy", ["nobody"], [enrollment]),
      pupil_form("Cy", [], [enrollment_in("nowhere", "2027-01-04")]),
      pupil_form("Cy", [], [enrollment, enrollment_in(school.oak, "2027-02-01")]),
    ] {
      expect school.office.post("/pupils", form).status() == 400
    }
  })
}

test "a pupil's name has at most 200 bytes" {
  (size, status) = each((200, 201), (201, 400))
  with_school(school => {
    expect school.office.post("/pupils", pupil_form("a".repeat(size), [], [])).status() == status
  })
}
