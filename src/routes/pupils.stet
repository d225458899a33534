// The school's pupils, with their families and their enrollments.
import error
import json { Json }
import server/http { Created, Reply, Request, Response, SignedIn, Staff }
import server/private_rows { Private }
import server/saved_state { Tx }
import server/verbs { Verbs }
import /src/access { PupilFile, Viewer }
import /src/roster { Enrollment, Enrollments, Name, Pupil }
import /src/state { database, State }

pub fn add_routes(edit router: http.Router<Text>) {
  router.read("GET /pupils", list)
  router.read("GET /pupils/:id", show)
  router.write("POST /pupils", create)
  router.write("PUT /pupils/:id", update)
}

data PupilForm is Json {
  name: Name,
  household: Name? = none,
  guardians: List<Text>,
  enrollments: Enrollments,
}

// Only the office is shown `household` and `guardians`.
data PupilView is Json {
  id: Text,
  name: Text,
  household: Text?,
  guardians: List<Text>?,
  enrollments: List<Enrollment>,
}

data PupilsView is Json { pupils: List<PupilView> }

fn view(viewer: Viewer, file: PupilFile) -> PupilView {
  PupilView {
    id: file.id(),
    name: file.pupil.name,
    household: if viewer.sees_families() { file.pupil.household } else { none },
    guardians: if viewer.sees_families() { file.pupil.guardians } else { none },
    enrollments: file.pupil.enrollments,
  }
}

fn list(caller: SignedIn<Text>, request: Request) -> PupilsView {
  database.read(request, state => {
    viewer = access.viewer_for(caller)
    PupilsView { pupils: access.files(state, viewer).map(file => view(viewer, file)) }
  })
}

fn show(caller: SignedIn<Text>, request: Request, id: Str) -> PupilView {
  database.read(request, state => {
    viewer = access.viewer_for(caller)
    view(viewer, access.file(state, viewer, id))
  })
}

fn save(edit state: State, tx: Tx, id: Str, form: PupilForm) -> PupilView {
  PupilForm { name, household, guardians, enrollments } = form
  for guardian in guardians {
    error.check(tx.members.get(guardian) is not none, "each guardian must be the id of an account")
  }

  for enrollment in enrollments {
    error.check(state.classes.has(enrollment.class), "each enrollment must have the id of a class")
  }

  state.pupils.put(id, Private(id, Pupil { name, household, guardians, enrollments }))
  viewer = access.writer_for(tx)
  view(viewer, access.file(state, viewer, id))
}

fn create(caller: Staff<Text>, request: Request, form: PupilForm) -> Response {
  database.write(request, caller, (state, tx) => {
    access.permit_office_work(tx)
    id = tx.new_id()
    Created(save(edit state, tx, id, form)).respond()
  })
}

fn update(caller: Staff<Text>, request: Request, id: Str, form: PupilForm) -> Response {
  database.write(request, caller, (state, tx) => {
    access.permit_office_work(tx)
    if not state.pupils.has(id) { fail error.not_found() }
    http.json_of(200, save(edit state, tx, id, form))
  })
}
