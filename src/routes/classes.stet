// The school's classes, and who teaches each.
import error
import json { Json }
import server/http { Created, Reply, Request, Response, Staff }
import server/saved_state { Tx }
import server/verbs { Verbs }
import /src/access
import /src/roles { Employee, Role }
import /src/roster { Class, Name }
import /src/state { database, State }

pub fn add_routes(edit router: http.Router<Text>) {
  router.read("GET /classes", list)
  router.write("POST /classes", create)
  router.write("PUT /classes/:id", update)
}

data ClassForm is Json { name: Name, teachers: List<Text> }
data ClassView is Json { id: Text, name: Text, teachers: List<Text> }
data ClassesView is Json { classes: List<ClassView> }

fn view(id: Str, class: Class) -> ClassView {
  ClassView { id, name: class.name, teachers: class.teachers }
}

fn list(_: Employee, request: Request) -> ClassesView {
  database.read(request, state => {
    ClassesView { classes: state.classes.all().map(row => view(row.key(), row.value())) }
  })
}

fn save(edit state: State, tx: Tx, id: Str, form: ClassForm) -> ClassView {
  for teacher in form.teachers {
    is_staff = tx.members.get(teacher) is some(member) and Role.of_rank(member.role) is not :parent
    error.check(is_staff, "each teacher must be the id of a staff account")
  }

  class = Class { name: form.name, teachers: form.teachers }
  state.classes.put(id, class)
  view(id, class)
}

fn create(caller: Staff<Text>, request: Request, form: ClassForm) -> Response {
  database.write(request, caller, (state, tx) => {
    access.permit_office_work(tx)
    id = tx.new_id()
    Created(save(edit state, tx, id, form)).respond()
  })
}

fn update(caller: Staff<Text>, request: Request, id: Str, form: ClassForm) -> Response {
  database.write(request, caller, (state, tx) => {
    access.permit_office_work(tx)
    if not state.classes.has(id) { fail error.not_found() }
    http.json_of(200, save(edit state, tx, id, form))
  })
}
