// The school's classes, and who teaches each.
import json { Json }
import server/http { Created, Reply, Request, Response, Staff }
import server/verbs { Verbs }
import /src/roster { Class, Name }
import /src/state { database }

pub fn add_routes(edit router: http.Router<Text>) { router.write("POST /classes", create) }

data ClassForm is Json { name: Name }
data ClassView is Json { id: Text, name: Text }

fn create(caller: Staff<Text>, request: Request, form: ClassForm) -> Response {
  database.write(request, caller, (state, tx) => {
    id = tx.new_id()
    state.classes.insert(id, Class { name: form.name, teachers: [] })
    Created(ClassView { id, name: form.name }).respond()
  })
}
