// The school's calendar. Everyone may read it, and the office keeps it.
import error
import format { Flat }
import json { Json }
import server/http { Created, Reply, Request, Response, SignedIn, Staff }
import server/verbs { Verbs }
import /src/access
import /src/calendar { Closure, Term }
import /src/state { database, State }

pub fn add_routes(edit router: http.Router<Text>) {
  router.read("GET /calendar", show)

  // allow(mass-assignment): The office sets every field.
  router.write("POST /terms", add_term)

  // allow(mass-assignment): The office sets every field.
  router.write("PUT /terms/:id", replace_term)
  router.write("DELETE /terms/:id", remove_term)

  // allow(mass-assignment): The office sets every field.
  router.write("POST /closures", add_closure)
  router.write("DELETE /closures/:id", remove_closure)
}

data TermView is Json { id: Text, term: Flat<Term> }
data ClosureView is Json { id: Text, closure: Flat<Closure> }
data CalendarView is Json { terms: List<TermView>, closures: List<ClosureView> }

fn show(_: SignedIn<Text>, request: Request) -> CalendarView {
  database.read(request, state => {
    terms = state.terms.all().to_list().sorted_by(((_, term)) => term.first)
    closures = state.closures.all().to_list().sorted_by(((_, closure)) => closure.first)
    CalendarView {
      terms: terms.map(((id, term)) => TermView { id, term: Flat(term) }),
      closures: closures.map(((id, closure)) => ClosureView { id, closure: Flat(closure) }),
    }
  })
}

fn save_term(edit state: State, id: Str, term: Term) -> TermView {
  if state.overlaps_another_term(id, term) {
    fail error.conflict("it overlaps another term", code: "overlap")
  }

  state.terms.put(id, term)
  TermView { id, term: Flat(term) }
}

fn add_term(caller: Staff<Text>, request: Request, term: Term) -> Response {
  database.write(request, caller, (state, tx) => {
    access.permit_office_work(tx)
    Created(save_term(edit state, tx.new_id(), term)).respond()
  })
}

fn replace_term(caller: Staff<Text>, request: Request, id: Str, term: Term) -> Response {
  database.write(request, caller, (state, tx) => {
    access.permit_office_work(tx)
    if not state.terms.has(id) { fail error.not_found() }
    http.json_of(200, save_term(edit state, id, term))
  })
}

fn remove_term(caller: Staff<Text>, request: Request, id: Str) -> Response {
  database.write(request, caller, (state, tx) => {
    access.permit_office_work(tx)
    if not state.terms.has(id) { fail error.not_found() }
    state.terms.remove(id)
    http.empty(204)
  })
}

fn add_closure(caller: Staff<Text>, request: Request, closure: Closure) -> Response {
  database.write(request, caller, (state, tx) => {
    access.permit_office_work(tx)
    id = tx.new_id()
    state.closures.insert(id, closure)
    Created(ClosureView { id, closure: Flat(closure) }).respond()
  })
}

fn remove_closure(caller: Staff<Text>, request: Request, id: Str) -> Response {
  database.write(request, caller, (state, tx) => {
    access.permit_office_work(tx)
    if not state.closures.has(id) { fail error.not_found() }
    state.closures.remove(id)
    http.empty(204)
  })
}
