// Late arrivals and pickups, which the office records.
import error
import json { Json }
import time { Date, TimeOfDay }
import server/http { Created, Reply, Request, Response, SignedIn, Staff }
import server/private_rows { Private }
import server/verbs { Verbs }
import /src/access
import /src/facts { Direction, Movement }
import /src/school_clock
import /src/state { database }
import ./refusals

const max_per_day = 50

pub fn add_routes(edit router: http.Router<Text>) {
  router.read("GET /pupils/:id/movements", list)
  router.write("POST /pupils/:id/movements", create)
  router.write("DELETE /pupils/:id/movements/:movement", remove)
}

data MovementForm is Json { date: Date, kind: Direction, time: TimeOfDay }
data MovementView is Json { id: Text, date: Date, kind: Direction, time: TimeOfDay }
data MovementsView is Json { movements: List<MovementView> }

fn view(id: Str, date: Date, movement: Movement) -> MovementView {
  MovementView { id, date, kind: movement.kind, time: movement.time }
}

fn list(caller: SignedIn<Text>, request: Request, id: Str) -> MovementsView {
  database.read(request, state => {
    file = access.file(state, access.viewer_for(caller), id)
    movements = state.movements.all().under(id).map(row => {
      (_, date, movement_id) = row.key()
      view(movement_id, date, file.read(row.value()))
    })

    MovementsView { movements: movements.sorted_by(movement => (movement.date, movement.time)) }
  })
}

fn create(caller: Staff<Text>, request: Request, id: Str, form: MovementForm) -> Response {
  today = school_clock.today()
  database.write(request, caller, (state, tx) => {
    access.permit_office_work(tx)
    pupil = access.file(state, access.writer_for(tx), id).pupil
    if form.date > today { fail refusals.future_date() }
    calendar = state.calendar()
    if not calendar.is_school_day(form.date) { fail refusals.school_closed() }
    if pupil.class_on(form.date) is none {
      fail error.conflict("the child wasn't enrolled that day", code: "not_on_roll")
    }

    if calendar.is_too_early(form.date, form.time) {
      fail error.conflict("that's over three hours before school starts", code: "too_early")
    }

    if state.movements.count_under((id, form.date)) >= max_per_day {
      fail error.conflict("the child has too many movements that day", code: "too_many")
    }

    (movement_id, movement) = (tx.new_id(), Movement { kind: form.kind, time: form.time })
    state.movements.insert((id, form.date, movement_id), Private(id, movement))
    Created(view(movement_id, form.date, movement)).respond()
  })
}

fn remove(caller: Staff<Text>, request: Request, id: Str, movement: Str) -> Response {
  database.write(request, caller, (state, tx) => {
    access.permit_office_work(tx)
    keys = state.movements.all().under(id).keys()
    state.movements.remove(keys.first_where(key => key.2 == movement) else fail error.not_found())
    http.empty(204)
  })
}
