// A class's register for one half day.
import error
import json { Json }
import time { Date }
import server/http { Request, Response }
import server/private_rows { Private }
import server/verbs { Verbs }
import /src/access { RollEntry, Viewer }
import /src/calendar { Session }
import /src/facts { Mark, Marks, Outcome }
import /src/roles { Employee }
import /src/school_clock
import /src/state { database, State }
import ./refusals

pub fn add_routes(edit router: http.Router<Text>) {
  router.read("GET /classes/:id/registers/:date/:session", show)
  router.write("POST /classes/:id/registers/:date/:session", post_marks)
}

// Sending "unmarked" takes a mark back.
table Entry | mark: Mark? {
  present   | :present
  absent    | :absent
  unmarked  | none
}

data PupilEntry { pupil: Text, mark: Entry }
data RegisterForm is Json { marks: List<PupilEntry> }

data LineView { pupil: Text, name: Text, mark: Mark?, settled: Outcome }
data RegisterView is Json { pupils: List<LineView> }

fn open_roll(
  state: State,
  viewer: Viewer,
  class: Str,
  date: Date,
  session: Session,
) -> List<RollEntry> {
  roll = access.roll(state, viewer, class, date)
  if state.calendar().hours(date, session) is none { fail refusals.school_closed() }

  roll
}

fn view(state: State, viewer: Viewer, class: Str, date: Date, session: Session) -> RegisterView {
  calendar = state.calendar()
  lines = open_roll(state, viewer, class, date, session).map(child => LineView {
    pupil: child.id,
    name: child.name,
    mark: child.marks().get(session),
    settled: child.outcome(calendar, session) else panic("school is open"),
  })

  RegisterView { pupils: lines }
}

fn show(by: Employee, request: Request, id: Str, date: Date, session: Session) -> RegisterView {
  database.read(request, state => view(state, access.viewer_for(by.caller), id, date, session))
}

// Children who aren't listed keep the mark that they had, or stay unmarked.
fn post_marks(
  by: Employee,
  request: Request,
  id: Str,
  date: Date,
  session: Session,
  form: RegisterForm,
) -> Response {
  today = school_clock.today()
  database.write(request, by.caller, (state, tx) => {
    viewer = access.writer_for(tx)
    var roll =
      Map.of(open_roll(state, viewer, id, date, session), child => (child.id, child.marks()))
    if date > today { fail refusals.future_date() }

    for entry in form.marks {
      var marks = roll.swap_remove(entry.pupil) else fail error.conflict(
        "a pupil is listed twice, or wasn't in this class that day",
        code: "not_on_roll",
      )
      marks.set(session, entry.mark.mark)
      state.marks.put((entry.pupil, date), Private(entry.pupil, marks))
    }

    http.json_of(200, view(state, viewer, id, date, session))
  })
}
