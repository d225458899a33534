// A class's register for one half day.
import error
import json { Json }
import time { Date }
import server/http { Request, Response }
import server/private_rows { Private }
import server/verbs { Verbs }
import /src/access { RollEntry, Viewer }
import /src/calendar { Session }
import /src/facts { Mark, Marks, Outcome }
import /src/roles { Employee }
import /src/school_clock
import /src/state { database, State }
import ./refusals

pub fn add_routes(edit router: http.Router<Text>) {
  router.read("GET /classes/:id/registers/:date/:session", show)
  router.write("POST /classes/:id/registers/:date/:session", post_marks)
}

// Sending "unmarked" takes a mark back.
table Entry | mark: Mark? {
  present   | :present
  absent    | :absent
  unmarked  | none
}

data PupilEntry { pupil: Text, mark: Entry }
data RegisterForm is Json { marks: List<PupilEntry> }

data LineView { pupil: Text, name: Text, mark: Mark?, settled: Outcome }
data RegisterView is Json { pupils: List<LineView> }

fn open_roll(
  state: State,
  viewer: Viewer,
  class: Str,
  date: Date,
  session: Session,
) -> List<RollEntry> {
  roll = access.roll(state, viewer, class, date)
  if state.calendar().hours(date, session) is none { fail refusals.school_closed() }

  roll
}

fn view(state: State, viewer: Viewer, class: Str, date: Date, session: Session) -> RegisterView {
  calendar = state.calendar()
  lines = open_roll(state, viewer, class, date, session).map(child => LineView {
    pupil: child.id,
    name: child.name,
    mark: child.marks().get(session),
    settled: child.outcome(calendar, session) else panic("school is open"),
  })

  RegisterView { pupils: lines }
}

fn show(by: Employee, request: Request, id: Str, date: Date, session: Session) -> RegisterView {
  database.read(request, state => view(state, access.viewer_for(by.caller), id, date, session))
}

// Each listed child's marks for the whole day, with this half replaced.
fn new_marks(roll: [RollEntry], session: Session, form: RegisterForm) -> List<(Text, Marks)> {
  claim if succeeds {
    every line in result {
      any child in roll { child.id == line.0 }
    }
  }

  var waiting = Map.of(roll, child => (child.id, child.marks())), lines = List<(Text, Marks)>()
  for entry in form.marks {
    var marks = waiting.swap_remove(entry.pupil) else fail error.conflict(
      "a pupil is listed twice, or wasn't in this class that day",
      code: "not_on_roll",
    )
    marks.set(session, entry.mark.mark)
    lines.push((entry.pupil, marks))
  }

  lines
}

// The proofs of `State.rules` rest on these claims.
fn save_marks(edit state: State, date: Date, lines: [(Text, Marks)]) {
  claim identical(state, State { ..old state, marks: state.marks })
  claim every key: (Text, Date) {
    state.marks.row(key) == (old state).marks.row(key)
      or (key.1 == date
        and state.marks.row(key)?.owner == key.0
        and any line in lines { line.0 == key.0 })
  }

  for (pupil, marks) in lines { state.marks.put((pupil, date), Private(pupil, marks)) }
}

// Children who aren't listed keep the mark that they had, or stay unmarked.
fn post_marks(
  by: Employee,
  request: Request,
  id: Str,
  date: Date,
  session: Session,
  form: RegisterForm,
) -> Response {
  today = school_clock.today()
  database.write(request, by.caller, (state, tx) => {
    viewer = access.writer_for(tx)
    roll = open_roll(state, viewer, id, date, session)
    if date > today { fail refusals.future_date() }

    save_marks(edit state, date, new_marks(roll, session, form))
    http.json_of(200, view(state, viewer, id, date, session))
  })
}
