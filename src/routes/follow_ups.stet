// What the principal has looked into.
import error
import json { Json }
import time { Date }
import server/http { Created, Reply, Request, Response }
import server/private_rows { Private }
import server/verbs { Verbs }
import /src/access { PupilFile }
import /src/attendance
import /src/facts { NoteText }
import /src/follow_ups { FollowUp }
import /src/roles { Principal }
import /src/school_clock
import /src/state { database, follow_up_owner, State }

pub fn add_routes(edit router: http.Router<Text>) {
  router.read("GET /pupils/:id/follow-ups", list)
  router.write("POST /pupils/:id/follow-ups", create)
  router.write("DELETE /pupils/:id/follow-ups/:follow_up", withdraw)
}

type Dates = List<Date> where 1 <= it.size <= 366, "must have 1 to 366 dates"
data FollowUpForm is Json { dates: Dates, text: NoteText }

data FollowUpView is Json { id: Text, author: Text, made: Date, dates: List<Date>, text: Text }
data FollowUpsView is Json { follow_ups: List<FollowUpView> }

fn view(id: Str, follow_up: FollowUp) -> FollowUpView {
  FollowUp { author, made, dates, text } = follow_up
  FollowUpView { id, author, made, dates, text }
}

fn list(by: Principal, request: Request, id: Str) -> FollowUpsView {
  database.read(request, state => {
    saved = access.follow_ups_of(state, access.viewer_for(by.caller), id)
    FollowUpsView { follow_ups: saved.map(((key, follow_up)) => view(key, follow_up)) }
  })
}

// `dates` are in order. A child has no record yet for any that are after today.
fn are_missed_or_cut_short(state: State, file: PupilFile, dates: [Date], today: Date) -> Bool {
  reports = file.reports(state, dates[0], today)
  record = attendance.record_of(state.calendar(), file.pupil, reports, dates)
  record.days.count(day => day.date <= today and day.was_out()) == dates.size
}

fn create(by: Principal, request: Request, id: Str, form: FollowUpForm) -> Response {
  today = school_clock.today()
  dates = Set.of(form.dates).keys().sorted()
  database.write(request, by.caller, (state, tx) => {
    viewer = access.writer_for(tx)
    viewer.permit_following_up()
    file = access.file(state, viewer, id)
    if not are_missed_or_cut_short(state, file, dates, today) {
      fail error.conflict("one of those days wasn't missed or cut short", code: "not_missed")
    }

    follow_up = FollowUp { author: tx.user_id, made: today, dates, text: form.text }
    follow_up_id = tx.new_id()
    state.follow_ups.insert((id, follow_up_id), Private(follow_up_owner, follow_up))
    Created(view(follow_up_id, follow_up)).respond()
  })
}

fn withdraw(by: Principal, request: Request, id: Str, follow_up: Str) -> Response {
  database.write(request, by.caller, (state, tx) => {
    access.writer_for(tx).permit_following_up()
    if not state.follow_ups.has((id, follow_up)) { fail error.not_found() }
    state.follow_ups.remove((id, follow_up))
    http.empty(204)
  })
}
