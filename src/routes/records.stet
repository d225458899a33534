// A child's settled attendance, for their guardians and the office.
import error
import json { Json }
import time { Date }
import server/http { Request, SignedIn }
import server/verbs { Verbs }
import /src/access
import /src/attendance { Day, Totals }
import /src/school_clock
import /src/state { database }

const max_days = 4_000  // longer than any child's time at a primary school

pub fn add_routes(edit router: http.Router<Text>) {
  router.read("GET /pupils/:id/attendance", show)
}

data Wanted is http.Query { from: Date?, to: Date? }
data RecordView is Json { from: Date, to: Date, totals: Totals, days: List<Day> }

fn show(caller: SignedIn<Text>, request: Request, id: Str, wanted: Wanted) -> RecordView {
  to = school_clock.today_at_latest(wanted.to)
  from = wanted.from else school_clock.start_of_year_ending(to)
  error.check(
    0 <= time.days_between(from, to) < max_days,
    "the range must have 1 to {max_days} days, up to today",
  )

  database.read(request, state => {
    file = access.file(state, access.viewer_for(caller), id)
    reports = file.reports(state, from, to)
    record = attendance.record_of(state.calendar(), file.pupil, reports, from.through(to))
    RecordView { from, to, totals: record.totals, days: record.days }
  })
}
