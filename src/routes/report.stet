// The principal's short list of patterns.
import json { Json }
import time { Date }
import server/http { Request }
import server/verbs { Verbs }
import /src/access { PupilFile }
import /src/attendance { Day }
import /src/history { History }
import /src/patterns { Pattern, Weekday }
import /src/roles { Principal }
import /src/school_clock
import /src/state { database }
import /src/unmarked { ClassGaps }

pub fn add_routes(edit router: http.Router<Text>) { router.read("GET /patterns", show) }

type Limit = Int where 1 <= it <= 1_000
data Wanted is http.Query { as_of: Date?, limit: Limit = 20 }

data ChildView { id: Text, name: Text, days: List<Day> }

data PatternView {
  kind: Text,
  weekday: Weekday?,
  occasions: Int,
  dates: List<Date>,
  pupils: List<ChildView>,
}

data SetAsideView { date: Date, class: Text, out: Int, enrolled: Int }

// `found` counts the patterns that didn't fit in the limit too.
data ReportView is Json {
  as_of: Date,
  found: Int,
  patterns: List<PatternView>,
  set_aside: List<SetAsideView>,
  unmarked: List<ClassGaps>,
}

fn view(pattern: Pattern, files: [PupilFile]) -> PatternView {
  (kind, weekday) = match pattern.kind {
    :long_absence => ("long_absence", none)
    :frequent_absence => ("frequent_absence", none)
    :short_days => ("short_days", none)
    :repeated_weekday(day) => ("repeated_weekday", some(day))
    :stretched_holidays => ("stretched_holidays", none)
    :siblings_together => ("siblings_together", none)
  }

  pupils = pattern.evidence.map(child => {
    file = files.first_where(other => other.id() == child.pupil) else panic("each child has a file")
    ChildView { id: child.pupil, name: file.pupil.name, days: child.days }
  })

  PatternView { kind, weekday, occasions: pattern.occasions, dates: pattern.dates(), pupils }
}

fn show(by: Principal, request: Request, wanted: Wanted) -> ReportView {
  as_of = school_clock.today_at_latest(wanted.as_of)
  first = school_clock.start_of_year_ending(as_of)
  database.read(request, state => {
    (calendar, year) = (state.calendar(), first.through(as_of))
    files = access.files(state, access.viewer_for(by.caller))
    histories = files.map(file => {
      record = attendance.record_of(calendar, file.pupil, file.reports(state, first, as_of), year)
      History { pupil: file.id(), household: file.pupil.household, days: record.days }
    })

    findings = patterns.find(calendar, year, histories)
    set_aside = findings.set_aside.map(((class, date), count) => {
      SetAsideView { date, class, out: count.out, enrolled: count.enrolled }
    })

    ReportView {
      as_of,
      found: findings.patterns.size,
      patterns: findings.patterns.first_items(wanted.limit).map(pattern => view(pattern, files)),
      set_aside: set_aside.sorted_by(day => day.date),
      unmarked: findings.unmarked,
    }
  })
}
