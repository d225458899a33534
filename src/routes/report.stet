// The principal's short list of patterns.
import json { Json }
import time { Date }
import server/http { Request }
import server/verbs { Verbs }
import /src/access { PupilFile, Viewer }
import /src/attendance { Day }
import /src/calendar { Weekday }
import /src/follow_ups { FollowedDates }
import /src/history { History }
import /src/patterns { Pattern }
import /src/roles { Principal }
import /src/school_clock
import /src/state { database, State }
import /src/unmarked { ClassGaps }

pub fn add_routes(edit router: http.Router<Text>) { router.read("GET /patterns", show) }

type Limit = Int where 1 <= it <= 1_000
data Wanted is http.Query { as_of: Date?, limit: Limit = 20, all: Bool = false }

data ChildView { id: Text, name: Text, days: List<Day>, new_dates: List<Date> }

data PatternView {
  kind: Text,
  weekday: Weekday?,
  occasions: Int,
  dates: List<Date>,
  pupils: List<ChildView>,
}

data SetAsideView { date: Date, class: Text, out: Int, enrolled: Int }

// `found` counts the patterns that didn't fit in the limit too.
data ReportView is Json {
  as_of: Date,
  found: Int,
  followed_up: Int,
  patterns: List<PatternView>,
  set_aside: List<SetAsideView>,
  unmarked: List<ClassGaps>,
}

fn view(pattern: Pattern, files: [PupilFile], followed: FollowedDates) -> PatternView {
  (kind, weekday) = match pattern.kind {
    :long_absence => ("long_absence", none)
    :frequent_absence => ("frequent_absence", none)
    :short_days => ("short_days", none)
    :repeated_weekday(day) => ("repeated_weekday", some(day))
    :stretched_holidays => ("stretched_holidays", none)
    :siblings_together => ("siblings_together", none)
  }

  pupils = pattern.evidence.map(child => {
    file = files.first_where(other => other.id() == child.pupil) else panic("each child has a file")
    new_dates = follow_ups.new_dates(child, followed)
    ChildView { id: child.pupil, name: file.pupil.name, days: child.days, new_dates }
  })

  PatternView { kind, weekday, occasions: pattern.occasions, dates: pattern.dates(), pupils }
}

// Only the children in these patterns are looked up, since follow-ups are kept for good.
fn followed_dates(state: State, viewer: Viewer, found: [Pattern]) -> FollowedDates {
  pupils = Set.of(found.flat_map(pattern => pattern.evidence.map(part => part.pupil))).keys()
  Map.of(pupils, id => {
    saved = access.follow_ups_of(state, viewer, id)
    (id, Set.of(saved.flat_map(((_, follow_up)) => copy follow_up.dates)))
  })
}

fn show(by: Principal, request: Request, wanted: Wanted) -> ReportView {
  as_of = school_clock.today_at_latest(wanted.as_of)
  first = school_clock.start_of_year_ending(as_of)
  database.read(request, state => {
    (calendar, year) = (state.calendar(), first.through(as_of))
    viewer = access.viewer_for(by.caller)
    files = access.files(state, viewer)
    histories = files.map(file => {
      record = attendance.record_of(calendar, file.pupil, file.reports(state, first, as_of), year)
      History { pupil: file.id(), household: file.pupil.household, days: record.days }
    })

    findings = patterns.find(calendar, year, histories)
    set_aside = findings.set_aside.map(((class, date), count) => {
      SetAsideView { date, class, out: count.out, enrolled: count.enrolled }
    })

    followed = followed_dates(state, viewer, findings.patterns)
    open = follow_ups.still_open(findings.patterns, followed)
    listed = if wanted.all { findings.patterns[..] } else { open[..] }
    ReportView {
      as_of,
      found: listed.size,
      followed_up: findings.patterns.size - open.size,
      patterns: listed.first_items(wanted.limit).map(pattern => view(pattern, files, followed)),
      set_aside: set_aside.sorted_by(day => day.date),
      unmarked: findings.unmarked,
    }
  })
}
