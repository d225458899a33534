// The classes whose registers have so many gaps that their patterns can't be trusted.
import time { Date }
import ./calendar { Session }
import ./history { History, days_within }

// `half_days` counts each child's open half days in the class, and `unmarked` is some of those.
pub data ClassGaps { class: Text, unmarked: Int = 0, half_days: Int = 0 }

// The classes that have at least a tenth of their half days unmarked since the first of
// `school_days`, with the most unmarked first. It needs every child's history, including those who
// left.
pub fn classes(histories: [History], school_days: [Date]) -> List<ClassGaps> {
  var counts = Map<Text, ClassGaps>()
  for history in histories {
    for day in days_within(history.days, school_days) {
      for session in Session.all {
        status = day.status(session) else continue
        edit gaps = counts.get_or_insert(day.class, ClassGaps { class: day.class })
        gaps.half_days += 1
        if status is :unmarked { gaps.unmarked += 1 }
      }
    }
  }

  counts.values()
    .filter(gaps => 10 * gaps.unmarked >= gaps.half_days)
    .sorted_by(gaps => (-gaps.unmarked, gaps.class[..]))
}
