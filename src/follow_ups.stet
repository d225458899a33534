// The principal's record of having looked into some of a child's days.
import time { Date }
import ./facts { NoteText }
import ./patterns { Evidence, Pattern }

// `dates` are in order, with no repeats.
pub data FollowUp { author: Text, made: Date, dates: List<Date>, text: NoteText }

// For each child's id, the dates that their follow-ups name. A child who has none may be left out.
pub type FollowedDates = Map<Text, Set<Date>>

spec fn is_named(followed: FollowedDates, pupil: Text, date: Date) -> Bool {
  followed.get(pupil) is some(dates) and dates.has(date)
}

// This child's dates in a pattern that none of their own follow-ups names.
pub fn new_dates(part: Evidence, followed: FollowedDates) -> List<Date> {
  claim result
    == part.days.map(day => day.date).filter(date => not is_named(followed, part.pupil, date))
  claim result.is_empty() == every day in part.days { is_named(followed, part.pupil, day.date) }

  dates = part.days.map(day => day.date)
  named = followed.get(part.pupil) else return dates
  dates.filter(date => not named.has(date))
}

spec fn has_new_date(pattern: Pattern, followed: FollowedDates) -> Bool {
  any part in pattern.evidence {
    any day in part.days { not is_named(followed, part.pupil, day.date) }
  }
}

fn is_open(pattern: Pattern, followed: FollowedDates) -> Bool {
  claim result == has_new_date(pattern, followed)

  pattern.evidence.any(part => not new_dates(part, followed).is_empty())
}

// Leaves out the patterns that are followed up, and keeps the order of the rest.
pub fn still_open(patterns: [Pattern], followed: FollowedDates) -> List<Pattern> {
  claim result == patterns.filter(pattern => has_new_date(pattern, followed))

  // A date that nobody has followed up for that child is never lost from sight.
  claim every pattern in patterns {
    every part in pattern.evidence {
      every day in part.days {
        is_named(followed, part.pupil, day.date) or result.has(pattern)
      }
    }
  }

  patterns.filter(pattern => is_open(pattern, followed))
}
