// The date at the school, whose time zone may not be the machine's.
import error
import settings
import time { Date }
import tzdata
import zone { Zone }

pub fn configured_zone() -> Zone {
  settings.parsed("TIME_ZONE", tzdata.load, "a zone such as Europe/London") else Zone.new_utc()
}

pub fn today() -> Date { settings.Given<Zone>.get().to_local(Clock.now()).date }

// The last day of a report. Days that haven't come yet would only count as unmarked.
pub fn today_at_latest(wanted: Date?) -> Date {
  latest = today()
  if wanted is some(date) and date < latest { date } else { latest }
}

pub fn start_of_year_ending(last: Date) -> Date {
  last.plus_days(-364) else fail error.bad_request("that date is too early")
}
