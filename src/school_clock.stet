// The date at the school, whose time zone may not be the machine's.
import settings
import time { Date }
import tzdata
import zone { Zone }

pub fn configured_zone() -> Zone {
  settings.parsed("TIME_ZONE", tzdata.load, "a zone such as Europe/London") else Zone.new_utc()
}

pub fn today() -> Date { settings.Given<Zone>.get().to_local(Clock.now()).date }
