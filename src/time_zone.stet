// The network's time zone, which decides what day it is.
import settings
import system
import tzdata
import zone { Zone }

// Fails if TIME_ZONE names no zone, or if it isn't set and the machine's own is unknown.
pub fn from_settings() -> Zone {
  named = settings.parsed("TIME_ZONE", tzdata.load, "a time zone's name, such as America/Chicago")
  named else zone.local(system.time_zone())
}
