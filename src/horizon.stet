// The stretch of time in which things can be planned.
import calls
import time
import ../share/utc { Minute, UtcTime, minutes_per_day }

// This catches a mistyped year, and keeps the plan that each save works through small.
const days_ahead = 90

// `field` is where the form shows the refusal.
pub fn check_within(minute: Minute, now: Minute, field: Str) {
  if minute <= now {
    fail calls.invalid("That time has passed. It's now {utc.day_and_clock(now)} UTC.", field: field)
  }

  if minute > now + days_ahead * minutes_per_day {
    fail calls.invalid("The plan only goes {days_ahead} days ahead.", field: field)
  }
}

// A time for a form to start from: noon on a later day, or else the hour after next.
pub fn suggestion(day: time.Date?, now: Minute) -> UtcTime {
  if day is some(later) and later > utc.day_of(now) {
    return UtcTime { minute: utc.start_of(later) + minutes_per_day / 2 }
  }

  UtcTime { minute: (now / 60 + 2) * 60 }
}
