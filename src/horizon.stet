// The stretch of time in which things can be planned.
import calls
import ../share/utc { Minute, minutes_per_day }

// This catches a mistyped year, and keeps the plan that each save works through small.
const days_ahead = 90

// `field` is where the form shows the refusal.
pub fn check_within(minute: Minute, now: Minute, field: Str) {
  if minute <= now {
    fail calls.invalid("That time has passed. It's now {utc.day_and_clock(now)} UTC.", field: field)
  }

  if minute > now + days_ahead * minutes_per_day {
    fail calls.invalid("The plan only goes {days_ahead} days ahead.", field: field)
  }
}
