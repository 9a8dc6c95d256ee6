// A satellite is planned in UTC, whatever zone its planners are in, and here in whole minutes.
import time

pub const minutes_per_day = 1440

// Minutes since the start of 1970.
pub type Minute = Int

pub fn minute_of(moment: Moment) -> Minute {
  claim result * 60 <= moment.seconds() < (result + 1) * 60

  moment.seconds().floor_div(60)
}

pub fn start_of(day: time.Date) -> Minute { day.day_number() * minutes_per_day }
pub fn day_of(minute: Minute) -> time.Date { time.date(Moment.from_seconds(minute * 60)) }

// A minute as it's typed in a `datetime-local` field. A Moment would be read in the device's zone.
pub data UtcTime { minute: Minute }

pub UtcTime is Shown {
  fn text(self) -> Text { "{day_of(@minute)}T{clock(@minute)}" }
}

pub UtcTime is FromText {
  misfit = "must be a date and a time"

  fn read(text: Str) -> UtcTime? {
    (date_text, time_text) = text.cut('T')
    day = try time.Date.parse(date_text)
    UtcTime { minute: minute_of(day.at(try time.TimeOfDay.parse(try time_text))) }
  }
}

// As in "09:05".
pub fn clock(minute: Minute) -> Text {
  of_day = minute.floor_mod(minutes_per_day)
  "{(of_day / 60).zero_pad(2)}:{(of_day % 60).zero_pad(2)}"
}

// As in "1 Mar".
pub fn day_name(minute: Minute) -> Text {
  day = day_of(minute)
  "{day.day} {time.month_names[day.month - 1].first_bytes(3)}"
}

pub fn day_and_clock(minute: Minute) -> Text { "{day_name(minute)} {clock(minute)}" }

// Leaves out the date if it's the day that the reader is looking at.
pub fn seen_from(day: time.Date?, minute: Minute) -> Text {
  if day == day_of(minute) { clock(minute) } else { day_and_clock(minute) }
}

// A length of time, as in "45 min", "2 h 5 min" or "3 d 4 h".
pub fn span(minutes: Int) -> Text {
  (days, hours, rest) = (minutes / minutes_per_day, minutes / 60 % 24, minutes % 60)
  if days > 0 {
    return if hours == 0 { "{days} d" } else { "{days} d {hours} h" }
  }

  if hours > 0 {
    return if rest == 0 { "{hours} h" } else { "{hours} h {rest} min" }
  }

  "{rest} min"
}
