// The rows that the server saves. A form shows the message that follows each `where`.
import server/store
import ../share/desks { Desk }
import ../share/placements { Placement }
import ../share/sizes { Gigabytes }
import ../share/utc { Minute, minutes_per_day }

pub type UserName = Text
  where not it.is_blank() and it.char_count() <= 100, "Enter a name of up to 100 characters."

pub type Station = Text
  where not it.is_blank() and it.char_count() <= 40, "Name the station in up to 40 characters."

pub const max_contact_minutes = 180

pub type ContactMinutes = Int where 1 <= it <= 180, "Enter from 1 to 180 minutes."

// What a contact can send in each minute.
pub type Rate = Gigabytes where 0 < it <= 1000, "Enter from 0.1 to 1,000 GB a minute."

pub type Received = Gigabytes where it >= 0, "Enter 0 GB or more."

// A pass over a ground station, during which the recorder sends what it holds.
pub data Contact {
  id: Text,
  station: Station,
  starts: Minute,
  minutes: ContactMinutes,
  rate: Rate,
  received: Received? = none,  // the latest report, without which it went as planned
  report_count: Int = 0,       // This tells a report from an earlier one of the same amount.
}

pub fn Contact.ends(self) -> Minute { @starts + @minutes }

pub fn Contact.can_send(self) -> Gigabytes { @rate * @minutes }

pub const minutes_to_report = 7 * minutes_per_day

pub fn Contact.can_be_reported(self, now: Minute) -> Bool {
  @ends() <= now <= @ends() + minutes_to_report
}

// `sent` is how much it has sent in its earlier minutes.
pub fn Contact.sends_in_a_minute(self, on_board: Gigabytes, sent: Gigabytes) -> Gigabytes {
  as_planned = min(on_board, @rate)
  min(as_planned, (@received else return as_planned) - sent)
}

pub fn Contact.overlaps(self, other: Contact) -> Bool {
  @starts < other.ends() and other.starts < @ends()
}

pub type Title = Text
  where not it.is_blank() and it.char_count() <= 60, "Name the picture in up to 60 characters."

// The size of a picture, or of the recorder.
pub type Volume = Gigabytes where 0 < it <= 100_000, "Enter from 0.1 to 100,000 GB."

pub data Picture {
  id: Text,
  title: Title,
  desk: Desk,
  planner_id: Text,
  taken: Minute,
  size: Volume,
  promised: Minute,
  placement: Placement = :in_plan,
}

pub fn Picture.is_in_plan(self) -> Bool { @placement is :in_plan }

pub Picture is store.Row {
  version = 2

  fn upgrade(take old: PictureV1) -> Picture {
    placement: Placement = if old.is_unrecorded {
      :not_recorded
    } else if old.is_bumped {
      :bumped
    } else {
      :in_plan
    }

    PictureV1 { id, title, desk, planner_id, taken, size, promised, .. } = take old
    Picture { id, title, desk, planner_id, taken, size, promised, placement }
  }
}

// A picture as earlier releases saved it. Keep this as it is, so that their data still opens.
data PictureV1 {
  id: Text,
  title: Title,
  desk: Desk,
  planner_id: Text,
  taken: Minute,
  size: Volume,
  promised: Minute,
  is_bumped: Bool = false,
  is_unrecorded: Bool = false,
} where is_bumped or not is_unrecorded

pub PictureV1 is store.Row

// One change to the plan. It's kept in words, so that it still reads true when its picture or its
// contact has changed again, or gone.
pub data LogEntry { id: Text, minute: Minute, actor_id: Text, summary: Text, harms: List<Harm> }

pub data Harm { desk: Desk, text: Text }
