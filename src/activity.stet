// The log of who changed the plan, and whom it cost.
import server/backend { Now, Tx, User }
import ../share/sizes { Gigabytes, gb }
import ../share/utc { Minute, day_and_clock }
import ./account
import ./impact { Delay }
import ./rows { Contact, Harm, LogEntry, Picture }
import ./state { State, Viewer }

pub data Happening { key id: Text, minute: Minute, actor: Text, summary: Text, harms: List<Harm> }

// `next` is what to pass as `before` for the following page, if there is one.
pub data ActivityPage { happenings: List<Happening>, next: Text? }

const page_size = 40

export query list(user: User, db: State, now: Now, before: Text?) -> ActivityPage {
  page = db.newest_log_entries(Viewer(user, now), before else "", page_size)
  happenings = page.items.map(entry => {
    LogEntry { id, minute, actor_id, summary, harms } = entry
    Happening { id, minute, actor: account.name_of(db, actor_id), summary, harms }
  })

  ActivityPage { happenings, next: page.next }
}

// `summary` reads on from the person's name, and `broken` has the promises that they agreed to
// break.
pub fn record(edit db: State, edit tx: Tx, summary: Str, broken: [Delay] = []) {
  harms = broken.map(delay => Harm { desk: delay.desk, text: "“{delay.title}” {outcome(delay)}" })
  db.add_to_log(LogEntry {
    id: tx.new_id(),
    minute: utc.minute_of(tx.now),
    actor_id: tx.user_id,
    summary,
    harms,
  })
}

fn outcome(delay: Delay) -> Text {
  match delay.becomes {
    :arrives(minute) => "became {utc.span(minute - delay.promised)} late"
    :stranded => "was left with no contact"
    :bumped => "was bumped"
    :not_recorded => "was not recorded"
  }
}

pub fn picture_text(picture: Picture) -> Text {
  (taken, promised) =
    (day_and_clock(picture.taken), utc.seen_from(utc.day_of(picture.taken), picture.promised))
  "“{picture.title}” ({picture.desk.name}, {gb(picture.size)} on {taken}, promised by {promised})"
}

pub fn contact_text(contact: Contact) -> Text {
  "{contact.station} ({day_and_clock(contact.starts)}, {contact.minutes} min at {gb(contact.rate)}/min)"
}

// `saved` is the contact as it was before this report.
pub fn report_text(saved: Contact, received: Gigabytes, put_back: [Picture]) -> Text {
  replaced = saved.received.map(it => ", in place of {gb(it)}") else ""
  titles = put_back.map(picture => "“{picture.title}”").join(", ")
  returned = if put_back.is_empty() { "" } else { ", which put back {titles}" }
  "reported that {contact_text(saved)} received {gb(received)}{replaced}{returned}"
}
