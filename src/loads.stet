// What each contact carries, as the page shows it.
import fields
import ../share/desks { Desk }
import ../share/sizes { Gigabytes }
import ../share/utc { Minute }
import ./downlink { mark_at }
import ./plan { Plan, Turn }
import ./rows { Contact }
import ./state { Viewer }

// The part of a picture that goes down in one contact.
pub data Share { key id: Text, title: Text, desk: Desk, amount: Gigabytes, is_last: Bool }

pub data Load {
  key id: Text,
  station: Text,
  starts: Minute,
  minutes: Int,
  rate: Gigabytes,
  can_send: Gigabytes,
  sends: Gigabytes,
  shares: List<Share>,
  may_change: Bool,
}

pub Load is fields.Fields

// The loads of some of a plan's contacts.
pub fn of(contacts: [Contact], plan: Plan, viewer: Viewer) -> List<Load> {
  queue = plan.queue()
  contacts.map(contact => {
    Contact { id, station, starts, minutes, rate } = contact
    shares = shares_of(contact, mark_at(plan.contacts, starts), queue)
    sends = shares.sum(share => share.amount)
    may_change = viewer.runs_the_ground() and starts > viewer.now
    Load {
      id,
      station,
      starts,
      minutes,
      rate,
      can_send: contact.can_send(),
      sends,
      shares,
      may_change,
    }
  })
}

fn shares_of(contact: Contact, first_mark: Gigabytes, queue: [Turn]) -> List<Share> {
  queue.filter_map(turn => {
    amount = turn.sent_between(first_mark, first_mark + contact.can_send())
    if amount == 0 { return none }
    picture = turn.picture
    is_last = turn.arrival?.contact.id == contact.id
    some(Share { id: picture.id, title: picture.title, desk: picture.desk, amount, is_last })
  })
}
