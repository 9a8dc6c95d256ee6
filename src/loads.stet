// What each contact carries, as the page shows it.
import fields
import ../share/desks { Desk }
import ../share/sizes { Gigabytes }
import ../share/utc { Minute }
import ./plan { Plan, Turn }
import ./recorder_model { marks_give_levels, sent_in, tape, unsent }
import ./report_model {
  each_adds_its_share, gone_between, most_received, older_ones_send_no_more,
  sends_no_more_than_received,
}
import ./rows { Contact }
import ./state { Viewer }

// The part of a picture that goes down in one contact.
pub data Share { key id: Text, title: Text, desk: Desk, amount: Gigabytes, is_last: Bool }

pub data Load {
  key id: Text,
  station: Text,
  starts: Minute,
  minutes: Int,
  rate: Gigabytes,
  can_send: Gigabytes,
  sends: Gigabytes,
  shares: List<Share>,
  received: Gigabytes?,  // the latest report
  may_change: Bool,
  may_report: Bool,
}

pub Load is fields.Fields

// The loads of some of a plan's contacts.
pub fn of(contacts: [Contact], plan: Plan, viewer: Viewer) -> List<Load> {
  claim result.size == contacts.size
  claim every i, contact in contacts {
    if plan.is_sound() and plan.contacts.has(contact) { is_load_of(plan, contact, result[i]) }
  }

  // No contact is shown as sending more than was reported.
  claim every i, contact in contacts {
    if plan.is_sound() and plan.follows_reports() and plan.contacts.has(contact) {
      result[i].received == contact.received and result[i].sends.units <= most_received(contact)
    }
  }

  queue = plan.queue()
  contacts.map(contact => {
    Contact { id, station, starts, minutes, rate, .. } = contact
    shares = shares_of(contact, plan, queue)
    sends = shares.sum(share => share.amount)
    may_change = viewer.runs_the_ground() and starts > viewer.now
    Load {
      id,
      station,
      starts,
      minutes,
      rate,
      can_send: contact.can_send(),
      sends,
      shares,
      received: contact.received.map(it => Gigabytes(it)),
      may_change,
      may_report: viewer.runs_the_ground() and contact.can_be_reported(viewer.now),
    }
  })
}

fn shares_of(contact: Contact, plan: Plan, queue: [Turn]) -> List<Share> {
  require contact.starts <= Int.max_value() - contact.minutes  // Its end is a Minute too.
  proved require queue.size == plan.pictures.size
  proved require every i, turn in queue { plan.is_turn_of(i, turn) and plan.has_marks_of(i, turn) }
  proved require every j in 0..queue.size {
    every i in 0..j { queue[i].last_mark <= queue[j].first_mark }
  }

  claim if plan.is_sound() and plan.contacts.has(contact) {
    are_shares_of(plan, plan.pictures.size, contact, result)
  }

  claim if plan.is_sound() and plan.follows_reports() and plan.contacts.has(contact) {
    result.sum(share => share.amount.units) <= most_received(contact)
  }

  (mark, end_mark) = (plan.mark_at(contact.starts), plan.mark_at(contact.ends()))
  first = queue.partition_point(it => it.last_mark <= mark)
  end = queue.partition_point(it => it.first_mark < end_mark)

  // The turns that are skipped have no share in it.
  prove every i, turn in queue {
    if plan.is_sound() and plan.contacts.has(contact) and not (first <= i < end) {
      sent_in(plan.pictures, plan.links, i, contact) == 0
    }
  } by {
    sends_only_its_own_stretch(plan, i, turn, contact)
  }

  spec ends = contact.starts + contact.minutes
  proof older_ones_send_no_more(plan.pictures, plan.links, first, contact.starts, ends)
  proof older_ones_send_no_more(plan.pictures, plan.links, end, contact.starts, ends)
  proof if plan.is_sound() and plan.contacts.find(contact) is some(i) {
    sends_no_more_than_received(plan.pictures, plan.contacts, i, ends)
  }

  var shares = List<Share>()
  for at in first..end {
    invariant if plan.is_sound() and plan.contacts.has(contact) {
      shares.sum(share => share.amount.units)
        <= gone_between(plan.pictures[..at], plan.links, contact.starts, ends)
    }

    invariant if plan.is_sound() and plan.contacts.has(contact) {
      are_shares_of(plan, at, contact, shares)
    }

    proof each_adds_its_share(plan.pictures, plan.links, at, contact)
    turn = queue[at]
    amount = plan.amount_sent(turn, contact, mark, end_mark)
    if amount == 0 { continue }
    picture = turn.picture
    is_last = turn.arrival?.contact.id == contact.id
    proof finishes_in_its_own_contact(plan, at, turn, contact)
    shares.push(Share { id: picture.id, title: picture.title, desk: picture.desk, amount, is_last })
  }

  shares
}

spec fn is_load_of(plan: Plan, contact: Contact, load: Load) -> Bool {
  load.id == contact.id
    and are_shares_of(plan, plan.pictures.size, contact, load.shares)
    and load.sends.units == load.shares.sum(share => share.amount.units)
}

// Of the first `count` pictures, there's one share for each that the contact sends some of.
spec fn are_shares_of(plan: Plan, count: Int, contact: Contact, shares: [Share]) -> Bool {
  require 0 <= count <= plan.pictures.size

  has_no_other = every share in shares {
    any i in 0..count { is_share_of(plan, i, contact, share) }
  }

  misses_none = every i in 0..count {
    if sent_in(plan.pictures, plan.links, i, contact) > 0 {
      shares.any(share => share.id == plan.pictures[i].id)
    }
  }

  has_no_other and misses_none and shares.all_distinct(share => share.id)
}

spec fn is_share_of(plan: Plan, i: Int, contact: Contact, share: Share) -> Bool {
  require 0 <= i < plan.pictures.size

  left = unsent(plan.pictures, plan.links, i, contact.starts + contact.minutes)
  share.id == plan.pictures[i].id
    and share.amount > 0
    and share.amount.units == sent_in(plan.pictures, plan.links, i, contact)
    and share.is_last == (left == 0)
}

// A contact sends nothing of a picture whose turn is all before it, or all after it.
proof fn sends_only_its_own_stretch(plan: Plan, i: Int, turn: Turn, contact: Contact) {
  require 0 <= i < plan.pictures.size and plan.has_marks_of(i, turn)
  require plan.is_sound() and plan.contacts.has(contact)

  spec ends = contact.starts + contact.minutes
  claim if turn.last_mark.units <= tape(plan.links, contact.starts)
      or turn.first_mark.units >= tape(plan.links, ends) {
    sent_in(plan.pictures, plan.links, i, contact) == 0
  }

  marks_give_levels(plan.pictures, plan.links, i, ends)
  marks_give_levels(plan.pictures, plan.links, i, contact.starts)
}

// Of the contacts that send some of a picture, its arrival names the one that leaves none.
proof fn finishes_in_its_own_contact(plan: Plan, i: Int, turn: Turn, contact: Contact) {
  require 0 <= i < plan.pictures.size and plan.is_turn_of(i, turn)
  require contact.starts <= Int.max_value() - contact.minutes

  spec ends = contact.starts + contact.minutes
  claim if plan.is_sound()
      and plan.contacts.has(contact)
      and sent_in(plan.pictures, plan.links, i, contact) > 0 {
    (turn.arrival?.contact.id == contact.id) == (unsent(plan.pictures, plan.links, i, ends) == 0)
  }

  marks_give_levels(plan.pictures, plan.links, i, turn.picture.taken)
}
