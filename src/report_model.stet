// What the contacts send once some have been reported, one minute at a time. None of this runs.
// links.stet works out where each contact stops, and is proved to agree with it.
import ../share/utc { Minute }
import ./links { Link, are_links_of }
import ./recorder_model {
  are_apart, is_earliest_first, is_oldest_first, level, marks_give_levels, rate_during, rate_of,
  sent_in, taken_in, tape_runs_forward,
}
import ./rows { Contact, Picture }

// ## The model
// Amounts are in tenths of a gigabyte.

pub spec fn taken_by(pictures: [Picture], minute: Minute) -> Int {
  pictures.sum(it => if it.taken <= minute { it.size.units } else { 0 })
}

// All that has gone down before this minute begins. A contact sends what's on board at its rate,
// until it has sent what was reported.
pub spec fn sent_by(pictures: [Picture], contacts: [Contact], minute: Minute) -> Int {
  decreases if contacts.is_empty() { 0 } else { max(0, minute - contacts[0].starts) }

  if contacts.is_empty() or minute <= contacts[0].starts { return 0 }
  before = sent_by(pictures, contacts, minute - 1)
  contact =
    contacts.first_where(it => it.starts < minute <= it.starts + it.minutes) else return before
  as_planned = min(before + contact.rate.units, taken_by(pictures, minute - 1))
  received = contact.received else return as_planned
  min(as_planned, sent_by(pictures, contacts, contact.starts) + received.units)
}

// With these links, recorder_model.stet has on board just what has been taken and hasn't gone down.
pub spec fn follows_reports(pictures: [Picture], contacts: [Contact], links: [Link]) -> Bool {
  every minute: Int {
    level(pictures, links, minute)
      == taken_by(pictures, minute) - sent_by(pictures, contacts, minute)
  }
}

// ## From contacts to links

pub spec fn are_in_line(contacts: [Contact]) -> Bool {
  is_earliest_first(contacts) and are_apart(contacts)
}

pub spec fn sends_the_same(
  pictures: [Picture],
  contacts: [Contact],
  link: Link,
  minute: Minute,
) -> Bool {
  sent = sent_by(pictures, contacts, minute)
  sent_by(pictures, contacts, minute + 1)
    == min(sent + rate_of(link, minute), taken_by(pictures, minute))
}

pub spec fn runs_the_same(pictures: [Picture], contacts: [Contact], link: Link) -> Bool {
  every minute in link.starts..link.starts + link.minutes {
    sends_the_same(pictures, contacts, link, minute)
  }
}

pub proof fn during_a_contact(pictures: [Picture], contacts: [Contact], i: Int, minute: Minute) {
  require are_in_line(contacts) and 0 <= i < contacts.size
  require contacts[i].starts <= minute < contacts[i].starts + contacts[i].minutes

  spec as_planned =
    min(sent_by(pictures, contacts, minute) + contacts[i].rate.units, taken_by(pictures, minute))
  claim sent_by(pictures, contacts, minute + 1)
    == if contacts[i].received is some(received) {
      min(as_planned, sent_by(pictures, contacts, contacts[i].starts) + received.units)
    } else {
      as_planned
    }
}

pub proof fn between_contacts(
  pictures: [Picture],
  contacts: [Contact],
  first: Minute,
  last: Minute,
) {
  require first <= last and contacts.all(it => it.starts + it.minutes <= first or last <= it.starts)
  claim sent_by(pictures, contacts, last) == sent_by(pictures, contacts, first)
  decreases last - first

  if first < last { between_contacts(pictures, contacts, first, last - 1) }
}

pub proof fn unreported_runs_in_full(pictures: [Picture], contacts: [Contact], i: Int, link: Link) {
  require are_in_line(contacts) and 0 <= i < contacts.size and contacts[i].received is none
  require link.starts == contacts[i].starts and link.minutes == contacts[i].minutes
  require link.rate == contacts[i].rate and link.length.units == link.rate.units * link.minutes
  claim runs_the_same(pictures, contacts, link)

  prove every minute in link.starts..link.starts + link.minutes {
    sends_the_same(pictures, contacts, link, minute)
  } by {
    during_a_contact(pictures, contacts, i, minute)
    prove rate_of(link, minute) == link.rate.units
  }
}

proof fn taken_adds_up(pictures: [Picture], minute: Minute) {
  claim taken_by(pictures, minute) == taken_by(pictures, minute - 1) + taken_in(pictures, minute)
  claim taken_in(pictures, minute) >= 0 and taken_by(pictures, minute - 1) >= 0
  claim if pictures.all(it => it.taken > minute) { taken_by(pictures, minute) == 0 }

  if pictures.size > 0 { taken_adds_up(pictures[..pictures.size - 1], minute) }
}

proof fn one_link_at_a_time(links: [Link], i: Int, minute: Minute) {
  require every j, link in links {
    j == i or not (link.starts <= minute < link.starts + link.minutes)
  }

  claim rate_during(links, minute)
    == if 0 <= i < links.size { rate_of(links[i], minute) } else { 0 }

  if links.size > 0 { one_link_at_a_time(links[..links.size - 1], i, minute) }
}

pub proof fn links_give_the_same_level(
  pictures: [Picture],
  contacts: [Contact],
  links: [Link],
  minute: Minute,
) {
  require is_oldest_first(pictures) and are_in_line(contacts) and are_links_of(links, contacts)
  require every link in links { runs_the_same(pictures, contacts, link) }
  claim level(pictures, links, minute)
    == taken_by(pictures, minute) - sent_by(pictures, contacts, minute)
  claim level(pictures, links, minute) >= 0 and sent_by(pictures, contacts, minute) >= 0

  spec first = min(pictures.first()?.taken else 0, contacts.first()?.starts else 0)

  decreases minute + 1 - first

  taken_adds_up(pictures, minute)
  if minute < first { return }
  links_give_the_same_level(pictures, contacts, links, minute - 1)
  i = contacts.find_where(it => it.starts < minute <= it.starts + it.minutes) else -1
  one_link_at_a_time(links, i, minute - 1)
  if i >= 0 {
    prove sends_the_same(pictures, contacts, links[i], minute - 1)
  }
}

// ## What a report rules out

// How much of these pictures goes down from one minute until another.
pub spec fn gone_between(pictures: [Picture], links: [Link], first: Minute, last: Minute) -> Int {
  (taken_by(pictures, last) - level(pictures, links, last))
    - (taken_by(pictures, first) - level(pictures, links, first))
}

pub proof fn each_adds_its_share(pictures: [Picture], links: [Link], i: Int, contact: Contact) {
  require is_oldest_first(pictures) and 0 <= i < pictures.size

  spec ends = contact.starts + contact.minutes
  claim gone_between(pictures[..i + 1], links, contact.starts, ends)
    == gone_between(pictures[..i], links, contact.starts, ends)
      + sent_in(pictures, links, i, contact)

  proof if contact.starts < pictures[i].taken {
    recorder_model.newest_adds_its_size(pictures[..i + 1], links, contact.starts)
  }

  proof if ends < pictures[i].taken {
    recorder_model.newest_adds_its_size(pictures[..i + 1], links, ends)
  }
}

// Newer pictures only add to what goes down.
pub proof fn older_ones_send_no_more(
  pictures: [Picture],
  links: [Link],
  count: Int,
  first: Minute,
  last: Minute,
) {
  require is_oldest_first(pictures) and 0 <= count <= pictures.size and first <= last
  claim 0
    <= gone_between(pictures[..count], links, first, last)
    <= gone_between(pictures, links, first, last)
  decreases pictures.size

  if pictures.is_empty() { return }
  i = pictures.size - 1
  older_ones_send_no_more(pictures[..i], links, min(count, i), first, last)
  recorder_model.next_picture(pictures, links, i)
  marks_give_levels(pictures, links, i, first)
  marks_give_levels(pictures, links, i, last)
  tape_runs_forward(links, first, last)
}

// The most that can have reached its station.
pub spec fn most_received(contact: Contact) -> Int {
  contact.received?.units else contact.rate.units * contact.minutes
}

pub proof fn sends_no_more_than_received(
  pictures: [Picture],
  contacts: [Contact],
  i: Int,
  minute: Minute,
) {
  require are_in_line(contacts) and 0 <= i < contacts.size
  require contacts[i].starts <= minute <= contacts[i].starts + contacts[i].minutes

  spec sent = sent_by(pictures, contacts, minute) - sent_by(pictures, contacts, contacts[i].starts)
  claim sent <= contacts[i].rate.units * (minute - contacts[i].starts)
    and sent <= most_received(contacts[i])

  decreases minute - contacts[i].starts

  if minute > contacts[i].starts {
    sends_no_more_than_received(pictures, contacts, i, minute - 1)
    during_a_contact(pictures, contacts, i, minute - 1)
  }
}

proof fn all_send_no_more_than_received(
  pictures: [Picture],
  contacts: [Contact],
  begun: Int,
  minute: Minute,
) {
  require are_in_line(contacts) and 0 <= begun <= contacts.size
  require contacts[begun..].all(it => minute <= it.starts)
  claim sent_by(pictures, contacts, minute) <= contacts[..begun].sum(it => most_received(it))
  decreases begun

  if begun == 0 { return }
  (starts, ends) =
    (contacts[begun - 1].starts, contacts[begun - 1].starts + contacts[begun - 1].minutes)
  all_send_no_more_than_received(pictures, contacts, begun - 1, min(minute, starts))
  if minute > starts {
    sends_no_more_than_received(pictures, contacts, begun - 1, min(minute, ends))
  }

  if minute > ends { between_contacts(pictures, contacts, ends, minute) }
}

// The picture at `i` is only down by this minute if the stations whose contacts had begun by then
// received enough for all of it, and for every older one.
pub proof fn delivers_only_what_arrived(
  pictures: [Picture],
  contacts: [Contact],
  links: [Link],
  i: Int,
  begun: Int,
  minute: Minute,
) {
  require is_oldest_first(pictures)
    and are_in_line(contacts)
    and follows_reports(pictures, contacts, links)
  require 0 <= i < pictures.size and 0 <= begun <= contacts.size
  require contacts[begun..].all(it => minute <= it.starts)
  claim if pictures[i].taken <= minute and level(pictures[..i + 1], links, minute) == 0 {
    pictures[..i + 1].sum(it => it.size.units) <= contacts[..begun].sum(it => most_received(it))
  }

  if minute < pictures[i].taken { return }
  first = pictures[0].taken - 1
  taken_adds_up(pictures, first)
  taken_adds_up(pictures[..i + 1], first)
  older_ones_send_no_more(pictures, links, i + 1, first, minute)
  all_send_no_more_than_received(pictures, contacts, begun, minute)
  prove taken_by(pictures[..i + 1], minute) == pictures[..i + 1].sum(it => it.size.units)
}
