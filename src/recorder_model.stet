// The recorder as the brief describes it, one minute at a time. None of this runs. plan.stet gets
// its answers in one pass over the pictures, and is proved to agree with it.
import ../share/utc { Minute }
import ./links { Link }
import ./rows { Contact, Picture }

// ## The model
// Amounts are in tenths of a gigabyte. Each contact is given by its link, which says where it
// stops.

// What's on board is what the last minute couldn't send, and whatever is taken in this one.
pub spec fn level(pictures: [Picture], links: [Link], minute: Minute) -> Int {
  decreases if pictures.is_empty() { 0 } else { minute + 1 - pictures[0].taken }

  if pictures.is_empty() or minute < pictures[0].taken { return 0 }
  left = max(0, level(pictures, links, minute - 1) - rate_during(links, minute - 1))
  left + taken_in(pictures, minute)
}

pub spec fn rate_during(links: [Link], minute: Minute) -> Int {
  links.sum(it => rate_of(it, minute))
}

pub spec fn rate_of(link: Link, minute: Minute) -> Int {
  if not (link.starts <= minute < link.starts + link.minutes) { return 0 }
  max(0, min(link.rate.units, link.length.units - link.rate.units * (minute - link.starts)))
}

pub spec fn taken_in(pictures: [Picture], minute: Minute) -> Int {
  pictures.sum(it => if it.taken == minute { it.size.units } else { 0 })
}

// How much of the picture at `i` is still to be sent. Data goes down oldest first, so that's what
// it adds to what would be on board of the older ones alone.
pub spec fn unsent(pictures: [Picture], links: [Link], i: Int, minute: Minute) -> Int {
  require 0 <= i < pictures.size

  if minute < pictures[i].taken { return pictures[i].size.units }
  level(pictures[..i + 1], links, minute) - level(pictures[..i], links, minute)
}

pub spec fn sent_in(pictures: [Picture], links: [Link], i: Int, contact: Contact) -> Int {
  require 0 <= i < pictures.size

  unsent(pictures, links, i, contact.starts)
    - unsent(pictures, links, i, contact.starts + contact.minutes)
}

// How much of the picture at `i`, and of all older ones, no contact sends.
pub spec fn backlog(pictures: [Picture], links: [Link], i: Int) -> Int {
  require 0 <= i < pictures.size

  level(pictures[..i + 1], links, max(pictures[i].taken, all_over(links)))
}

// A minute by which every contact has ended.
spec fn all_over(links: [Link]) -> Int {
  claim links.all(it => it.starts + it.minutes <= result)

  last = links.last() else return 0
  max(all_over(links[..links.size - 1]), last.starts + last.minutes)
}

pub spec fn stays_within(pictures: [Picture], links: [Link], since: Minute, most: Int) -> Bool {
  every later: Int {
    if later >= since { level(pictures, links, later) <= most }
  }
}

pub spec fn is_oldest_first(pictures: [Picture]) -> Bool {
  every j in 0..pictures.size {
    every i in 0..j { pictures[i].taken <= pictures[j].taken }
  }
}

pub spec fn is_earliest_first(contacts: [Contact]) -> Bool {
  every j in 0..contacts.size {
    every i in 0..j { contacts[i].starts <= contacts[j].starts }
  }
}

pub spec fn share_no_minute(a: Contact, b: Contact) -> Bool {
  a.starts + a.minutes <= b.starts or b.starts + b.minutes <= a.starts
}

// No two of them overlap, whatever their order.
pub spec fn are_apart(contacts: [Contact]) -> Bool {
  every j in 0..contacts.size {
    every i in 0..j { share_no_minute(contacts[i], contacts[j]) }
  }
}

// They're both in order and apart.
pub spec fn are_one_at_a_time(links: [Link]) -> Bool {
  every j in 0..links.size {
    every i in 0..j { links[i].starts + links[i].minutes <= links[j].starts }
  }
}

// ## From minutes to the marks of downlink.stet

pub spec fn tape(links: [Link], minute: Minute) -> Int {
  links.sum(it => min(it.rate.units * max(0, min(minute - it.starts, it.minutes)), it.length.units))
}

// The picture at `i` waits, from when it's taken, for just what's on board of the older ones.
pub spec fn start_mark(pictures: [Picture], links: [Link], i: Int) -> Int {
  require 0 <= i < pictures.size

  tape(links, pictures[i].taken) + level(pictures[..i], links, pictures[i].taken)
}

// The mark at which all of these pictures have gone.
pub spec fn end_mark(pictures: [Picture], links: [Link]) -> Int {
  newest = pictures.last() else return 0
  ahead = end_mark(pictures[..pictures.size - 1], links)
  max(ahead, tape(links, newest.taken)) + newest.size.units
}

proof fn tape_runs_at_the_rate(links: [Link], minute: Minute) {
  claim tape(links, minute) == tape(links, minute - 1) + rate_during(links, minute - 1)
  claim rate_during(links, minute - 1) >= 0 and tape(links, minute) >= 0

  if links.size > 0 { tape_runs_at_the_rate(links[..links.size - 1], minute) }
}

// A picture changes nothing before it's taken, and then adds its size.
pub proof fn newest_adds_its_size(pictures: [Picture], links: [Link], minute: Minute) {
  require is_oldest_first(pictures) and pictures.size > 0
  require minute <= pictures[pictures.size - 1].taken

  spec newest = pictures[pictures.size - 1]
  spec added = if minute == newest.taken { newest.size.units } else { 0 }
  claim level(pictures, links, minute)
    == level(pictures[..pictures.size - 1], links, minute) + added

  decreases minute + 1 - pictures[0].taken

  if minute >= pictures[0].taken { newest_adds_its_size(pictures, links, minute - 1) }
}

// Once every picture has been taken, what's on board is the tape that's left to run.
pub proof fn level_is_tape_left(pictures: [Picture], links: [Link], minute: Minute) {
  require is_oldest_first(pictures) and every picture in pictures { picture.taken <= minute }
  claim level(pictures, links, minute) == max(0, end_mark(pictures, links) - tape(links, minute))
  decreases if pictures.is_empty() { 0 } else { pictures.size + minute - pictures[0].taken }

  tape_runs_at_the_rate(links, minute)
  newest = pictures.last() else return
  if newest.taken == minute {
    newest_adds_its_size(pictures, links, minute)  // It lands on what's left of the others.
    level_is_tape_left(pictures[..pictures.size - 1], links, minute)
  } else {
    level_is_tape_left(pictures, links, minute - 1)
  }
}

// How the level in every minute changes when a pass over the pictures comes to the one at `i`.
pub proof fn next_picture(pictures: [Picture], links: [Link], i: Int) {
  require is_oldest_first(pictures) and 0 <= i < pictures.size
  claim every minute: Int {
    if minute < pictures[i].taken {
      level(pictures[..i + 1], links, minute) == level(pictures[..i], links, minute)
    } else {
      level(pictures[..i], links, minute)
          == max(0, end_mark(pictures[..i], links) - tape(links, minute))
        and level(pictures[..i + 1], links, minute)
          == max(0, end_mark(pictures[..i + 1], links) - tape(links, minute))
    }
  } by {
    if minute < pictures[i].taken {
      newest_adds_its_size(pictures[..i + 1], links, minute)
    } else {
      level_is_tape_left(pictures[..i], links, minute)
    }
  }
}

pub proof fn tape_runs_forward(links: [Link], earlier: Minute, later: Minute) {
  require earlier <= later
  claim tape(links, earlier) <= tape(links, later)
}

// Once a picture is taken, the tape left before its two marks is what's on board without it and
// with it. Until then, the tape hasn't passed either.
pub proof fn marks_give_levels(pictures: [Picture], links: [Link], i: Int, minute: Minute) {
  require is_oldest_first(pictures) and 0 <= i < pictures.size

  spec ahead = start_mark(pictures, links, i) - tape(links, minute)
  claim if minute < pictures[i].taken {
    ahead >= 0
  } else {
    level(pictures[..i], links, minute) == max(0, ahead)
      and level(pictures[..i + 1], links, minute) == max(0, ahead + pictures[i].size.units)
  }

  level_is_tape_left(pictures[..i], links, pictures[i].taken)
  if minute >= pictures[i].taken {
    tape_runs_forward(links, pictures[i].taken, minute)
    level_is_tape_left(pictures[..i], links, minute)
  }
}

// Once the newest picture has been taken, the recorder can only empty.
pub proof fn newest_fits_from_then_on(
  older: [Picture],
  newest: Picture,
  links: [Link],
  since: Minute,
  most: Int,
) {
  spec pictures = older + [newest]

  require is_oldest_first(pictures)

  claim if stays_within(older, links, since, most)
      and level(pictures, links, max(newest.taken, since)) <= most {
    stays_within(pictures, links, since, most)
  }

  next_picture(pictures, links, older.size)
  first = max(newest.taken, since)
  prove every later: Int {
    if later >= first { tape(links, first) <= tape(links, later) }
  }
}

pub spec fn whole_tape(links: [Link]) -> Int { links.sum(it => it.length.units) }

pub proof fn tape_has_ends(links: [Link], minute: Minute) {
  claim 0 <= tape(links, minute) <= whole_tape(links)
  claim if links.all(it => minute <= it.starts) { tape(links, minute) == 0 }
  claim if links.all(it => it.starts + it.minutes <= minute) {
    tape(links, minute) == whole_tape(links)
  }

  if links.size > 0 { tape_has_ends(links[..links.size - 1], minute) }
}

pub proof fn backlog_is_past_the_tape(pictures: [Picture], links: [Link], i: Int) {
  require is_oldest_first(pictures) and 0 <= i < pictures.size
  claim backlog(pictures, links, i)
    == max(0, end_mark(pictures[..i + 1], links) - whole_tape(links))

  minute = max(pictures[i].taken, all_over(links))
  tape_has_ends(links, minute)
  level_is_tape_left(pictures[..i + 1], links, minute)
}

// Contacts that are over count in full, and those that haven't begun don't count.
pub proof fn tape_in_three_parts(links: [Link], over: Int, begun: Int, minute: Minute) {
  require 0 <= over <= begun <= links.size
  require links[..over].all(it => it.starts + it.minutes <= minute)
  require links[begun..].all(it => minute <= it.starts)
  claim tape(links, minute) == whole_tape(links[..over]) + tape(links[over..begun], minute)
}

// The tape passes a mark in the contact at `i` just when that contact has sent as much.
pub proof fn tape_within_a_contact(links: [Link], i: Int, amount: Int, minute: Minute) {
  require are_one_at_a_time(links) and 0 <= i < links.size
  require 0 < amount <= links[i].length.units
  claim (tape(links, minute) >= whole_tape(links[..i]) + amount)
    == (links[i].rate.units * (minute - links[i].starts) >= amount)

  tape_has_ends(links[..i], minute)
}

// ## Changes that nobody has to accept
// A picture has arrived when the level of it and the older ones is 0. So a change that raises no
// level delays nobody, and can't overfill the recorder.

pub proof fn withdrawing_harms_nobody(pictures: [Picture], links: [Link], id: Str, minute: Minute) {
  require is_oldest_first(pictures)

  spec rest = pictures.filter(it => it.id != id)
  claim 0 <= level(rest, links, minute) <= level(pictures, links, minute)

  decreases if pictures.is_empty() { 0 } else { minute + 1 - pictures[0].taken }

  if pictures.size > 0 and minute >= pictures[0].taken {
    withdrawing_harms_nobody(pictures, links, id, minute - 1)
  }
}

pub proof fn more_contacts_harm_nobody(
  pictures: [Picture],
  links: [Link],
  added: [Link],
  all: [Link],
  minute: Minute,
) {
  require is_permutation(all, links + added)
  claim 0 <= level(pictures, all, minute) <= level(pictures, links, minute)
  decreases if pictures.is_empty() { 0 } else { minute + 1 - pictures[0].taken }

  if pictures.size > 0 and minute >= pictures[0].taken {
    more_contacts_harm_nobody(pictures, links, added, all, minute - 1)
  }
}
