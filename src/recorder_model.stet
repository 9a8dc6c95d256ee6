// The recorder as the brief describes it, one minute at a time. None of this runs. plan.stet gets
// its answers in one pass over the pictures, and is proved to agree with it.
import ../share/utc { Minute }
import ./rows { Contact, Picture }

// ## The model
// Amounts are in tenths of a gigabyte.

// What's on board is what the last minute couldn't send, and whatever is taken in this one.
pub spec fn level(pictures: [Picture], contacts: [Contact], minute: Minute) -> Int {
  decreases if pictures.is_empty() { 0 } else { minute + 1 - pictures[0].taken }

  if pictures.is_empty() or minute < pictures[0].taken { return 0 }
  left = max(0, level(pictures, contacts, minute - 1) - rate_during(contacts, minute - 1))
  left + taken_in(pictures, minute)
}

pub spec fn rate_during(contacts: [Contact], minute: Minute) -> Int {
  contacts.sum(it => if it.starts <= minute < it.starts + it.minutes { it.rate.units } else { 0 })
}

pub spec fn taken_in(pictures: [Picture], minute: Minute) -> Int {
  pictures.sum(it => if it.taken == minute { it.size.units } else { 0 })
}

// How much of the picture at `i` is still to be sent. Data goes down oldest first, so that's what
// it adds to what would be on board of the older ones alone.
pub spec fn unsent(pictures: [Picture], contacts: [Contact], i: Int, minute: Minute) -> Int {
  require 0 <= i < pictures.size

  if minute < pictures[i].taken { return pictures[i].size.units }
  level(pictures[..i + 1], contacts, minute) - level(pictures[..i], contacts, minute)
}

pub spec fn sent_in(pictures: [Picture], contacts: [Contact], i: Int, contact: Contact) -> Int {
  require 0 <= i < pictures.size

  unsent(pictures, contacts, i, contact.starts)
    - unsent(pictures, contacts, i, contact.starts + contact.minutes)
}

// How much of the picture at `i`, and of all older ones, no contact sends.
pub spec fn backlog(pictures: [Picture], contacts: [Contact], i: Int) -> Int {
  require 0 <= i < pictures.size

  level(pictures[..i + 1], contacts, max(pictures[i].taken, all_over(contacts)))
}

// A minute by which every contact has ended.
spec fn all_over(contacts: [Contact]) -> Int {
  claim contacts.all(it => it.starts + it.minutes <= result)

  last = contacts.last() else return 0
  max(all_over(contacts[..contacts.size - 1]), last.starts + last.minutes)
}

pub spec fn stays_within(
  pictures: [Picture],
  contacts: [Contact],
  since: Minute,
  most: Int,
) -> Bool {
  every later: Int {
    if later >= since { level(pictures, contacts, later) <= most }
  }
}

pub spec fn is_oldest_first(pictures: [Picture]) -> Bool {
  every j in 0..pictures.size {
    every i in 0..j { pictures[i].taken <= pictures[j].taken }
  }
}

pub spec fn is_earliest_first(contacts: [Contact]) -> Bool {
  every j in 0..contacts.size {
    every i in 0..j { contacts[i].starts <= contacts[j].starts }
  }
}

pub spec fn share_no_minute(a: Contact, b: Contact) -> Bool {
  a.starts + a.minutes <= b.starts or b.starts + b.minutes <= a.starts
}

// No two of them overlap, whatever their order.
pub spec fn are_apart(contacts: [Contact]) -> Bool {
  every j in 0..contacts.size {
    every i in 0..j { share_no_minute(contacts[i], contacts[j]) }
  }
}

// They're both in order and apart.
pub spec fn are_one_at_a_time(contacts: [Contact]) -> Bool {
  every j in 0..contacts.size {
    every i in 0..j {
      contacts[i].starts + contacts[i].minutes <= contacts[j].starts
    }
  }
}

// ## From minutes to the marks of downlink.stet

pub spec fn tape(contacts: [Contact], minute: Minute) -> Int {
  contacts.sum(it => it.rate.units * max(0, min(minute - it.starts, it.minutes)))
}

// The picture at `i` waits, from when it's taken, for just what's on board of the older ones.
pub spec fn start_mark(pictures: [Picture], contacts: [Contact], i: Int) -> Int {
  require 0 <= i < pictures.size

  tape(contacts, pictures[i].taken) + level(pictures[..i], contacts, pictures[i].taken)
}

// The mark at which all of these pictures have gone.
pub spec fn end_mark(pictures: [Picture], contacts: [Contact]) -> Int {
  newest = pictures.last() else return 0
  ahead = end_mark(pictures[..pictures.size - 1], contacts)
  max(ahead, tape(contacts, newest.taken)) + newest.size.units
}

proof fn tape_runs_at_the_rate(contacts: [Contact], minute: Minute) {
  claim tape(contacts, minute) == tape(contacts, minute - 1) + rate_during(contacts, minute - 1)
  claim rate_during(contacts, minute - 1) >= 0 and tape(contacts, minute) >= 0

  if contacts.size > 0 { tape_runs_at_the_rate(contacts[..contacts.size - 1], minute) }
}

// A picture changes nothing before it's taken, and then adds its size.
pub proof fn newest_adds_its_size(pictures: [Picture], contacts: [Contact], minute: Minute) {
  require is_oldest_first(pictures) and pictures.size > 0
  require minute <= pictures[pictures.size - 1].taken

  spec newest = pictures[pictures.size - 1]
  spec added = if minute == newest.taken { newest.size.units } else { 0 }
  claim level(pictures, contacts, minute)
    == level(pictures[..pictures.size - 1], contacts, minute) + added

  decreases minute + 1 - pictures[0].taken

  if minute >= pictures[0].taken { newest_adds_its_size(pictures, contacts, minute - 1) }
}

// Once every picture has been taken, what's on board is the tape that's left to run.
pub proof fn level_is_tape_left(pictures: [Picture], contacts: [Contact], minute: Minute) {
  require is_oldest_first(pictures) and every picture in pictures { picture.taken <= minute }
  claim level(pictures, contacts, minute)
    == max(0, end_mark(pictures, contacts) - tape(contacts, minute))
  decreases if pictures.is_empty() { 0 } else { pictures.size + minute - pictures[0].taken }

  tape_runs_at_the_rate(contacts, minute)
  newest = pictures.last() else return
  if newest.taken == minute {
    newest_adds_its_size(pictures, contacts, minute)  // It lands on what's left of the others.
    level_is_tape_left(pictures[..pictures.size - 1], contacts, minute)
  } else {
    level_is_tape_left(pictures, contacts, minute - 1)
  }
}

// How the level in every minute changes when a pass over the pictures comes to the one at `i`.
pub proof fn next_picture(pictures: [Picture], contacts: [Contact], i: Int) {
  require is_oldest_first(pictures) and 0 <= i < pictures.size
  claim every minute: Int {
    if minute < pictures[i].taken {
      level(pictures[..i + 1], contacts, minute) == level(pictures[..i], contacts, minute)
    } else {
      level(pictures[..i], contacts, minute)
          == max(0, end_mark(pictures[..i], contacts) - tape(contacts, minute))
        and level(pictures[..i + 1], contacts, minute)
          == max(0, end_mark(pictures[..i + 1], contacts) - tape(contacts, minute))
    }
  } by {
    if minute < pictures[i].taken {
      newest_adds_its_size(pictures[..i + 1], contacts, minute)
    } else {
      level_is_tape_left(pictures[..i], contacts, minute)
    }
  }
}

pub proof fn tape_runs_forward(contacts: [Contact], earlier: Minute, later: Minute) {
  require earlier <= later
  claim tape(contacts, earlier) <= tape(contacts, later)
}

// Once a picture is taken, the tape left before its two marks is what's on board without it and
// with it. Until then, the tape hasn't passed either.
pub proof fn marks_give_levels(pictures: [Picture], contacts: [Contact], i: Int, minute: Minute) {
  require is_oldest_first(pictures) and 0 <= i < pictures.size

  spec ahead = start_mark(pictures, contacts, i) - tape(contacts, minute)
  claim if minute < pictures[i].taken {
    ahead >= 0
  } else {
    level(pictures[..i], contacts, minute) == max(0, ahead)
      and level(pictures[..i + 1], contacts, minute) == max(0, ahead + pictures[i].size.units)
  }

  level_is_tape_left(pictures[..i], contacts, pictures[i].taken)
  if minute >= pictures[i].taken {
    tape_runs_forward(contacts, pictures[i].taken, minute)
    level_is_tape_left(pictures[..i], contacts, minute)
  }
}

// Once the newest picture has been taken, the recorder can only empty.
pub proof fn newest_fits_from_then_on(
  older: [Picture],
  newest: Picture,
  contacts: [Contact],
  since: Minute,
  most: Int,
) {
  spec pictures = older + [newest]

  require is_oldest_first(pictures)

  claim if stays_within(older, contacts, since, most)
      and level(pictures, contacts, max(newest.taken, since)) <= most {
    stays_within(pictures, contacts, since, most)
  }

  next_picture(pictures, contacts, older.size)
  first = max(newest.taken, since)
  prove every later: Int {
    if later >= first { tape(contacts, first) <= tape(contacts, later) }
  }
}

pub spec fn whole_tape(contacts: [Contact]) -> Int {
  contacts.sum(it => it.rate.units * it.minutes)
}

pub proof fn tape_has_ends(contacts: [Contact], minute: Minute) {
  claim 0 <= tape(contacts, minute) <= whole_tape(contacts)
  claim if contacts.all(it => minute <= it.starts) { tape(contacts, minute) == 0 }
  claim if contacts.all(it => it.starts + it.minutes <= minute) {
    tape(contacts, minute) == whole_tape(contacts)
  }

  if contacts.size > 0 { tape_has_ends(contacts[..contacts.size - 1], minute) }
}

pub proof fn backlog_is_past_the_tape(pictures: [Picture], contacts: [Contact], i: Int) {
  require is_oldest_first(pictures) and 0 <= i < pictures.size
  claim backlog(pictures, contacts, i)
    == max(0, end_mark(pictures[..i + 1], contacts) - whole_tape(contacts))

  minute = max(pictures[i].taken, all_over(contacts))
  tape_has_ends(contacts, minute)
  level_is_tape_left(pictures[..i + 1], contacts, minute)
}

// Contacts that are over count in full, and those that haven't begun don't count.
pub proof fn tape_in_three_parts(contacts: [Contact], over: Int, begun: Int, minute: Minute) {
  require 0 <= over <= begun <= contacts.size
  require contacts[..over].all(it => it.starts + it.minutes <= minute)
  require contacts[begun..].all(it => minute <= it.starts)
  claim tape(contacts, minute) == whole_tape(contacts[..over]) + tape(contacts[over..begun], minute)
}

// The tape passes a mark in the contact at `i` just when that contact has sent as much.
pub proof fn tape_within_a_contact(contacts: [Contact], i: Int, amount: Int, minute: Minute) {
  require are_one_at_a_time(contacts) and 0 <= i < contacts.size
  require 0 < amount <= contacts[i].rate.units * contacts[i].minutes
  claim (tape(contacts, minute) >= whole_tape(contacts[..i]) + amount)
    == (contacts[i].rate.units * (minute - contacts[i].starts) >= amount)

  tape_has_ends(contacts[..i], minute)
}

// While a contact lasts, no other one moves the tape.
pub proof fn tape_across_a_contact(contacts: [Contact], contact: Contact) {
  require are_one_at_a_time(contacts) and contacts.has(contact)

  spec ends = contact.starts + contact.minutes
  claim tape(contacts, ends)
    == tape(contacts, contact.starts) + contact.rate.units * contact.minutes

  earlier = contacts[..contacts.size - 1]
  if earlier.has(contact) { tape_across_a_contact(earlier, contact) }
}

// ## Changes that nobody has to accept
// A picture has arrived when the level of it and the older ones is 0. So a change that raises no
// level delays nobody, and can't overfill the recorder.

pub proof fn withdrawing_harms_nobody(
  pictures: [Picture],
  contacts: [Contact],
  id: Str,
  minute: Minute,
) {
  require is_oldest_first(pictures)

  spec rest = pictures.filter(it => it.id != id)
  claim 0 <= level(rest, contacts, minute) <= level(pictures, contacts, minute)

  decreases if pictures.is_empty() { 0 } else { minute + 1 - pictures[0].taken }

  if pictures.size > 0 and minute >= pictures[0].taken {
    withdrawing_harms_nobody(pictures, contacts, id, minute - 1)
  }
}

pub proof fn more_contacts_harm_nobody(
  pictures: [Picture],
  contacts: [Contact],
  added: [Contact],
  all: [Contact],
  minute: Minute,
) {
  require is_permutation(all, contacts + added)
  claim 0 <= level(pictures, all, minute) <= level(pictures, contacts, minute)
  decreases if pictures.is_empty() { 0 } else { minute + 1 - pictures[0].taken }

  if pictures.size > 0 and minute >= pictures[0].taken {
    more_contacts_harm_nobody(pictures, contacts, added, all, minute - 1)
  }
}
