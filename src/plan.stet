// The recorder's arithmetic: how full it gets, and when each picture reaches the ground.
part bumping
part recording

import ../share/sizes { Gigabytes }
import ../share/utc { Minute }
import ./capacities { Capacities }
import ./downlink { Arrival, are_start_marks }
import ./links { Link, are_links_of }
import ./recorder_model {
  are_apart, are_one_at_a_time, backlog_is_past_the_tape, end_mark, is_earliest_first,
  is_oldest_first, level, marks_give_levels, newest_fits_from_then_on, next_picture, sent_in,
  share_no_minute, start_mark, stays_within, tape,
}
import ./report_model
import ./rows { Contact, Picture }

// The recorder is empty before the first of these pictures.
pub type Plan {
  pub readonly pictures: List<Picture>,
  pub readonly contacts: List<Contact>,
  pub readonly links: List<Link>,  // one for each contact
  pub readonly capacity: Gigabytes,
  start_marks: List<Gigabytes>,
}
  claim is_in_turn(@pictures) and is_earliest_first(@contacts)
  claim are_links_of(@links, @contacts) and are_start_marks(@start_marks, @links)

// Ids sort in the order that they were made, so they settle a tie between two pictures.
pub spec fn is_in_turn(pictures: [Picture]) -> Bool {
  is_oldest_first(pictures) and every j in 0..pictures.size {
    every i in 0..j {
      if pictures[i].taken == pictures[j].taken { pictures[i].id <= pictures[j].id }
    }
  }
}

// What a plan needs for its arrival times to mean anything.
pub spec fn Plan.is_sound(self) -> Bool {
  are_apart(@contacts) and have_own_ids(@pictures, @contacts)
}

pub spec fn have_own_ids(pictures: [Picture], contacts: [Contact]) -> Bool {
  pictures.all_distinct(it => it.id) and contacts.all_distinct(it => it.id)
}

// Each contact stops just where its report says.
pub spec fn Plan.follows_reports(self) -> Bool {
  report_model.follows_reports(@pictures, @contacts, @links) or not are_apart(@contacts)
}

pub fn Plan.new(pictures: [Picture], contacts: [Contact], capacity: Gigabytes) -> Plan {
  claim is_permutation(result.pictures, pictures) and is_permutation(result.contacts, contacts)
  claim result.capacity == capacity and result.follows_reports()
  claim if are_apart(contacts) and have_own_ids(pictures, contacts) { result.is_sound() }

  Plan.in_order(
    pictures.sorted_by(picture => (picture.taken, picture.id[..])),
    contacts.sorted_by(contact => contact.starts),
    capacity,
  )
}

fn Plan.in_order(
  take pictures: List<Picture>,
  take contacts: List<Contact>,
  capacity: Gigabytes,
) -> Plan {
  proved require is_in_turn(pictures) and is_earliest_first(contacts)

  as_run = links.of(pictures, contacts)
  Plan { start_marks: downlink.start_marks(as_run), links: as_run, pictures, contacts, capacity }
}

// The plan with this picture added, or in place of the one that has its id.
pub fn Plan.with_picture(self, picture: Picture) -> Plan {
  claim result.pictures.has(picture) and result.pictures.count(it => it.id == picture.id) == 1
  claim is_permutation(
    result.pictures.filter(it => it.id != picture.id),
    @pictures.filter(it => it.id != picture.id),
  )
  claim result.contacts == @contacts and result.capacity == @capacity and result.follows_reports()
  claim if @is_sound() { result.is_sound() }

  Plan(@pictures.filter(other => other.id != picture.id) + [picture], @contacts, @capacity)
}

pub fn Plan.with_pictures(self, added: [Picture]) -> Plan {
  claim is_permutation(result.pictures, @pictures + added)
  claim result.contacts == @contacts and result.capacity == @capacity and result.follows_reports()
  claim if @is_sound() and (@pictures + added).all_distinct(it => it.id) { result.is_sound() }

  Plan(@pictures + added, @contacts, @capacity)
}

pub fn Plan.with_contact(self, contact: Contact) -> Plan {
  claim result.contacts.has(contact) and result.contacts.count(it => it.id == contact.id) == 1
  claim is_permutation(
    result.contacts.filter(it => it.id != contact.id),
    @contacts.filter(it => it.id != contact.id),
  )
  claim result.pictures == @pictures and result.capacity == @capacity and result.follows_reports()
  claim if @is_sound()
      and @contacts.all(it => it.id == contact.id or share_no_minute(it, contact)) {
    result.is_sound()
  }

  others = @contacts.filter(other => other.id != contact.id)
  prove if @is_sound() { are_apart(others) }
  prove if are_apart(others) and others.all(it => share_no_minute(it, contact)) {
    are_apart(others + [contact])
  }

  Plan(@pictures, others + [contact], @capacity)
}

// The plan with each of these added, or in place of the one that has its id.
pub fn Plan.with_contacts(self, listed: [Contact]) -> Plan {
  claim is_permutation(
    result.contacts,
    @contacts.filter(saved => listed.all(it => it.id != saved.id)) + listed,
  )
  claim result.pictures == @pictures and result.capacity == @capacity and result.follows_reports()
  claim if @is_sound()
      and are_apart(listed)
      and listed.all_distinct(it => it.id)
      and @contacts.all(saved => gives_way_to(listed, saved)) {
    result.is_sound()
  }

  ids = Set.of(listed.map(it => it.id))
  others = @contacts.filter(it => not ids.has(it.id))
  prove others == @contacts.filter(saved => listed.all(it => it.id != saved.id))
  proof joining_keeps_apart(@contacts, listed)
  Plan(@pictures, others + listed, @capacity)
}

proof fn joining_keeps_apart(contacts: [Contact], listed: [Contact]) {
  spec others = contacts.filter(saved => listed.all(it => it.id != saved.id))
  claim if are_apart(contacts)
      and are_apart(listed)
      and contacts.all(saved => gives_way_to(listed, saved)) {
    are_apart(others + listed)
  }

  claim if contacts.all_distinct(it => it.id) and listed.all_distinct(it => it.id) {
    (others + listed).all_distinct(it => it.id)
  }
}

// One of the listed contacts takes its place, or else none of them overlaps it.
pub spec fn gives_way_to(listed: [Contact], saved: Contact) -> Bool {
  listed.any(it => it.id == saved.id) or listed.all(it => share_no_minute(saved, it))
}

pub fn Plan.without_contact(self, id: Str) -> Plan {
  claim result.contacts == @contacts.filter(it => it.id != id)
  claim result.pictures == @pictures and result.capacity == @capacity and result.follows_reports()
  claim if @is_sound() { result.is_sound() }

  Plan.in_order(@pictures, @contacts.filter(contact => contact.id != id), @capacity)
}

pub fn Plan.with_capacity(self, capacity: Gigabytes) -> Plan {
  claim result.pictures == @pictures
    and result.contacts == @contacts
    and result.links == @links
    and result.capacity == capacity

  Plan { ..self, capacity }
}

// A newer picture never holds up an older one, so this changes nothing before `minute`.
pub fn Plan.taken_before(self, minute: Minute) -> Plan {
  claim result.pictures == @pictures.filter(it => it.taken < minute)
  claim result.pictures.is_prefix_of(@pictures)
  claim result.contacts == @contacts and result.links == @links and result.capacity == @capacity
  claim if @is_sound() { result.is_sound() }

  Plan { ..self, pictures: @pictures.filter(picture => picture.taken < minute) }
}

pub fn Plan.contacts_during(self, start: Minute, end: Minute) -> List<Contact> {
  @contacts.filter(contact => contact.starts < end and contact.ends() > start)
}

// The link of one of the plan's contacts.
pub fn Plan.link_of(self, contact: Contact) -> Link {
  @links[@links.partition_point(it => it.starts < contact.starts)]
}

pub fn Plan.mark_at(self, minute: Minute) -> Gigabytes {
  claim result.units == tape(@links, minute)

  downlink.mark_at(@links, @start_marks, minute)
}

pub fn Plan.arrival_at(self, mark: Gigabytes) -> Arrival? {
  downlink.arrival_at(@contacts, @links, @start_marks, mark)
}

// A picture's turn on the downlink, which is the stretch of tape between two marks.
pub data Turn {
  picture: Picture,
  first_mark: Gigabytes,
  last_mark: Gigabytes,
  arrival: Arrival?,
  backlog: Gigabytes,  // how much of it, and of all older pictures, no contact sends
}

// How much of the picture is still on board when the tape is at this mark.
pub fn Turn.unsent_at(self, mark: Gigabytes) -> Gigabytes {
  (@last_mark - mark).clamp(0, @picture.size)
}

pub fn Turn.sent_between(self, from_mark: Gigabytes, to_mark: Gigabytes) -> Gigabytes {
  @unsent_at(from_mark) - @unsent_at(to_mark)
}

// Every picture's turn, oldest first.
pub fn Plan.queue(self) -> List<Turn> {
  claim result.size == @pictures.size
  claim every i in 0..result.size { @is_turn_of(i, result[i]) and @has_marks_of(i, result[i]) }

  claim every i in 0..result.size { @has_backlog_of(i, result[i]) }

  // No part of a picture goes down until all of every older one has.
  claim every j in 0..result.size {
    every i in 0..j { result[i].last_mark <= result[j].first_mark }
  }

  prove if are_apart(@contacts) { are_one_at_a_time(@links) }

  var turns = List<Turn>(), last_mark: Gigabytes = 0
  for i, picture in @pictures {
    invariant turns.size == i and last_mark >= 0
    invariant last_mark.units == end_mark(@pictures[..i], @links)
    invariant every done in 0..i { @is_turn_of(done, turns[done]) }
    invariant every done in 0..i { @has_marks_of(done, turns[done]) }
    invariant every done in 0..i { @has_backlog_of(done, turns[done]) }
    invariant every j in 0..i {
      turns[j].last_mark <= last_mark
        and every k in 0..j { turns[k].last_mark <= turns[j].first_mark }
    }

    proof next_picture(@pictures, @links, i)
    proof backlog_is_past_the_tape(@pictures, @links, i)

    last_mark = @last_mark_of(picture, last_mark)
    arrival = @arrival_at(last_mark)
    backlog = max(last_mark - @start_marks[@contacts.size], 0)
    turns.push(Turn { picture, first_mark: last_mark - picture.size, last_mark, arrival, backlog })
  }

  turns
}

// A picture has arrived just when nothing is left of it or of any older one, whatever newer ones
// are waiting. The contact that's named was sending in the minute before.
pub spec fn Plan.is_turn_of(self, i: Int, turn: Turn) -> Bool {
  require 0 <= i < @pictures.size

  is_timed_right = every minute: Int {
    if minute >= @pictures[i].taken {
      (turn.arrival is some(arrival) and arrival.minute <= minute)
        == (level(@pictures[..i + 1], @links, minute) == 0)
    }
  }

  is_by_a_contact = if turn.arrival is some(last) {
    @contacts.has(last.contact) and 0 < last.minute - last.contact.starts <= last.contact.minutes
  } else {
    true
  }

  turn.picture == @pictures[i] and is_by_a_contact and (is_timed_right or not are_apart(@contacts))
}

// A picture has a backlog just when it has no contact.
pub spec fn Plan.has_backlog_of(self, i: Int, turn: Turn) -> Bool {
  require 0 <= i < @pictures.size

  turn.backlog.units == recorder_model.backlog(@pictures, @links, i)
    and turn.backlog >= 0
    and (turn.backlog > 0) == (turn.arrival is none)
}

pub spec fn Plan.has_picture(self, id: Str) -> Bool { @pictures.any(it => it.id == id) }

pub spec fn Plan.delivers_by(self, id: Str, minute: Minute) -> Bool {
  any i, picture in @pictures {
    picture.id == id and picture.taken <= minute and level(@pictures[..i + 1], @links, minute) == 0
  }
}

pub proof fn arrival_is_delivery(plan: Plan, i: Int, turn: Turn) {
  require 0 <= i < plan.pictures.size and plan.is_turn_of(i, turn) and plan.is_sound()
  claim every minute: Int {
    plan.delivers_by(turn.picture.id, minute) == downlink.is_down_by(turn.arrival, minute)
  }

  marks_give_levels(plan.pictures, plan.links, i, turn.picture.taken)
}

// The turn of a picture that's in the plan.
pub fn Plan.turn_of(self, id: Str) -> Turn {
  claim every minute: Int {
    if @is_sound() {
      @delivers_by(id, minute) == downlink.is_down_by(result.arrival, minute)
    }
  }

  i = @pictures.find_where(it => it.id == id) else panic("the picture is in the plan")
  turns = @queue()
  proof if @is_sound() { arrival_is_delivery(self, i, turns[i]) }
  turns[i]
}

pub spec fn Plan.has_marks_of(self, i: Int, turn: Turn) -> Bool {
  require 0 <= i < @pictures.size

  turn.picture == @pictures[i]
    and turn.first_mark.units == start_mark(@pictures, @links, i)
    and turn.last_mark.units == turn.first_mark.units + turn.picture.size.units
}

// How much of a picture one contact sends. The marks are where the tape is as it starts and ends.
pub fn Plan.amount_sent(
  self,
  turn: Turn,
  contact: Contact,
  mark: Gigabytes,
  last_mark: Gigabytes,
) -> Gigabytes {
  proved require mark.units == tape(@links, contact.starts)
  proved require last_mark.units == tape(@links, contact.starts + contact.minutes)
  claim every i in 0..@pictures.size {
    if @is_sound() and @contacts.has(contact) and @has_marks_of(i, turn) {
      result.units == sent_in(@pictures, @links, i, contact)
    }
  } by {
    marks_give_levels(@pictures, @links, i, contact.starts)
    marks_give_levels(@pictures, @links, i, contact.starts + contact.minutes)
  }

  turn.sent_between(mark, last_mark)
}

// The turns of the pictures that are on board at some time from `start` until `end`.
pub fn Plan.turns_during(self, start: Minute, end: Minute) -> List<Turn> {
  claim every turn in result {
    any i in 0..@pictures.size { @is_turn_of(i, turn) and @has_marks_of(i, turn) }
  }

  claim every i, picture in @pictures {
    if @is_sound() and @is_on_board_during(i, start, end) {
      result.any(turn => turn.picture == picture)
    }
  }

  earlier = @taken_before(end)
  turns = earlier.queue()
  prove every i, turn in turns { @is_turn_of(i, turn) and @has_marks_of(i, turn) } by {
    prove earlier.pictures[..i] == @pictures[..i]
      and earlier.pictures[..i + 1] == @pictures[..i + 1]
  }

  turns.filter(turn => not downlink.is_down_by(turn.arrival, start))
}

pub spec fn Plan.is_on_board_during(self, i: Int, start: Minute, end: Minute) -> Bool {
  require 0 <= i < @pictures.size

  taken = @pictures[i].taken
  taken < end and (taken >= start or level(@pictures[..i + 1], @links, start) > 0)
}

// A picture starts down once it has been taken, and the one ahead of it has all gone.
fn Plan.last_mark_of(self, picture: Picture, mark_ahead: Gigabytes) -> Gigabytes {
  max(mark_ahead, @mark_at(picture.taken)) + picture.size
}

// What the recorder holds in this minute, including any picture that's taken in it.
pub fn Plan.on_board(self, minute: Minute) -> Gigabytes {
  claim result.units == level(@pictures, @links, minute)

  var last_mark: Gigabytes = 0
  for i, picture in @pictures {
    invariant level(@pictures[..i], @links, minute)
      == max(0, last_mark.units - tape(@links, minute))
    invariant if i == 0 or @pictures[i - 1].taken <= minute {
      last_mark.units == end_mark(@pictures[..i], @links)
    }

    proof next_picture(@pictures, @links, i)

    if picture.taken <= minute { last_mark = @last_mark_of(picture, last_mark) }
  }

  max(last_mark - @mark_at(minute), 0)
}

pub data Peak { minute: Minute, on_board: Gigabytes }

// The fullest that the recorder gets, in this minute or any later one.
pub fn Plan.peak_from(self, since: Minute) -> Peak {
  claim result.minute >= since and result.on_board.units == level(@pictures, @links, result.minute)
  claim every later: Int {
    if later >= since { level(@pictures, @links, later) <= result.on_board.units }
  }

  var peak = Peak { minute: since, on_board: 0 }, last_mark: Gigabytes = 0
  for i, picture in @pictures {
    invariant last_mark.units == end_mark(@pictures[..i], @links)
    invariant peak.minute >= since and peak.on_board >= 0
    invariant peak.on_board.units == level(@pictures[..i], @links, peak.minute)
    invariant every later: Int {
      if later >= since { level(@pictures[..i], @links, later) <= peak.on_board.units }
    }

    proof next_picture(@pictures, @links, i)

    last_mark = @last_mark_of(picture, last_mark)
    minute = max(picture.taken, since)
    on_board = last_mark - @mark_at(minute)
    if on_board > peak.on_board { peak = Peak { minute, on_board } }
  }

  peak
}

pub fn Plan.fits_from(self, since: Minute) -> Bool {
  claim result == every later: Int {
    if later >= since { level(@pictures, @links, later) <= @capacity.units }
  }

  @peak_from(since).on_board <= @capacity
}

// The minutes in which a picture is taken with nothing on board.
pub fn Plan.empty_minutes(self) -> List<Minute> {
  claim every minute in result {
    any i, picture in @pictures {
      picture.taken == minute and level(@pictures[..i], @links, minute) == 0
    }
  }

  unhindered = @queue().filter(turn => turn.first_mark == @mark_at(turn.picture.taken))
  unhindered.map(turn => turn.picture.taken)
}
