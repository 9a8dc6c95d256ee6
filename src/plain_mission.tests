// The whole mission as plain lists, written from SPEC.md and NOTES.md. It forgets no history, and
// gets each answer by playing the recorder from minute 0. mission.tests holds the server to it.
import ../share/sizes { Gigabytes }
import ../share/utc { Minute, minutes_per_day }
import ./plan { Playback, play_until }
import ./rows { Contact, Picture, Received, Volume }
import ./slips { Fate }

// The pictures are in the order that they were first added, and the capacities as they were set.
pub data Mission {
  now: Minute,
  capacities: List<(Minute, Volume)>,
  pictures: List<Picture> = [],
  contacts: List<Contact> = [],
}

pub fn Mission.capacity_in(self, minute: Minute) -> Volume {
  var capacity: Volume = 300
  for (set_in, size) in @capacities {
    if set_in <= minute { capacity = size }
  }

  capacity
}

pub fn Mission.planned(self) -> List<Picture> {
  @pictures.filter(it => it.placement is :in_plan).sorted_by(it => it.taken)
}

// No test plans as far as three days ahead.
pub fn Mission.playback(self) -> Playback {
  play_until(@now + 3 * minutes_per_day, @planned(), @contacts)
}

pub fn Mission.first_overflow(self) -> Minute? {
  capacity = @capacity_in(@now)
  @playback().levels[@now..].find_where(level => level > capacity).map(it => @now + it)
}

// Takes each picture in turn, and bumps it if it overfills the recorder.
pub fn Mission.after_bumping(self) -> Mission {
  var so_far = Mission { ..self, pictures: [] }
  for picture in @planned() {
    so_far.pictures.push(picture)
    if picture.taken > @now and so_far.first_overflow() is not none { _ = so_far.pictures.pop() }
  }

  pictures = @pictures.map(it => {
    is_left_out = it.placement is :in_plan and not so_far.pictures.has(it)
    if is_left_out { Picture { ..it, placement: :bumped } } else { it }
  })

  Mission { ..self, pictures }
}

// Goes afresh through the pictures from after the contact began until now, oldest first, and
// leaves each not recorded if it finds no room. What's still to be taken is left to
// `after_bumping`.
pub fn Mission.after_reporting(self, contact: Contact, received: Received) -> Mission {
  contacts = @contacts.map(it => if it == contact { Contact { ..it, received } } else { it })
  var recorded = @planned().filter(it => it.taken <= contact.starts)
  var next = Mission { ..self, contacts }
  for i in List.filled_by(@pictures.size, it => it).sorted_by(it => @pictures[it].taken) {
    shot = @pictures[i]
    if not (contact.starts < shot.taken <= @now) or shot.placement is :bumped { continue }

    level = play_until(shot.taken, recorded + [shot], contacts).levels[shot.taken]
    is_out = level > @capacity_in(shot.taken)
    if not is_out { recorded.push(shot) }
    next.pictures[i] = Picture { ..shot, placement: if is_out { :not_recorded } else { :in_plan } }
  }

  next
}

// The contact that each row would be, whether or not the list may be saved.
pub fn Mission.as_pasted(self, listed: [Contact]) -> List<Contact> {
  listed.map(row => {
    for distance in 0..=10 {
      for starts in [row.starts - distance, row.starts + distance] {
        for saved in @contacts {
          if saved.starts == starts and plainly(saved.station) == plainly(row.station) {
            return Contact { ..saved, starts: row.starts, minutes: row.minutes, rate: row.rate }
          }
        }
      }
    }

    row
  })
}

// A station's name, with one way to write each letter and one space for each run of spaces. The
// tests' names have no other letters outside ASCII.
fn plainly(station: Str) -> Text {
  var name = ""
  for letter in station.chars {
    if letter is 'ı' | 'İ' {
      name.add("i")
    } else if not letter.is_space() {
      name.push_char(letter)
    } else if not name.ends_with(" ") {
      name.add(" ")
    }
  }

  name.trim().lower_ascii()
}

pub fn Mission.after_pasting(self, listed: [Contact]) -> Mission {
  pasted = @as_pasted(listed)
  Mission {
    ..self,
    contacts: @contacts.filter(saved => pasted.all(it => it.id != saved.id)) + pasted,
  }
}

// The start of what a list is refused with, if it is.
pub fn Mission.refusal_of(self, listed: [Contact]) -> Text? {
  (pasted, left) = (@as_pasted(listed), @after_pasting(listed).contacts)
  for i, row in pasted {
    others = left[..left.size - pasted.size + i]  // those that no row matches, and earlier rows
    why: Str = if row.starts <= @now {
      "That time has passed"
    } else if others.any(it => it.id == row.id) {
      "That matches the same contact"
    } else if @contacts.any(it => it.id == row.id and it.starts <= @now) {
      "That contact has already begun"
    } else if others.any(it => max(it.starts, row.starts) < min(it.ends(), row.ends())) {
      "That overlaps"
    } else {
      continue
    }

    return "Row {i + 1}: {why}"
  }

  none
}

pub fn Mission.counts_for(self, listed: [Contact]) -> Text {
  pasted = @as_pasted(listed)
  added = pasted.count(row => @contacts.all(it => it.id != row.id))
  unchanged = pasted.count(row => @contacts.has(row))
  "{added} added, {pasted.size - added - unchanged} updated, {unchanged} unchanged"
}

// Each picture that's back in the plan in `next`, and what becomes of it.
pub fn Mission.put_back_in(self, next: Mission) -> List<(Text, Fate, Fate)> {
  arrived = next.playback().arrived
  returned = next.planned().filter(it => not @pictures.has(it))
  returned.map(it => (it.id, Fate.not_recorded, fate_at(arrived.get(it.id)?.minute)))
}

// Each other picture that would be both worse off and not on time, with what it was and becomes.
pub fn Mission.harm_from(self, next: Mission, changed_id: Str?) -> List<(Text, Fate, Fate)> {
  (before, after) = (@playback().arrived, next.playback().arrived)
  var harm = List<(Text, Fate, Fate)>()
  for picture in @planned().filter(it => it.id != changed_id) {
    (old_time, new_time) = (before.get(picture.id)?.minute, after.get(picture.id)?.minute)
    if next.pictures.any(it => it.id == picture.id and it.placement is :not_recorded) {
      harm.push((picture.id, fate_at(old_time), :not_recorded))
    } else if next.pictures.any(it => it.id == picture.id and it.placement is :bumped) {
      harm.push((picture.id, fate_at(old_time), :bumped))
    } else if (new_time else Int.max_value())
        > max(old_time else Int.max_value(), picture.promised) {
      harm.push((picture.id, fate_at(old_time), fate_at(new_time)))
    }
  }

  harm
}

// What the log says of the promises that are broken on the way to `next`.
pub fn Mission.logged_for(self, next: Mission, changed_id: Str?) -> List<Text> {
  var broken = List<(Text, Fate)>()
  if changed_id is some(id) and @planned().any(it => it.id == id) {
    if next.lateness(id) > @lateness(id) {
      broken.push((id, fate_at(next.playback().arrived.get(id)?.minute)))
    }
  }

  for (id, _, becomes) in @harm_from(next, changed_id) { broken.push((id, becomes)) }

  broken.map(((id, becomes)) => match becomes {
    :arrives(_) => "“{id}” became {utc.span(next.lateness(id))} late"
    :stranded => "“{id}” was left with no contact"
    :bumped => "“{id}” was bumped"
    :not_recorded => "“{id}” was not recorded"
  })
}

// Having no contact is worse than any lateness.
fn Mission.lateness(self, id: Str) -> Int {
  arrives = @playback().arrived.get(id)?.minute else return Int.max_value()
  picture = @pictures.first_where(it => it.id == id) else panic("it arrived")
  max(arrives - picture.promised, 0)
}

// Each other picture that has no contact both before and after, and how much its backlog grows.
pub fn Mission.waits_from(self, next: Mission, changed_id: Str?) -> List<(Text, Gigabytes)> {
  (before, after) = (@backlogs(), next.backlogs())
  grown = after.keys().filter(id => id != changed_id and before.has(id) and after[id] > before[id])
  grown.map(id => (id, after[id] - before[id]))
}

// For each picture that never arrives, what's never sent of it and of all older ones.
fn Mission.backlogs(self) -> Map<Text, Gigabytes> {
  played = @playback()
  var backlogs = Map<Text, Gigabytes>(), unsent: Gigabytes = 0
  for picture in @planned() {
    legs = played.sent.keys().filter(it => it.0 == picture.id)
    unsent += picture.size - legs.sum(it => played.sent[it])
    if not played.arrived.has(picture.id) { backlogs[picture.id] = unsent }
  }

  backlogs
}

pub fn fate_at(arrives: Minute?) -> Fate {
  if arrives is some(minute) { :arrives(minute) } else { :stranded }
}
