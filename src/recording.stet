// Which pictures can't have been recorded, once a report says how much was still on board.
part of plan

// Leaves out each picture from after `reported` began until now that found no room at its time.
// Leaving one out changes where a reported contact stops, so this can't use the marks.
pub fn Plan.as_recorded(self, reported: Contact, now: Minute, capacities: Capacities) -> Plan {
  claim result.contacts == @contacts and result.capacity == @capacity and result.follows_reports()
  claim every picture in result.pictures { @pictures.has(picture) }
  claim if @is_sound() { result.is_sound() }
  claim every picture in @pictures {
    result.pictures.has(picture) or reported.starts < picture.taken <= now
  }

  var kept = List<Picture>(), minute = reported.starts
  var on_board = @on_board(minute), sent: Gigabytes = 0
  for i, picture in @pictures {
    invariant is_in_turn(kept) and every it in kept { @pictures[..i].has(it) }
    invariant if @is_sound() { kept.all_distinct(it => it.id) }
    invariant every it in @pictures[..i] { kept.has(it) or reported.starts < it.taken <= now }

    if reported.starts < picture.taken <= now {
      while minute < picture.taken {
        if @contact_during(minute) is some(contact) {
          if minute == contact.starts { sent = 0 }
          amount = contact.sends_in_a_minute(on_board, sent)
          on_board -= amount
          sent += amount
        }

        minute += 1
      }

      if on_board + picture.size > capacities.at(minute) { continue }
      on_board += picture.size
    }

    kept.push(picture)
  }

  Plan.in_order(kept, @contacts, @capacity)
}

pub fn Plan.contact_during(self, minute: Minute) -> read Contact? {
  latest = try @contacts[..@contacts.partition_point(it => it.starts <= minute)].last()
  if minute < latest.ends() { latest } else { none }
}
