// How full the recorder gets, as a stack with a band for each picture. A new picture lands on top,
// and sinks as the older ones under it are sent.
import ../share/desks { Desk }
import ../share/sizes { Gigabytes }
import ../share/utc { Minute, minutes_per_day }
import ./downlink { is_down_by, mark_at }
import ./plan { Plan, Turn }
import ./rows { Contact }

// Where a band's edges are in one minute. They're straight from one such minute to the next.
pub data Edges { minute: Minute, bottom: Gigabytes, top: Gigabytes }

pub data Band { key id: Text, title: Text, desk: Desk, size: Gigabytes, edges: List<Edges> }
pub data Pass { key id: Text, station: Text, starts: Minute, ends: Minute }

pub data Chart {
  start: Minute,
  end: Minute,
  now: Minute,
  capacity: Gigabytes,
  bands: List<Band>,
  passes: List<Pass>,
}

pub fn Chart.new(plan: Plan, start: Minute, end: Minute, now: Minute) -> Chart {
  turns = plan.taken_before(end).queue().filter(turn => not is_down_by(turn.arrival, start))
  bands = turns.map(turn => Band {
    id: turn.picture.id,
    title: turn.picture.title,
    desk: turn.picture.desk,
    size: turn.picture.size,
    edges: bends(turn, plan.contacts, start, end)
      .map(minute => edges_at(turn, plan.contacts, minute)),
  })

  passes = plan.contacts_during(start, end)
    .map(it => Pass { id: it.id, station: it.station, starts: it.starts, ends: it.ends() })
  Chart { start, end, now, capacity: plan.capacity, bands, passes }
}

// The 24 hours from a little before `first`, or 48 if that isn't enough to reach `last`.
pub fn Chart.around(plan: Plan, first: Minute, last: Minute?, now: Minute) -> Chart {
  start = first - first % (minutes_per_day / 4)
  days = if (last else first) > start + minutes_per_day { 2 } else { 1 }
  Chart(plan, start, start + days * minutes_per_day, now)
}

fn edges_at(turn: Turn, contacts: [Contact], minute: Minute) -> Edges {
  mark = mark_at(contacts, minute)
  Edges { minute, bottom: max(turn.first_mark - mark, 0), top: max(turn.last_mark - mark, 0) }
}

// The minutes at which a band begins, bends or ends, in order.
fn bends(turn: Turn, contacts: [Contact], start: Minute, end: Minute) -> List<Minute> {
  (first, last) = (max(turn.picture.taken, start), min(turn.arrival?.minute else end, end))
  var minutes = Set.of([first, last])
  for contact in contacts.filter(it => it.starts < last and it.ends() > first) {
    minutes.add(contact.starts)
    minutes.add(contact.ends())
  }

  // An edge may reach the floor partway through a minute, so it bends at both ends of that minute.
  for mark in [turn.first_mark, turn.last_mark].filter(it => it > 0) {
    landing = downlink.arrival_at(contacts, mark) else continue
    minutes.add(landing.minute - 1)
    minutes.add(landing.minute)
  }

  minutes.keys().filter(minute => first <= minute <= last).sorted()
}
