// How full the recorder gets, as a stack with a band for each picture. A new picture lands on top,
// and sinks as the older ones under it are sent.
import ../share/desks { Desk }
import ../share/sizes { Gigabytes }
import ../share/utc { Minute, minutes_per_day }
import ./capacities { Capacities, Stretch }
import ./links { Link }
import ./plan { Plan, Turn }
import ./recorder_model { level, marks_give_levels }
import ./rows { Picture }
import ./state { State, Viewer }

// Where a band's edges are in one minute. They're straight from one such minute to the next.
pub data Edges { minute: Minute, bottom: Gigabytes, top: Gigabytes }

pub data Band { key id: Text, title: Text, desk: Desk, size: Gigabytes, edges: List<Edges> }
pub data Pass { key id: Text, station: Text, starts: Minute, ends: Minute, holds_data_back: Bool }

pub data Chart {
  start: Minute,
  end: Minute,
  now: Minute,
  capacities: List<Stretch>,
  bands: List<Band>,
  passes: List<Pass>,
}

// From now on the capacity is the plan's, which may only be proposed.
pub fn Chart.new(plan: Plan, saved: Capacities, start: Minute, end: Minute, now: Minute) -> Chart {
  claim saved.then(now, plan.capacity).are_stretches(result.capacities, start, end)
  claim every band in result.bands {
    any i in 0..plan.pictures.size { is_band_of(plan, i, band) }
  }

  // No picture that's on board during the chart is left off it.
  claim every i, picture in plan.pictures {
    if plan.is_sound() and plan.is_on_board_during(i, start, end) {
      result.bands.any(band => band.id == picture.id)
    }
  }

  contacts = plan.contacts_during(start, end)
  passing = contacts.map(contact => plan.link_of(contact))
  bands = plan.turns_during(start, end).map(turn => band_of(turn, plan, passing, start, end))
  passes = contacts.map(it => Pass {
    id: it.id,
    station: it.station,
    starts: it.starts,
    ends: it.ends(),
    holds_data_back: plan.link_of(it).holds_data_back(),
  })

  capacities = saved.then(now, plan.capacity).stretches(start, end)
  Chart { start, end, now, capacities, bands, passes }
}

// The 24 hours from a little before `first`, or 48 if that isn't enough to reach `last`.
pub fn Chart.around(db: State, viewer: Viewer, plan: Plan, first: Minute, last: Minute?) -> Chart {
  claim if first >= 0 {
    reach_around(first).0 <= result.start and result.end <= reach_around(first).1
  }

  start = first - first % (minutes_per_day / 4)
  days = if (last else first) > start + minutes_per_day { 2 } else { 1 }
  end = start + days * minutes_per_day
  Chart(plan, db.capacities_between(viewer, start, end), start, end, viewer.now)
}

// The time that a plan has to cover, for any chart around this minute. That chart starts up to six
// hours earlier, and may be two days long.
pub fn reach_around(minute: Minute) -> (Minute, Minute) {
  (minute - minutes_per_day, minute + 2 * minutes_per_day)
}

pub fn Chart.capacity_at(self, minute: Minute) -> Gigabytes {
  @capacities.first_where(it => it.starts <= minute < it.ends)?.capacity
    else panic("that minute is on the chart")
}

spec fn is_band_of(plan: Plan, i: Int, band: Band) -> Bool {
  require 0 <= i < plan.pictures.size

  band.id == plan.pictures[i].id and every edges in band.edges { are_edges_of(plan, i, edges) }
}

// A band sits on what's on board of the older pictures, and reaches to what's on board with it.
spec fn are_edges_of(plan: Plan, i: Int, edges: Edges) -> Bool {
  require 0 <= i < plan.pictures.size

  edges.bottom.units == level(plan.pictures[..i], plan.links, edges.minute)
    and edges.top.units == level(plan.pictures[..i + 1], plan.links, edges.minute)
}

fn band_of(turn: Turn, plan: Plan, passing: [Link], start: Minute, end: Minute) -> Band {
  claim every i in 0..plan.pictures.size {
    if plan.has_marks_of(i, turn) { is_band_of(plan, i, result) }
  }

  Picture { id, title, desk, size, .. } = turn.picture
  edges = bends(turn, plan, passing, start, end).map(minute => edges_at(turn, plan, minute))
  Band { id, title, desk, size, edges }
}

fn edges_at(turn: Turn, plan: Plan, minute: Minute) -> Edges {
  claim every i in 0..plan.pictures.size {
    if plan.has_marks_of(i, turn) and minute >= turn.picture.taken { are_edges_of(plan, i, result) }
  } by {
    marks_give_levels(plan.pictures, plan.links, i, minute)
  }

  mark = plan.mark_at(minute)
  Edges { minute, bottom: max(turn.first_mark - mark, 0), top: max(turn.last_mark - mark, 0) }
}

// The minutes at which a band begins, bends or ends, in order. `passing` has the chart's contacts.
fn bends(turn: Turn, plan: Plan, passing: [Link], start: Minute, end: Minute) -> List<Minute> {
  claim every minute in result { minute >= turn.picture.taken and start <= minute <= end }

  (first, last) = (max(turn.picture.taken, start), min(turn.arrival?.minute else end, end))
  var minutes = Set.of([first, last])
  for link in passing.filter(it => it.starts < last and it.ends() > first) {
    for minute in link.bends() { minutes.add(minute) }
  }

  // An edge may reach the floor partway through a minute, so it bends at both ends of that minute.
  for mark in [turn.first_mark, turn.last_mark].filter(it => it > 0) {
    landing = plan.arrival_at(mark) else continue
    minutes.add(landing.minute - 1)
    minutes.add(landing.minute)
  }

  minutes.keys().filter(minute => first <= minute <= last).sorted()
}
