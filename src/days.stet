// One day of the plan, from midnight to midnight in UTC.
import time
import server/backend { Now, User }
import ../share/sizes { Gigabytes }
import ../share/utc { Minute, minutes_per_day }
import ./charts { Chart }
import ./deliveries { Delivery }
import ./loads { Load }
import ./plan { Peak }
import ./state { State, Viewer }

pub data Day {
  date: time.Date,
  now: Minute,
  peak: Peak,
  capacity_at_peak: Gigabytes,
  taken: Gigabytes,
  sent: Gigabytes,
  left_at_midnight: Gigabytes,
  pictures: List<Delivery>,  // This includes those that are still on board from an earlier day.
  contacts: List<Load>,
  chart: Chart,
  may_add: Bool,
}

// With no date, this gives today.
export query one(user: User, db: State, now: Now, chosen: time.Date?) -> Day {
  viewer = Viewer(user, now)
  date = chosen else utc.day_of(viewer.now)
  start = utc.start_of(date)
  end = start + minutes_per_day

  whole = db.plan_only_between(viewer, start, end)
  current = whole.taken_before(end)
  turns = current.turns_during(start, end)
  (start_mark, end_mark) = (current.mark_at(start), current.mark_at(end))
  peak = current.peak_from(start)
  chart = Chart(current, db.capacities_between(viewer, start, end), start, end, viewer.now)
  Day {
    date,
    now: viewer.now,
    peak,
    capacity_at_peak: chart.capacity_at(peak.minute),
    taken: current.pictures.filter(picture => picture.taken >= start).sum(picture => picture.size),
    sent: turns.sum(turn => turn.sent_between(start_mark, end_mark)),
    left_at_midnight: current.on_board(end),
    pictures: turns.map(turn => Delivery(db, viewer, turn.picture, turn.arrival)),
    contacts: loads.of(whole.contacts_during(start, end), whole, viewer),
    chart,
    may_add: not viewer.desks().is_empty() and viewer.now < end,
  }
}
