import ./charts { Chart }
import ./rows { ContactMinutes, Rate, Received, Title, Volume }
import ./slips

pub fn picture(id: Title, taken: Minute, size: Volume, promised: Minute = 1000) -> Picture {
  Picture { id, title: id, desk: :farming, planner_id: "ann", taken, size, promised }
}

// By default, a contact that can send 100 GB.
pub fn contact(id: Str, starts: Minute, minutes: ContactMinutes = 10, rate: Rate = 10) -> Contact {
  Contact { id, station: "Kiruna", starts, minutes, rate }
}

// A contact that could send 100 GB.
pub fn reported(id: Str, starts: Minute, received: Received) -> Contact {
  Contact { ..contact(id, starts), received }
}

fn arrivals(pictures: [Picture], contacts: [Contact]) -> List<Text> {
  Plan(pictures, contacts, 500).queue().map(turn => match turn.arrival {
    some(arrival) => "{turn.picture.id} at {arrival.minute} by {arrival.contact.id}"
    none => "{turn.picture.id} stays"
  })
}

test "the oldest picture goes first, whichever was added first" {
  pictures = [picture("a", 20, 10), picture("b", 10, 30)]
  expect arrivals(pictures, [contact("x", 100)]) == ["b at 103 by x", "a at 104 by x"]
}

test "pictures in the same minute go in the order that they were added" {
  pictures = [picture("b", 10, 10), picture("a", 10, 30)]
  expect arrivals(pictures, [contact("x", 100)]) == ["a at 103 by x", "b at 104 by x"]
}

test "a picture isn't delivered until the last of it has been sent" {
  contacts = [contact("y", 200), contact("x", 100)]
  expect arrivals([picture("a", 10, 100)], contacts) == ["a at 110 by x"]
  expect arrivals([picture("a", 10, 100.1)], contacts) == ["a at 201 by y"]
  expect arrivals([picture("a", 10, 200.1)], contacts) == ["a stays"]
}

test "a picture that's taken during a contact gets only the rest of it" {
  contacts = [contact("x", 100), contact("y", 200)]
  expect arrivals([picture("a", 107, 30)], contacts) == ["a at 110 by x"]
  expect arrivals([picture("a", 108, 30)], contacts) == ["a at 201 by y"]
  expect arrivals([picture("a", 110, 0.1)], contacts) == ["a at 201 by y"]
}

test "a reported contact sends at its rate until it has sent that much" {
  (wheat, later) = (picture("a", 10, 60), contact("y", 200))
  expect arrivals([wheat], [reported("x", 100, 0), later]) == ["a at 206 by y"]
  expect arrivals([wheat], [reported("x", 100, 25), later]) == ["a at 204 by y"]
  expect arrivals([wheat], [reported("x", 100, 59.9), later]) == ["a at 201 by y"]
  expect arrivals([wheat], [reported("x", 100, each(60, 100)), later]) == ["a at 106 by x"]
}

test "a contact uses up none of its report while it has nothing to send" {
  plan = Plan([picture("a", 10, 5), picture("b", 104, 60)], [reported("x", 100, 30)], 500)
  expect [100, 101, 104, 105, 106, 107, 110].map(it => plan.on_board(it))
    == [5, 0, 60, 50, 40, 35, 35]
}

test "a plan fits if it fills the recorder exactly" {
  pictures = [picture("a", 10, 80), picture("b", 105, 70)]
  expect Plan(pictures, [contact("x", 100)], 100).fits_from(0)
  expect not Plan(pictures, [contact("x", 100)], 99.9).fits_from(0)
  expect Plan([], [], 100).fits_from(0)
}

// What a recorder of 100 GB with no contacts keeps, in minute 10.
fn kept_of(pictures: [Picture]) -> List<Text> {
  Plan(pictures, [], 100).without_overflow(10).pictures.map(it => it.id)
}

test "of two pictures in the same minute, the one that was added later is bumped" {
  expect kept_of([picture("b", 20, 60), picture("a", 20, 70)]) == ["a"]
}

test "a bumped picture leaves its room to a newer one" {
  expect kept_of([picture("a", 20, 60), picture("b", 30, 40.1), picture("c", 40, 40)]) == ["a", "c"]
}

test "a picture isn't bumped from the minute that it's taken" {
  expect kept_of([picture("a", 10, 101)]) == ["a"]
  expect kept_of([picture("a", 11, 101)]).is_empty()
}

// What a recorder of 100 GB has recorded by minute 300, if the first contact has been reported.
fn recorded_of(
  pictures: [Picture],
  contacts: [Contact],
  changes: [(Minute, Gigabytes)] = [],
) -> List<Text> {
  plan = Plan(pictures, contacts, 100)
  plan.as_recorded(contacts[0], 300, Capacities { first: 100, changes }).pictures.map(it => it.id)
}

test "a picture that's not recorded leaves its room to a newer one" {
  pictures = [picture("a", 20, 90), picture("b", 150, 35.1), picture("c", 160, 35)]
  expect recorded_of(pictures, [reported("x", 100, 25)]) == ["a", "c"]
}

test "a picture needs room under the capacity of its own minute" {
  pictures = [
    picture("a", 20, 50), picture("b", 149, 10), picture("c", 150, 10), picture("d", 151, 99),
  ]
  expect recorded_of(pictures, [reported("x", 100, 0)], changes: [(150, 69.9), (151, 159)])
    == ["a", "b", "d"]
}

test "only a picture from after the contact began until now can be not recorded" {
  pictures = [
    picture("a", 100, 101), picture("b", 101, 1), picture("c", 300, 1), picture("d", 301, 1),
  ]
  expect recorded_of(pictures, [reported("x", 100, 0)]) == ["a", "d"]
}

// ## Against a recorder that's played minute by minute

pub type Gap = Int where 0 <= it <= 12
pub type SmallSize = Gigabytes where 0 < it <= 9
pub type SmallRate = Gigabytes where 0 < it <= 3
pub type FewMinutes = Int where 1 <= it <= 6

pub type SmallReport = Gigabytes where 0 <= it <= 6

// Each picture or contact comes this long after the one before it. The reports are of the first
// contacts, as far as those can send.
pub fn small_plan(
  shots: [(Gap, SmallSize)],
  passes: [(Gap, FewMinutes, SmallRate)],
  capacity: Gigabytes = 20,
  reports: [SmallReport?] = [],
) -> Plan {
  var pictures = List<Picture>(), contacts = List<Contact>()
  for i, (gap, size) in shots {
    pictures.push(picture(i.zero_pad(4), (pictures.last()?.taken else 0) + gap, size))
  }

  for i, (gap, minutes, rate) in passes {
    planned = contact("{i}", (contacts.last()?.ends() else 0) + gap, minutes: minutes, rate: rate)
    report = reports.get(i) else none
    contacts.push(Contact {
      ..planned,
      received: report.map(it => Received(min(it, planned.can_send()))),
    })
  }

  Plan(pictures, contacts, capacity)
}

// `sent` is how much of each picture each contact sends, by those two ids.
pub data Playback {
  levels: List<Gigabytes>,
  arrived: Map<Text, Arrival>,
  sent: Map<(Text, Text), Gigabytes>,
}

// The recorder is a queue with an entry for each tenth of a gigabyte, which says whose it is.
pub fn play_until(last: Minute, pictures: [Picture], contacts: [Contact]) -> Playback {
  var recorder = Deque<Text>(), levels = List<Gigabytes>(), arrived = Map<Text, Arrival>()
  var unsent = Map.of(pictures, it => (it.id, it.size.units))
  var sent = Map<(Text, Text), Gigabytes>(), totals = Map<Text, Gigabytes>()
  for minute in 0..=last {
    for shot in pictures.filter(it => it.taken == minute) {
      for _ in 0..shot.size.units { recorder.push_back(shot.id) }
    }

    levels.push(Gigabytes.units(recorder.size))
    under_way =
      contacts.first_where(it => it.starts <= minute < it.starts + it.minutes) else continue
    for _ in 0..under_way.rate.units {
      if under_way.received == totals.get_or_insert(under_way.id, 0) { break }
      id = recorder.pop_front() else break
      totals[under_way.id] += 0.1
      unsent[id] -= 1
      sent.get_or_insert((id, under_way.id), 0) += 0.1
      if unsent[id] == 0 {
        arrived[id] = Arrival { minute: minute + 1, contact: under_way }
      }
    }
  }

  Playback { levels, arrived, sent }
}

pub fn play_out(plan: Plan) -> Playback {
  last = max(plan.pictures.last()?.taken else 0, plan.contacts.last()?.ends() else 0)
  play_until(last, plan.pictures, plan.contacts)
}

test "the plan agrees with the recorder" (
  shots: List<(Gap, SmallSize)>,
  passes: List<(Gap, FewMinutes, SmallRate)>,
  reports: List<SmallReport?>,
) {
  plan = small_plan(shots, passes, reports: reports)
  Playback { levels, arrived, .. } = play_out(plan)
  for turn in plan.queue() { expect turn.arrival == arrived.get(turn.picture.id) }
  for minute, level in levels {
    expect plan.on_board(minute) == level
    peak = plan.peak_from(minute)
    expect peak.on_board == levels[minute..].max() and levels[peak.minute] == peak.on_board
  }
}

test "bumping makes a plan fit, and takes out only what has to go" (
  shots: List<(Gap, SmallSize)>,
  passes: List<(Gap, FewMinutes, SmallRate)>,
) {
  plan = small_plan(shots, passes, capacity: 10)
  fitted = plan.without_overflow(-1)
  expect play_out(fitted).levels.all(level => level <= 10)
  for bumped in plan.pictures.filter(it => not fitted.pictures.has(it)) {
    expect not fitted.with_picture(bumped).fits_from(0)
  }
}

test "a picture is recorded just if the older ones that were recorded leave it room" (
  shots: List<(Gap, SmallSize)>,
  passes: List<(Gap, FewMinutes, SmallRate)>,
  reports: List<SmallReport?>,
  now: u8,
) {
  plan = small_plan(shots, passes, reports: reports)
  first = plan.contacts.first() else return
  var kept = List<Picture>()
  for shot in plan.pictures {
    level = play_until(shot.taken, kept + [shot], plan.contacts).levels[shot.taken]
    if level <= 10 or not (first.starts < shot.taken <= now) { kept.push(shot) }
  }

  expect plan.as_recorded(first, now, Capacities { first: 10 }) == Plan(kept, plan.contacts, 20)
}

// ## A long history
// A plan is read from when the recorder was last empty, which may be years ago. These tests don't
// finish if the work grows as the pictures times the contacts.

const orbit_minutes = 96
const orbits_in_five_years = 5 * 365 * 15

// Each orbit takes five pictures and sends just as much, so one is always left on board.
pub fn never_empty() -> Plan {
  shots = orbits_in_five_years * 5 + 1
  Plan(
    List.filled_by(shots, i => picture(i.zero_pad(6), max(i - 1, 0) / 5 * orbit_minutes, 20)),
    List.filled_by(orbits_in_five_years, i => contact("{i}", i * orbit_minutes + 50)),
    300,
  )
}

test "a save can still be checked after five years in which the recorder was never empty" {
  plan = never_empty()
  expect plan.empty_minutes() == [0] and plan.fits_from(0)
}

test "a change can still be forecast, and the plan made to fit it" {
  plan = never_empty()
  fitted = plan.without_contact("0").with_capacity(200).without_overflow(0)
  expect fitted.pictures.size == plan.pictures.size - 1

  // Each is worse off, apart from the last, which had no contact anyway.
  expect slips.between_plans(plan, fitted, 0, none).size == plan.pictures.size - 1
}

test "a report can still be worked through, if every contact has one" {
  (plan, now) = (never_empty(), orbits_in_five_years * orbit_minutes)
  all_reported = Plan(plan.pictures, plan.contacts.map(it => Contact { ..it, received: 100 }), 120)
  failed = Contact { ..plan.contacts[orbits_in_five_years - 7 * 15], received: 0 }
  recorded = all_reported.with_contact(failed).as_recorded(failed, now, Capacities { first: 120 })
  expect recorded.pictures.size == plan.pictures.size - 5 and recorded.on_board(now) == 20
}

test "a day can still be charted" {
  (plan, end) = (never_empty(), orbits_in_five_years * orbit_minutes)
  chart = Chart(plan, Capacities { first: 300 }, end - 15 * orbit_minutes, end, 0)
  expect plan.on_board(end) == 20 and chart.bands.size == 76
}
