// A change's slips as the page shows them, and the check that someone has seen them before it's
// saved.
import calls
import ../share/desks { Desk }
import ../share/sizes { Gigabytes }
import ../share/utc { Minute }
import ./account
import ./backlogs { Growth }
import ./plan { Plan, Turn }
import ./recorder_model { backlog }
import ./rows { Picture }
import ./slips { Fate, Slip, is_fate_in, is_unharmed, misses }
import ./state { State }

// What would become of a picture. It's for the worse, except in a report's list of those put back.
pub data Delay {
  key id: Text,
  title: Text,
  desk: Desk,
  planner: Text,
  promised: Minute,
  was: Fate,
  becomes: Fate,
}

// A picture that has no contact yet, and how much more it would wait for.
pub data Wait {
  key id: Text,
  title: Text,
  desk: Desk,
  planner: Text,
  promised: Minute,
  more: Gigabytes,
}

// Those in `still_on_time` would come later than they do now, but by when they were promised. Only
// those in `broken` have to be accepted.
pub data Impact { broken: List<Delay>, still_on_time: List<Delay>, waiting: List<Wait> }

// The page then says that nothing would be made late.
spec fn Impact.is_all_clear(self) -> Bool { @broken.is_empty() and @waiting.is_empty() }

// What every forecast says about the other pictures.
pub fn Impact.between(
  db: State,
  before: Plan,
  after: Plan,
  now: Minute,
  changed_id: Str?,
) -> Impact {
  claim if before.is_sound() and after.is_sound() and result.is_all_clear() {
    adds_to_no_backlog(before, after, changed_id)
  }

  claim if before.is_sound() and after.is_sound() {
    lists_the_waits(result.waiting, before, after, changed_id)
  }

  (old_queue, new_queue) = (before.queue(), after.queue())
  found = slips.between(old_queue, new_queue, now, changed_id: changed_id)
  waiting = backlogs.growth(old_queue, new_queue, changed_id).map(it => describe_wait(db, it))
  Impact { ..Impact(db, found), waiting }
}

spec fn adds_to_no_backlog(before: Plan, after: Plan, changed_id: Str?) -> Bool {
  every i, was in before.pictures {
    every j, picture in after.pictures {
      if picture.id == was.id and picture.id != changed_id {
        backlog(after.pictures, after.links, j) <= backlog(before.pictures, before.links, i)
      }
    }
  }
}

// There's one for each other picture that had a backlog and has a larger one, and it says by how
// much.
spec fn lists_the_waits(waits: [Wait], before: Plan, after: Plan, changed_id: Str?) -> Bool {
  misses_none = every i in 0..before.pictures.size {
    every j, picture in after.pictures {
      if picture.id != changed_id and growth_of(before, i, after, j) > 0 {
        waits.any(wait => wait.id == picture.id)
      }
    }
  }

  has_no_other = every wait in waits {
    wait.id != changed_id and wait.more > 0 and any i in 0..before.pictures.size {
      any j, picture in after.pictures {
        wait.shows(picture) and wait.more.units == growth_of(before, i, after, j)
      }
    }
  }

  misses_none and has_no_other and waits.all_distinct(wait => wait.id)
}

// This is 0 unless `i` and `j` are the same picture, and it had a backlog before.
spec fn growth_of(before: Plan, i: Int, after: Plan, j: Int) -> Int {
  require 0 <= i < before.pictures.size and 0 <= j < after.pictures.size

  was = backlog(before.pictures, before.links, i)
  if before.pictures[i].id != after.pictures[j].id or was == 0 { return 0 }
  backlog(after.pictures, after.links, j) - was
}

spec fn Wait.shows(self, picture: Picture) -> Bool {
  @id == picture.id
    and @title == picture.title
    and @desk == picture.desk
    and @promised == picture.promised
}

// This leaves `waiting` empty, since a save doesn't ask about that.
fn Impact.new(db: State, all_slips: [Slip]) -> Impact {
  claim lists_just(result.broken, all_slips.filter(it => misses(it.becomes, it.picture.promised)))
  claim lists_just(
    result.still_on_time,
    all_slips.filter(it => not misses(it.becomes, it.picture.promised)),
  )

  var impact = Impact { broken: [], still_on_time: [], waiting: [] }
  for slip in all_slips {
    edit delays = if slip.breaks_promise() { impact.broken } else { impact.still_on_time }
    delays.push(describe(db, slip))
  }

  impact
}

spec fn lists_just(delays: [Delay], chosen: [Slip]) -> Bool {
  delays.size == chosen.size and every i, slip in chosen { delays[i].shows(slip) }
}

pub spec fn Delay.shows(self, slip: Slip) -> Bool {
  picture = slip.picture
  @id == picture.id
    and @title == picture.title
    and @desk == picture.desk
    and @promised == picture.promised
    and @was == slip.was
    and @becomes == slip.becomes
}

pub fn describe(db: State, slip: Slip) -> Delay {
  describe_change(db, slip.picture, slip.was, slip.becomes)
}

// `turn` is the one that the picture has once it's back in the plan.
pub fn describe_put_back(db: State, turn: Turn) -> Delay {
  describe_change(db, turn.picture, :not_recorded, slips.fate_of(turn))
}

fn describe_change(db: State, picture: Picture, was: Fate, becomes: Fate) -> Delay {
  Delay {
    id: picture.id,
    title: picture.title,
    desk: picture.desk,
    planner: account.name_of(db, picture.planner_id),
    promised: picture.promised,
    was,
    becomes,
  }
}

fn describe_wait(db: State, growth: Growth) -> Wait {
  Picture { id, title, desk, planner_id, promised, .. } = growth.picture
  Wait { id, title, desk, planner: account.name_of(db, planner_id), promised, more: growth.more }
}

// `accepted` is what the person was shown and agreed to. The plan may have changed since then.
pub fn Impact.check_accepted(self, accepted: [Delay]) {
  claim succeeds == every delay in @broken { accepted.has(delay) }

  unseen = @broken.first_where(delay => not accepted.has(delay)) else return
  fail calls.invalid(
    "“{unseen.title}” would miss its promise, in a way that you haven't accepted. Look at the forecast again."
  )
}

// Returns the promises that these slips break, if all of them have been accepted.
pub fn accepted_harm(db: State, found: [Slip], accepted: [Delay]) -> List<Delay> {
  claim every slip in found {
    if succeeds and misses(slip.becomes, slip.picture.promised) {
      result.any(delay => delay.shows(slip) and accepted.has(delay))
    }
  }

  cost = Impact(db, found)
  cost.check_accepted(accepted)
  cost.broken
}

// Rule 4, from the side of whoever planned one of the other pictures. Accepting that it's a few
// minutes late doesn't let it be later, or be bumped.
pub spec fn harms_only(delays: [Delay], before: Plan, after: Plan, changed_id: Str?) -> Bool {
  every picture in before.pictures {
    picture.id == changed_id
      or is_unharmed(picture, before, after)
      or delays.any(
        delay => delay.id == picture.id
          and delay.promised == picture.promised
          and is_fate_in(after, picture.id, delay.becomes)
      )
  }
}
