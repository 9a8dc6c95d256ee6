// A change's slips as the page shows them, and the check that someone has seen them before it's
// saved.
import calls
import ../share/desks { Desk }
import ../share/utc { Minute }
import ./account
import ./plan { Plan }
import ./recorder_model { backlog }
import ./slips { Fate, Slip, is_fate_in, is_unharmed, misses }
import ./state { State }

pub data Delay {
  key id: Text,
  title: Text,
  desk: Desk,
  planner: Text,
  promised: Minute,
  was: Fate,
  becomes: Fate,
}

// Those in `still_on_time` would come later than they do now, but by when they were promised.
pub data Impact { broken: List<Delay>, still_on_time: List<Delay> }

// The page then says that nothing would be made late.
spec fn Impact.is_all_clear(self) -> Bool { @broken.is_empty() }

// What every forecast says about the other pictures.
pub fn Impact.between(db: State, before: Plan, after: Plan, changed_id: Str?) -> Impact {
  claim if before.is_sound() and after.is_sound() and result.is_all_clear() {
    adds_to_no_backlog(before, after, changed_id)
  }

  Impact(db, slips.between(before.queue(), after.queue(), changed_id: changed_id))
}

spec fn adds_to_no_backlog(before: Plan, after: Plan, changed_id: Str?) -> Bool {
  every i, was in before.pictures {
    every j, picture in after.pictures {
      if picture.id == was.id and picture.id != changed_id {
        backlog(after.pictures, after.contacts, j) <= backlog(before.pictures, before.contacts, i)
      }
    }
  }
}

fn Impact.new(db: State, all_slips: [Slip]) -> Impact {
  claim lists_just(result.broken, all_slips.filter(it => misses(it.becomes, it.picture.promised)))
  claim lists_just(
    result.still_on_time,
    all_slips.filter(it => not misses(it.becomes, it.picture.promised)),
  )

  var impact = Impact { broken: [], still_on_time: [] }
  for slip in all_slips {
    edit delays = if slip.breaks_promise() { impact.broken } else { impact.still_on_time }
    delays.push(describe(db, slip))
  }

  impact
}

spec fn lists_just(delays: [Delay], chosen: [Slip]) -> Bool {
  delays.size == chosen.size and every i, slip in chosen { delays[i].shows(slip) }
}

pub spec fn Delay.shows(self, slip: Slip) -> Bool {
  picture = slip.picture
  @id == picture.id
    and @title == picture.title
    and @desk == picture.desk
    and @promised == picture.promised
    and @was == slip.was
    and @becomes == slip.becomes
}

fn describe(db: State, slip: Slip) -> Delay {
  Slip { picture, was, becomes } = slip
  Delay {
    id: picture.id,
    title: picture.title,
    desk: picture.desk,
    planner: account.name_of(db, picture.planner_id),
    promised: picture.promised,
    was,
    becomes,
  }
}

// `accepted` is what the person was shown and agreed to. The plan may have changed since then.
pub fn Impact.check_accepted(self, accepted: [Delay]) {
  claim succeeds == every delay in @broken { accepted.has(delay) }

  unseen = @broken.first_where(delay => not accepted.has(delay)) else return
  fail calls.invalid(
    "“{unseen.title}” would miss its promise, in a way that you haven't accepted. Look at the forecast again."
  )
}

// Returns the promises that these slips break, if all of them have been accepted.
pub fn accepted_harm(db: State, found: [Slip], accepted: [Delay]) -> List<Delay> {
  claim every slip in found {
    if succeeds and misses(slip.becomes, slip.picture.promised) {
      result.any(delay => delay.shows(slip) and accepted.has(delay))
    }
  }

  cost = Impact(db, found)
  cost.check_accepted(accepted)
  cost.broken
}

// Rule 4, from the side of whoever planned one of the other pictures. Accepting that it's a few
// minutes late doesn't let it be later, or be bumped.
pub spec fn harms_only(delays: [Delay], before: Plan, after: Plan, changed_id: Str?) -> Bool {
  every picture in before.pictures {
    picture.id == changed_id
      or is_unharmed(picture, before, after)
      or delays.any(
        delay => delay.id == picture.id
          and delay.promised == picture.promised
          and is_fate_in(after, picture.id, delay.becomes)
      )
  }
}
