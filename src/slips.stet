// What a change to the plan does to the pictures that were already in it.
import ../share/utc { Minute }
import ./plan { Turn }
import ./rows { Picture }

// A stranded picture stays on board, since no contact finishes it. A bumped one isn't taken at all.
pub type Fate = arrives(Minute) | stranded | bumped

pub fn fate_of(turn: Turn) -> Fate {
  if turn.arrival is some(arrival) { :arrives(arrival.minute) } else { :stranded }
}

pub fn Fate.meets(self, promised: Minute) -> Bool {
  self is :arrives(minute) and minute <= promised
}

fn Fate.is_worse_than(self, other: Fate) -> Bool {
  match self {
    :arrives(minute) => other is :arrives(earlier) and earlier < minute
    :stranded => other is :arrives(_)
    :bumped => other is not :bumped
  }
}

pub data Slip { picture: Picture, was: Fate, becomes: Fate }

pub fn Slip.breaks_promise(self) -> Bool {
  claim result == misses(@becomes, @picture.promised)

  not @becomes.meets(@picture.promised)
}

pub spec fn misses(fate: Fate, promised: Minute) -> Bool {
  if fate is :arrives(minute) { minute > promised } else { true }
}

// Every picture that's worse off after the change, apart from the one that's being changed.
pub fn between(before: [Turn], after: [Turn], changed_id: Str = "") -> List<Slip> {
  // No picture goes from on time to late without being listed as a broken promise.
  claim every turn in before {
    if turn.picture.id != changed_id and arrives_by(turn, turn.picture.promised) {
      after.any(it => it.picture.id == turn.picture.id and arrives_by(it, turn.picture.promised))
        or result.any(slip => slip.picture == turn.picture and slip.breaks_promise())
    }
  }

  // Each picture that's worse off is listed, even if it was late already.
  claim if after.all_distinct(it => it.picture.id) {
    every turn in before {
      if turn.picture.id != changed_id and is_worse_off(turn, after) {
        result.any(slip => is_slip_of(turn, after, slip))
      }
    }
  }

  // No other is, and none is listed twice.
  claim every slip in result {
    slip.picture.id != changed_id
      and before.any(turn => is_worse_off(turn, after) and is_slip_of(turn, after, slip))
  }

  claim if before.all_distinct(it => it.picture.id) { result.all_distinct(it => it.picture.id) }

  fates = Map.of(after, turn => (turn.picture.id, fate_of(turn)))
  changes = before.map(turn => Slip {
    picture: turn.picture,
    was: fate_of(turn),
    becomes: fates.get(turn.picture.id) else :bumped,
  })

  changes.filter(slip => slip.picture.id != changed_id and slip.becomes.is_worse_than(slip.was))
}

spec fn arrives_by(turn: Turn, minute: Minute) -> Bool {
  turn.arrival is some(arrival) and arrival.minute <= minute
}

// It has left the plan, or it's no longer down by when it used to be.
spec fn is_worse_off(turn: Turn, after: [Turn]) -> Bool {
  after.all(it => it.picture.id != turn.picture.id)
    or after.any(
      it => it.picture.id == turn.picture.id
        and turn.arrival is some(was)
        and not arrives_by(it, was.minute)
    )
}

spec fn is_slip_of(turn: Turn, after: [Turn], slip: Slip) -> Bool {
  is_what_it_becomes = if slip.becomes is :bumped {
    after.all(it => it.picture.id != turn.picture.id)
  } else {
    after.any(it => it.picture.id == turn.picture.id and ends_as(it, slip.becomes))
  }

  slip.picture == turn.picture and ends_as(turn, slip.was) and is_what_it_becomes
}

spec fn ends_as(turn: Turn, fate: Fate) -> Bool {
  match fate {
    :arrives(minute) => turn.arrival?.minute == minute
    :stranded => turn.arrival is none
    :bumped => false
  }
}
