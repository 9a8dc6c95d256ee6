// What a change to the plan does to the pictures that were already in it.
import ../share/utc { Minute }
import ./plan { Plan, Turn, arrival_is_delivery }
import ./rows { Picture }

// A stranded picture stays on board, since no contact finishes it. A bumped one isn't taken at all,
// and nor is one that's not recorded, whose time has passed.
pub type Fate = arrives(Minute) | stranded | bumped | not_recorded

pub fn fate_of(turn: Turn) -> Fate {
  if turn.arrival is some(arrival) { :arrives(arrival.minute) } else { :stranded }
}

pub fn Fate.meets(self, promised: Minute) -> Bool {
  self is :arrives(minute) and minute <= promised
}

// Whether it misses the promise, and is worse than anything that its planner was shown.
pub fn Fate.is_unseen_miss(self, promised: Minute, shown: Fate?) -> Bool {
  claim if shown == self or not misses(self, promised) { not result }

  not @meets(promised) and (shown.map(seen => @is_worse_than(seen)) else true)
}

fn Fate.is_worse_than(self, other: Fate) -> Bool {
  match self {
    :arrives(minute) => other is :arrives(earlier) and earlier < minute
    :stranded => other is :arrives(_)
    :bumped | :not_recorded => other is :arrives(_) | :stranded
  }
}

// A picture that a change leaves worse off.
pub data Slip { picture: Picture, was: Fate, becomes: Fate }

pub fn Slip.breaks_promise(self) -> Bool {
  claim result == misses(@becomes, @picture.promised)

  not @becomes.meets(@picture.promised)
}

pub spec fn misses(fate: Fate, promised: Minute) -> Bool {
  if fate is :arrives(minute) { minute > promised } else { true }
}

// Every picture that's worse off after the change, apart from the one that's being changed.
pub fn between(before: [Turn], after: [Turn], now: Minute, changed_id: Str? = none) -> List<Slip> {
  // No picture goes from on time to late without being listed as a broken promise.
  claim every turn in before {
    if turn.picture.id != changed_id and arrives_by(turn, turn.picture.promised) {
      after.any(it => it.picture.id == turn.picture.id and arrives_by(it, turn.picture.promised))
        or result.any(slip => slip.picture == turn.picture and slip.breaks_promise())
    }
  }

  // Each picture that's worse off is listed, even if it was late already.
  claim if after.all_distinct(it => it.picture.id) {
    every turn in before {
      if turn.picture.id != changed_id and is_worse_off(turn, after) {
        result.any(slip => is_slip_of(turn, after, now, slip))
      }
    }
  }

  // No other is, and none is listed twice.
  claim every slip in result {
    slip.picture.id != changed_id
      and before.any(turn => is_worse_off(turn, after) and is_slip_of(turn, after, now, slip))
  }

  claim if before.all_distinct(it => it.picture.id) { result.all_distinct(it => it.picture.id) }

  fates = Map.of(after, turn => (turn.picture.id, fate_of(turn)))
  changes = before.map(turn => Slip {
    picture: turn.picture,
    was: fate_of(turn),
    becomes: fates.get(turn.picture.id)
      else (if turn.picture.taken > now { :bumped } else { :not_recorded }),
  })

  changes.filter(slip => slip.picture.id != changed_id and slip.becomes.is_worse_than(slip.was))
}

pub fn between_plans(before: Plan, after: Plan, now: Minute, changed_id: Str?) -> List<Slip> {
  claim if before.is_sound() and after.is_sound() {
    every picture in before.pictures {
      picture.id == changed_id
        or is_unharmed(picture, before, after)
        or result.any(slip => slip.picture == picture and misses(slip.becomes, picture.promised))
    }
  }

  claim every id: Text {
    if after.is_sound() and id != changed_id {
      result.any(it => it.picture.id == id and it.becomes is :bumped | :not_recorded)
        == (before.has_picture(id) and not after.has_picture(id))
    }
  }

  claim every slip in result {
    before.pictures.has(slip.picture) and is_lost_in_time(slip, now)
  }

  claim every slip in result {
    if after.is_sound() { is_fate_in(after, slip.picture.id, slip.becomes) }
  }

  (old_queue, new_queue) = (before.queue(), after.queue())
  prove if before.is_sound() { are_deliveries_of(before, old_queue) } by {
    queue_gives_deliveries(before, old_queue)
  }

  prove if after.is_sound() { are_deliveries_of(after, new_queue) } by {
    queue_gives_deliveries(after, new_queue)
  }

  between(old_queue, new_queue, now, changed_id: changed_id)
}

// The slip of the picture that's being changed, if it would miss its promise, or miss it by more.
// One that's new, or was out of the plan, has none, since it isn't in `before`.
pub fn of_changed(picture: Picture, before: Plan, after: Plan) -> Slip? {
  claim if before.is_sound() and after.is_sound() {
    (result is not none) == misses_by_more(picture, before, after)
  }

  claim if after.is_sound() and result is some(slip) {
    slip.picture == picture and is_fate_in(after, picture.id, slip.becomes)
  }

  saved = try before.pictures.first_where(it => it.id == picture.id)
  arrived = (try before.turn_of(saved.id).arrival).minute  // Nothing is worse than no contact.

  // It's no worse off if it's no further past its new promise than it was past the old one.
  old_limit = max(arrived, saved.promised)
  limit = picture.promised + (old_limit - saved.promised)
  becomes = fate_of(after.turn_of(picture.id))
  if becomes.meets(limit) { return none }

  prove if before.is_sound() and after.is_sound() {
    before.delivers_by(picture.id, old_limit) and not after.delivers_by(picture.id, limit)
  }

  Slip { picture, was: :arrives(arrived), becomes }
}

// It's still in the plan, and comes by its promise or else no later than it would have.
pub spec fn is_unharmed(picture: Picture, before: Plan, after: Plan) -> Bool {
  after.has_picture(picture.id) and every minute: Int {
    if minute >= picture.promised and before.delivers_by(picture.id, minute) {
      after.delivers_by(picture.id, minute)
    }
  }
}

// It used to be down within some time of its promise, and no longer is. `picture` is what it has
// been changed to.
pub spec fn misses_by_more(picture: Picture, before: Plan, after: Plan) -> Bool {
  any was in before.pictures {
    was.id == picture.id and any old_limit: Minute {
      any limit: Minute {
        0 <= old_limit - was.promised
          and old_limit - was.promised == limit - picture.promised
          and before.delivers_by(picture.id, old_limit)
          and not after.delivers_by(picture.id, limit)
      }
    }
  }
}

pub spec fn is_fate_in(plan: Plan, id: Str, fate: Fate) -> Bool {
  plan.has_picture(id) == (fate is :arrives(_) | :stranded) and every minute: Int {
    plan.delivers_by(id, minute) == (fate is :arrives(first) and first <= minute)
  }
}

spec fn are_deliveries_of(plan: Plan, turns: [Turn]) -> Bool {
  turns.all_distinct(it => it.picture.id) and every turn in turns {
    every minute: Int {
      plan.delivers_by(turn.picture.id, minute) == arrives_by(turn, minute)
    }
  }
}

proof fn queue_gives_deliveries(plan: Plan, turns: [Turn]) {
  require plan.is_sound() and turns.size == plan.pictures.size
  require every i, turn in turns { plan.is_turn_of(i, turn) }
  claim are_deliveries_of(plan, turns)

  prove every i, turn in turns {
    every minute: Int {
      plan.delivers_by(turn.picture.id, minute) == arrives_by(turn, minute)
    }
  } by {
    arrival_is_delivery(plan, i, turn)
  }
}

spec fn arrives_by(turn: Turn, minute: Minute) -> Bool {
  turn.arrival is some(arrival) and arrival.minute <= minute
}

// It has left the plan, or it's no longer down by when it used to be.
spec fn is_worse_off(turn: Turn, after: [Turn]) -> Bool {
  after.all(it => it.picture.id != turn.picture.id)
    or after.any(
      it => it.picture.id == turn.picture.id
        and turn.arrival is some(was)
        and not arrives_by(it, was.minute)
    )
}

// Only a picture that's still to be taken is bumped, and only one that isn't is not recorded.
pub spec fn is_lost_in_time(slip: Slip, now: Minute) -> Bool {
  if slip.picture.taken > now {
    slip.becomes is not :not_recorded
  } else {
    slip.becomes is not :bumped
  }
}

spec fn is_slip_of(turn: Turn, after: [Turn], now: Minute, slip: Slip) -> Bool {
  is_what_it_becomes = if slip.becomes is :bumped | :not_recorded {
    is_lost_in_time(slip, now) and after.all(it => it.picture.id != turn.picture.id)
  } else {
    after.any(it => it.picture.id == turn.picture.id and ends_as(it, slip.becomes))
  }

  slip.picture == turn.picture and ends_as(turn, slip.was) and is_what_it_becomes
}

spec fn ends_as(turn: Turn, fate: Fate) -> Bool {
  match fate {
    :arrives(minute) => turn.arrival?.minute == minute
    :stranded => turn.arrival is none
    :bumped | :not_recorded => false
  }
}
