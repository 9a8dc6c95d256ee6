// Whether the recorder has room for a picture, and whether it will come when its planner expects.
import calls
import ../share/sizes { gb }
import ../share/utc { Minute }
import ./plan { Plan }
import ./recorder_model { level }
import ./rows { Picture }
import ./slips { Fate }

// `plan` already has the picture in it.
pub fn check_room(plan: Plan, picture: Picture, now: Minute) {
  claim succeeds == every later: Int {
    if later >= now {
      level(plan.pictures, plan.links, later) <= plan.capacity.units
    }
  }

  if why_no_room(plan, picture, now) is some(reason) { fail calls.invalid(reason) }
}

pub fn why_no_room(plan: Plan, picture: Picture, now: Minute) -> Text? {
  peak = plan.peak_from(now)
  excess = peak.on_board - plan.capacity
  if excess <= 0 { return none }

  // The plan fitted without the picture, so whatever comes off its size comes off the excess.
  room = picture.size - excess
  advice = if room > 0 { "Up to {gb(room)} would fit" } else { "Nothing more fits" }
  problem = "That would overfill the recorder by {gb(excess)} on {utc.day_and_clock(peak.minute)}"
  "{problem}. {advice} at {utc.clock(picture.taken)}."
}

// A colleague may have saved since the form's forecast. `plan` already has the picture in it.
pub fn check_own_promise(plan: Plan, picture: Picture, shown: Fate?) {
  claim if plan.is_sound() { succeeds == comes_as_expected(plan, picture, shown) }

  if slips.fate_of(plan.turn_of(picture.id)).is_unseen_miss(picture.promised, shown) {
    fail calls.invalid(
      "This picture would miss its promise, in a way that you haven't seen. Look at the forecast again."
    )
  }
}

// The picture is down by its promise, or else does no worse than its planner was shown.
pub spec fn comes_as_expected(plan: Plan, picture: Picture, shown: Fate?) -> Bool {
  plan.delivers_by(picture.id, picture.promised)
    or (shown is some(:arrives(minute)) and plan.delivers_by(picture.id, minute))
    or shown is some(:stranded | :bumped | :not_recorded)
}
