// Whether a picture is in the plan. One that's out of it waits for its desk to plan it again.
pub type Placement =
  | in_plan
  | bumped        // It lost its room while it was still to be taken.
  | not_recorded  // A report showed that it had found no room. Another report may put it back.

// A picture's entry and its placement, as the page sends them to withdraw it. The placement is none
// if a call has flags that no picture could have, so such a call is refused as out of date.
pub data Placed<Entry> { entry: Entry, placement: Placement? }

// That call spells a placement as two flags, and keeps its form for pages that are still open. Its
// `is_bumped` means out of the plan, for either reason.
pub data Flagged<Entry> { entry: Entry, is_bumped: Bool, is_unrecorded: Bool = false }

pub Placed<Entry: Copy + Owned> is StandIn {
  is_lossless = true

  fn stand_in(self) -> Flagged<Entry> {
    is_bumped = @placement is some(:bumped | :not_recorded)
    Flagged { entry: @entry, is_bumped, is_unrecorded: @placement is none | some(:not_recorded) }
  }

  fn from_stand_in(take sent: Flagged<Entry>) -> Placed<Entry>? {
    Placed { placement: from_flags(sent.is_bumped, sent.is_unrecorded), entry: sent.entry }
  }
}

table from_flags(is_bumped: Bool, is_unrecorded: Bool) -> Placement? {
  false | false => :in_plan
  true  | false => :bumped
  true  | true  => :not_recorded
  false | true  => none
}
