// What a change does to the pictures that have no contact yet. Nobody can know whether they'll be
// late, so this says how much more they'd wait for.
import ../share/sizes { Gigabytes }
import ./plan { Turn }
import ./rows { Picture }

pub data Growth { picture: Picture, more: Gigabytes }

// Each other picture that has no contact both before and after the change, and whose backlog grows.
pub fn growth(before: [Turn], after: [Turn], changed_id: Str?) -> List<Growth> {
  claim if before.all_distinct(it => it.picture.id) {
    every was in before {
      every turn in after {
        if turn.picture.id != changed_id and has_grown(was, turn) {
          result.any(it => it.picture == turn.picture)
        }
      }
    }
  }

  claim every it in result {
    it.picture.id != changed_id and any was in before {
      any turn in after {
        has_grown(was, turn)
          and it.picture == turn.picture
          and it.more.units == turn.backlog.units - was.backlog.units
      }
    }
  }

  claim if after.all_distinct(it => it.picture.id) { result.all_distinct(it => it.picture.id) }

  old_backlogs = Map.of(before.filter(it => it.backlog > 0), it => (it.picture.id, it.backlog))
  after.filter_map(turn => {
    was = try old_backlogs.get(turn.picture.id)
    if turn.picture.id == changed_id or turn.backlog <= was { return none }
    Growth { picture: turn.picture, more: turn.backlog - was }
  })
}

spec fn has_grown(was: Turn, turn: Turn) -> Bool {
  was.picture.id == turn.picture.id and 0 < was.backlog < turn.backlog
}
