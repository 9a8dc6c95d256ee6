// The recorder's capacity over time.
import ../share/sizes { Gigabytes }
import ../share/utc { Minute }

// Each of `changes` holds from its minute, in place of any that's listed before it.
pub data Capacities { first: Gigabytes, changes: List<(Minute, Gigabytes)> = [] }

pub fn Capacities.at(self, minute: Minute) -> Gigabytes {
  (@changes.last_where(it => it.0 <= minute) else return @first).1
}

pub fn Capacities.then(self, since: Minute, capacity: Gigabytes) -> Capacities {
  claim every minute: Minute {
    result.at(minute) == if minute < since { @at(minute) } else { capacity }
  }

  Capacities { ..self, changes: @changes + [(since, capacity)] }
}

// A run of minutes that all have the same capacity.
pub data Stretch { key starts: Minute, ends: Minute, capacity: Gigabytes }

pub fn Capacities.stretches(self, start: Minute, end: Minute) -> List<Stretch> {
  claim @are_stretches(result, start, end)

  var stretches = List<Stretch>()
  for minute in start..end {
    invariant @are_stretches(stretches, start, minute)

    capacity = @at(minute)
    if stretches.last()?.capacity == capacity {
      stretches[stretches.size - 1].ends = minute + 1
    } else {
      stretches.push(Stretch { starts: minute, ends: minute + 1, capacity })
    }
  }

  stretches
}

// They follow one another from `start` to `end`, and each has the capacity of all of its minutes.
pub spec fn Capacities.are_stretches(
  self,
  stretches: [Stretch],
  start: Minute,
  end: Minute,
) -> Bool {
  (stretches.last()?.ends else start) == max(start, end) and every i, stretch in stretches {
    stretch.starts == (if i == 0 { start } else { stretches[i - 1].ends })
      and stretch.starts < stretch.ends
      and every minute in stretch.starts..stretch.ends { @at(minute) == stretch.capacity }
  }
}
