// Which pictures have to go when a plan loses room.
part of plan

// Leaves out each picture still to be taken that would find no room when its time came.
pub fn Plan.without_overflow(self, now: Minute) -> Plan {
  claim result.contacts == @contacts and result.links == @links and result.capacity == @capacity
  claim every picture in result.pictures { @pictures.has(picture) }
  claim if @is_sound() { result.is_sound() }

  // What's left fits, unless the recorder is overfilled already.
  claim if level(@pictures, @links, now) <= @capacity.units {
    stays_within(result.pictures, @links, now, @capacity.units)
  }

  // A picture is only left out if it's still to be taken, and older ones have its room.
  claim every picture in @pictures {
    if picture.taken <= now { result.pictures.has(picture) }
  }

  claim every i, picture in @pictures {
    result.pictures.has(picture) or @is_crowded_out(i, result.pictures)
  }

  // Nobody loses a picture from a plan that fits.
  claim if stays_within(@pictures, @links, now, @capacity.units) { result.pictures == @pictures }

  var kept = List<Picture>(), last_mark: Gigabytes = 0
  for i, picture in @pictures {
    invariant is_in_turn(kept) and every it in kept { @pictures[..i].has(it) }
    invariant if @is_sound() { kept.all_distinct(it => it.id) }
    invariant last_mark.units == end_mark(kept, @links)
    invariant if i == 0 or @pictures[i - 1].taken <= now { kept == @pictures[..i] }
    invariant if level(@pictures[..i], @links, now) <= @capacity.units {
      stays_within(kept, @links, now, @capacity.units)
    }

    invariant if stays_within(@pictures[..i], @links, now, @capacity.units) {
      kept == @pictures[..i]
    }

    invariant every done in 0..i {
      kept.has(@pictures[done]) or (@pictures[done].taken > now and @is_crowded_out(done, kept))
    }

    prove is_in_turn(kept + [picture])
    proof next_picture(@pictures, @links, i)
    proof next_picture(kept + [picture], @links, kept.size)
    proof newest_fits_from_then_on(kept, picture, @links, now, @capacity.units)

    mark = @last_mark_of(picture, last_mark)
    if picture.taken > now and mark - @mark_at(picture.taken) > @capacity { continue }
    kept.push(picture)
    last_mark = mark
  }

  Plan { ..self, pictures: kept }
}

// The first few of those that were kept are all ahead of this picture, and leave no room for it.
pub spec fn Plan.is_crowded_out(self, i: Int, kept: [Picture]) -> Bool {
  require 0 <= i < @pictures.size

  any count in 0..kept.size + 1 {
    kept[..count].all(it => @pictures[..i].has(it))
      and level(kept[..count], @links, @pictures[i].taken) + @pictures[i].size.units
        > @capacity.units
  }
}
