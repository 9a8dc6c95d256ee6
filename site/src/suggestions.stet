// The time that a form suggests, which follows the clock only until the form is typed in.
//
// Stet puts back what was typed after Back, a reload or a closed tab, but a suggestion wasn't
// typed. So that's stored here, and the form starts from it again.
import form_state
import page { Storage, Window }
import router
import ../../share/utc { UtcTime }

// The form presets its field to `time`, and has that as its `key` too. So if the stored time has
// been lost, the typing is quoted in a notice, and never put back beside another time.
pub helper suggesting(form_id: Str, fresh: UtcTime) {
  var place = "suggested time at {router.url}"

  // Each tab has its own in `:session`, and `:local` is for a tab that has been closed.
  var held = UtcTime.read(Storage.get(:session, @place) else Storage.get(:local, @place) else "")
  var is_typed_in = false

  live has_typing = form_state.is_dirty(form_id)
  pub live time = @held else fresh

  // Call this at each input, which includes typing that's put back.
  pub fn hold() { (@held, @is_typed_in) = (@time, true) }

  // Call this on leaving a form that has been saved or canceled.
  pub fn forget() { store(@place, none) }

  // A form whose typing has all been erased comes back empty, so it needs no stored time.
  task keep {
    run while @is_typed_in
    restart on @has_typing

    store(@place, if @has_typing { "{@time}" } else { none })
  }

  // A form that stays empty suggests afresh. Nothing says that no typing will be put back, so this
  // waits until it would have been. That's within a frame, but after Back it's only once the
  // screen's queries have been answered, and a page keeps trying those for 30 seconds.
  task let_go {
    run while @held is not none and not @is_typed_in

    if router.arrival is :back_forward { await sleep(30s) }
    _ = await Window.next_frame()
    forget()
    @held = none
  }
}

fn store(place: Str, time: Str?) {
  _ = Storage.set(:session, place, time)
  _ = Storage.set(:local, place, time)
}
