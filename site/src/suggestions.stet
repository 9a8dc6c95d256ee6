// The time that a form suggests, which follows the clock only until the form is typed in.
//
// Stet puts back what was typed after Back, a reload or a closed tab, but a suggestion wasn't
// typed. So that's stored here, and the form starts from it again.
import form_state
import page { Storage, Window }
import router
import ../../share/utc { UtcTime }

// The screen presets its draft's field to `time`, and draws its form as a SuggestingForm.
pub helper suggesting(form_id: HtmlName, fresh: UtcTime) {
  var place = current_place()

  // Each tab has its own in `:session`, and `:local` is for a tab that has been closed.
  var held = UtcTime.read(Storage.get(:session, @place) else Storage.get(:local, @place) else "")
  var is_typed_in = false

  live has_typing = form_state.is_dirty(form_id)
  pub live id = form_id
  pub live time = @held else fresh

  pub fn hold() { (@held, @is_typed_in) = (@time, true) }

  // Call this once the form has been saved. CancelButton sees to one that's canceled.
  pub fn forget() { store(@place, none) }

  // A form whose typing has all been erased comes back empty, so it needs no stored time.
  task keep {
    run while @is_typed_in
    restart on @has_typing

    store(@place, if @has_typing { "{@time}" } else { none })
  }

  // A form that stays empty suggests afresh. Nothing says that no typing will be put back, so this
  // waits until it would have been. That's within a frame, but after Back it's only once the
  // screen's queries have been answered, and a page keeps trying those for 30 seconds.
  task let_go {
    run while @held is not none and not @is_typed_in

    if router.arrival is :back_forward { await sleep(30s) }
    _ = await Window.next_frame()
    forget()
    @held = none
  }
}

// Give this the suggestion's time as its `key`. Then if the stored time has been lost, the typing
// is quoted in a notice, and never put back beside another time.
pub view SuggestingForm(suggestion: suggesting, children: view(), ...form) {
  // Typing that's put back counts as input too.
  <form id={suggestion.id} on.input={suggestion.hold()} ...>children()</form>
}

// This does nothing on a screen that suggests no time.
pub fn forget_on_this_screen() { store(current_place(), none) }

fn current_place() -> Text { "suggested time at {router.url}" }

fn store(place: Str, time: Str?) {
  _ = Storage.set(:session, place, time)
  _ = Storage.set(:local, place, time)
}
