// The screen on which the coordinator adds and updates a list of contacts at once.
import router
import widgets/toasts
import ../../share/utc
import ../../src/contacts
import ../../src/ground { Proposal }
import ../../src/impact { Delay }
import ../../src/pass_lists
import ./ground_forecast { GroundForecast }
import ./layout { Shell }

view PasteContacts() at "/contacts/paste" in Shell {
  live soon = await Server.contacts.suggested_time()
  live example = "Svalbard, {utc.day_of(@soon.minute)} {utc.clock(@soon.minute)}, 11, 7.5"
  var pasted = ""
  var accepted = List<Delay>()

  <title>"Paste contacts"</title>
  <hgroup>
    <h1>"Paste contacts"</h1>
    <p>"Give each a row with its station, its start in UTC, its minutes and its GB a minute."</p>
  </hgroup>
  <form
    class="planner pass-list"
    key={1}
    on.submit={
      // allow(unchecked-edit): the rows start blank, and never from a saved contact
      counts = await Server.pass_lists.save(@accepted, form)
      toasts.show("{counts}.", kind: :success)
      router.replace("/contacts")
    }
  >
    <div class="card stack">
      <label>
        "Rows of contacts"
        <textarea
          name="pasted"
          on.input={@pasted = value}
          placeholder={@example}
          spellcheck="false"
          required
          autofocus
        ></textarea>
      </label>
      <p class="muted">
        "A row updates the nearest saved contact that has the same station and starts within 10 minutes of it, and is added if there's none."
      </p>
      <p class="muted">
        "Use commas, or paste from a spreadsheet. If any row is refused, none are saved."
      </p>
    </div>
    <GroundForecast
      proposal={if @pasted.is_blank() { none } else { Proposal.paste(@pasted) }}
      accepted={edit @accepted}
    >
      <button class="primary">"Save them all"</button>
    </GroundForecast>
  </form>
}
