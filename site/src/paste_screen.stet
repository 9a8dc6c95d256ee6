// The screen on which the coordinator adds a list of contacts at once.
import router
import widgets/toasts
import ../../share/utc
import ../../src/contacts
import ../../src/pass_lists
import ./layout { Shell }

view PasteContacts() at "/contacts/paste" in Shell {
  live soon = await Server.contacts.suggested_time()
  live example = "Svalbard, {utc.day_of(@soon.minute)} {utc.clock(@soon.minute)}, 11, 7.5"

  <title>"Paste contacts"</title>
  <hgroup>
    <h1>"Paste contacts"</h1>
    <p>"Give each a row with its station, its start in UTC, its minutes and its GB a minute."</p>
  </hgroup>
  <form
    class="card pass-list"
    on.submit={
      count = await Server.pass_lists.add(form)
      toasts.show("Added {count.with_noun("contact", "contacts")}.", kind: :success)
      router.replace("/contacts")
    }
  >
    <label>
      "Rows of contacts"
      <textarea
        name="pasted"
        placeholder={@example}
        spellcheck="false"
        required
        autofocus
      ></textarea>
    </label>
    <p class="muted">
      "Use commas, or paste from a spreadsheet. If any row is refused, none are added."
    </p>
    <footer>
      <button class="primary">"Add them all"</button>
      <button type="button" class="ghost" on.click={router.push("/contacts")}>"Go back"</button>
    </footer>
  </form>
}
