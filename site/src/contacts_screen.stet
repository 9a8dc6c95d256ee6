// The contacts that are still to come.
import ../../share/sizes { gb }
import ../../src/contacts
import ./contact_table { ContactTable }
import ./layout { Field, Shell }

view ContactsScreen() at "/contacts" in Shell {
  live schedule = await Server.contacts.coming()

  <title>"Contacts"</title>
  <header>
    <hgroup>
      <h1>"Contacts to come"</h1>
      <p>
        "The recorder now holds {gb(@schedule.on_board)} of its {gb(@schedule.capacity)}. All times are UTC."
      </p>
    </hgroup>
  </header>
  <ContactTable
    contacts={@schedule.contacts}
    day={none}
    empty="No contacts are planned, so nothing can reach the ground."
  />
  if @schedule.may_change {
    <form
      class="card"
      on.submit={
        await Server.contacts.add(form)
        form.reset()
      }
    >
      <Field label="Ground station" name="station" required/>
      <Field label="Starts (UTC)" name="starts" type="datetime-local" required/>
      <Field label="Minutes" name="minutes" inputmode="numeric" required/>
      <Field label="GB a minute" name="rate" inputmode="decimal" required/>
      <button class="primary">"Add contact"</button>
    </form>
  }
}
