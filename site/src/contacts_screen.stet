// The contacts that are still to come.
import extra/data_table
import ../../share/utc
import ../../src/contacts
import ./layout { Field, Shell }

view ContactsScreen() at "/contacts" in Shell {
  live schedule = await Server.contacts.coming()
  live columns = [
    data_table.column("station", "Station"),
    data_table.column("starts", "Starts"),
    data_table.column("can_send", "Can send (GB)"),
  ]
  live table = data_table.table(@schedule.contacts, contact => contact.id, @columns)

  <title>"Contacts"</title>
  <h1>"Contacts"</h1>
  <data_table.Table table={@table} label="Contacts" empty="No contacts are planned.">
    view cell(contact, field) {
      match field {
        "starts" => "{utc.day_and_clock(contact.starts)}"
        else => "{@table.cell_text(contact, field)}"
      }
    }
  </data_table.Table>
  if @schedule.may_change {
    <form
      class="card"
      on.submit={
        await Server.contacts.add(form)
        form.reset()
      }
    >
      <Field label="Ground station" name="station" required/>
      <Field label="Starts (UTC)" name="starts" type="datetime-local" required/>
      <Field label="Minutes" name="minutes" inputmode="numeric" required/>
      <Field label="GB a minute" name="rate" inputmode="decimal" required/>
      <button class="primary">"Add contact"</button>
    </form>
  }
}
