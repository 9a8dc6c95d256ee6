// The contacts that are still to come, and those that can still be reported.
import icons { Icon }
import ../../share/sizes { gb }
import ../../src/contacts
import ./contact_table { ContactTable }
import ./layout { Shell }

view ContactsScreen() at "/contacts" in Shell {
  live schedule = await Server.contacts.coming()
  live recent = await Server.contacts.recent()

  <title>"Contacts"</title>
  <header>
    <hgroup>
      <h1>"Contacts to come"</h1>
      <p>
        "The recorder now holds {gb(@schedule.on_board)} of its {gb(@schedule.capacity)}. All times are UTC."
      </p>
    </hgroup>
    if @schedule.may_change {
      <a class="button ghost" href="/contacts/capacity">
        <Icon name={icons.hard_drive}/>"Set capacity"
      </a>
      <a class="button ghost" href="/contacts/paste">
        <Icon name={icons.clipboard_list}/>"Paste a list"
      </a>
      <a class="button primary" href="/contacts/new"><Icon name={icons.plus}/>"Add a contact"</a>
    }
  </header>
  <ContactTable
    contacts={@schedule.contacts}
    day={none}
    empty="No contacts are planned, so nothing can reach the ground."
  />
  <section>
    <h2>"Recent contacts"</h2>
    <ContactTable
      contacts={@recent}
      day={none}
      empty="No contact has ended in the last seven days."
      label="Recent contacts"
      class="recent"
    />
  </section>
}
