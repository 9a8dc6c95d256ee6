// The lead's list of accounts. For anyone else the query is refused, and they get the error page.
import avatar { Avatar }
import icons { Icon }
import widgets/menus
import widgets/toasts
import ../../src/people { Person }
import ../../src/roles { Role }
import ./layout { Field, Shell }

view PeopleScreen() at "/people" in Shell {
  live everyone = await Server.people.list()

  <title>"People"</title>
  <hgroup>
    <h1>"People"</h1>
    <p>"Anyone can join, but sees nothing of the plan until you give them a role."</p>
  </hgroup>
  <div class="columns top">
    <ul class="list wide people">
      for person in @everyone { <PersonRow person={person}/> }
    </ul>
    <InviteForm/>
  </div>
}

view PersonRow(person: Person) {
  <li tabindex="-1">
    <Avatar name={person.name}/>
    <div>{person.name}<small>{person.email}</small></div>
    if person.is_invited { <span class="badge">"Invited"</span> }
    if person.is_disabled { <span class="badge danger">"Disabled"</span> }
    if person.may_change {
      <RoleMenu person={person}/>
    } else {
      <span class="muted">{person.role.label}</span>
    }
  </li>
}

view RoleMenu(person: Person) {
  <menus.Menu aria-label="Change {person.email}">
    view label() {
      <span class.warning={person.role is :waiting}>{person.role.label}</span>
      <Icon name={icons.chevron_down}/>
    }
    for role in Role.all key role {
      <menus.RadioItem
        checked={role == person.role}
        on.click={await Server.people.set_role(person.id, role)}
      >
        {role.label}
      </menus.RadioItem>
    }
    <hr/>
    <menus.MenuItem on.click={await Server.people.set_disabled(person.id, not person.is_disabled)}>
      if person.is_disabled { "Enable account" } else { "Disable account" }
    </menus.MenuItem>
    if person.is_invited {
      <menus.MenuItem on.click={await Server.people.withdraw(person.id)}>
        "Withdraw invitation"
      </menus.MenuItem>
    }
  </menus.Menu>
}

view InviteForm() {
  <form
    class="card"
    on.submit={
      await Server.people.invite(form)
      form.reset()
      toasts.show("The invitation is on its way.", kind: :success)
    }
  >
    <h2>"Invite someone"</h2>
    <Field label="Their name" name="name" required autocomplete="off"/>
    <Field label="Their email" name="email" type="email" required autocomplete="off"/>
    <label>
      "Their role"
      <select name="role">
        for role in Role.all.filter(it => it is not :waiting) key role {
          <option value={role}>{role.label}</option>
        }
      </select>
    </label>
    <p class="muted">"A mission lead can demote or disable any other lead, including you."</p>
    <p class="muted">
      "Disabling a lead, or giving them another role, withdraws every invitation of theirs that hasn't been accepted."
    </p>
    <button class="primary">"Invite"</button>
  </form>
}
