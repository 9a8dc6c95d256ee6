// The screens on which the coordinator changes the contacts and the recorder.
import calls { Edit }
import editing { Draft }
import router
import widgets/toasts
import ../../share/sizes { gb }
import ../../share/utc
import ../../src/contacts { ContactEntry }
import ../../src/ground { Proposal, ReportEntry }
import ../../src/impact { Delay }
import ./ground_forecast { GroundForecast }
import ./layout { Field, Shell }
import ./suggestions { SuggestingForm, suggesting }

view NewContact() at "/contacts/new" in Shell {
  live suggested_time = await Server.contacts.suggested_time()
  live suggestion = suggesting("new-contact", @suggested_time)
  var accepted = List<Delay>()
  var draft = Draft<ContactEntry>.blank().preset((edit new) => new.starts.set(@suggestion.time))

  <title>"Add a contact"</title>
  <h1>"Add a contact"</h1>
  <SuggestingForm
    suggestion={@suggestion}
    class="planner"
    edits={edit @draft}
    key={@suggestion.time.minute}
    on.submit={
      await Server.contacts.add(form)
      @suggestion.forget()
      finish("The contact has been added.")
    }
  >
    <ContactFields draft={edit @draft}/>
    <GroundForecast
      proposal={@draft.value().map(entry => Proposal.put(none, entry))}
      accepted={edit @accepted}
    >
      <button class="primary">"Add to the plan"</button>
    </GroundForecast>
  </SuggestingForm>
}

view ChangeContact(id: Text) at "/contacts/{id}/change" in Shell {
  live saved = await Server.ground.contact(id)
  var accepted = List<Delay>()
  var draft = Draft.of(@saved)

  <title>"Change a contact"</title>
  <h1>"Change the {@saved.station} contact"</h1>
  <form
    class="planner"
    edits={edit @draft}
    key={id}
    on.submit={
      await Server.ground.change_contact(id, @accepted, form)
      finish("The contact has been changed.")
    }
  >
    <ContactFields draft={edit @draft}/>
    <GroundForecast
      proposal={@draft.value().map(entry => Proposal.put(id, entry))}
      accepted={edit @accepted}
    >
      <button class="primary">"Save"</button>
    </GroundForecast>
  </form>
}

view CancelContact(id: Text) at "/contacts/{id}/cancel" in Shell {
  live saved = await Server.ground.contact(id)
  live decision = calls.deciding_on(@saved)
  var accepted = List<Delay>()

  <title>"Cancel a contact"</title>
  <h1>"Cancel the {@saved.station} contact?"</h1>
  <form
    class="planner"
    on.submit={
      await Server.ground.cancel_contact(id, @accepted, @decision.seen)
      finish("The contact has been canceled.")
    }
  >
    <div class="card stack">
      <h2>"{utc.day_and_clock(@saved.starts.minute)} UTC"</h2>
      <p>"It lasts {utc.span(@saved.minutes)}, and can send {gb(@saved.rate * @saved.minutes)}."</p>
      <p class="muted">{about_bumping}</p>
    </div>
    <GroundForecast proposal={Proposal.cancel(id)} accepted={edit @accepted}>
      <button class="danger">"Cancel the contact"</button>
    </GroundForecast>
  </form>
}

view ReportContact(id: Text) at "/contacts/{id}/report" in Shell {
  live saved = await Server.ground.reportable(id)
  var accepted = List<Delay>()

  // The form doesn't follow the saved report, or it would take in a colleague's unnoticed. A save
  // names the report that it replaces, and the server refuses it if that's not the latest.
  var opened = @saved.entry
  var replaced = @saved.entry

  // allow(unchecked-edit): `save` makes the Edit, from `replaced`
  var draft = Draft.of(@opened)
  var is_saved = false
  live newer = if @saved.entry == @opened or @is_saved { none } else { @saved.entry.received }

  fn save(entry: ReportEntry) {
    await Server.ground.report(id, @accepted, Edit.of(@replaced, entry))
    @is_saved = true
    finish("The report has been saved.")
  }

  <title>"Report on a contact"</title>
  <h1>"Report on the {@saved.contact.station} contact"</h1>
  <form
    class="planner"
    edits={edit @draft}
    // Typing that comes back after a newer report is then quoted, and not put in the field.
    key={"{id} {@opened.count}"}
    on.submit={await save(form)}
  >
    <div class="card stack">
      ContactEntry { starts, minutes, rate, .. } = @saved.contact
      <h2>"{utc.day_and_clock(starts.minute)} UTC"</h2>
      <p>"It lasted {utc.span(minutes)}, and could send {gb(rate * minutes)}."</p>
      <Field
        label="Received (GB)"
        inputmode="decimal"
        value={edit @draft.received}
        required
        autofocus
      />
      if @newer is some(amount) {
        <div class="newer stack">
          <p class="alert warning" role="alert">"There's a newer report, of {gb(amount)}."</p>
          <label>
            <input
              type="checkbox"
              required
              data-never-store=""
              checked={@replaced == @saved.entry}
              on.change={@replaced = if checked { @saved.entry } else { @opened }}
            />
            "Replace it"
          </label>
        </div>
      }
      <p class="muted">
        "Enter 0 if it failed. What it didn't send stays on board. A later picture that then finds no room is bumped, or is not recorded if its time has passed."
      </p>
    </div>
    <GroundForecast
      proposal={@draft.value()?.received.map(amount => Proposal.report(id, amount))}
      accepted={edit @accepted}
    >
      <button class="primary">"Save"</button>
    </GroundForecast>
  </form>
}

view ChangeCapacity() at "/contacts/capacity" in Shell {
  live saved = await Server.ground.capacity()
  var accepted = List<Delay>()
  var draft = Draft.of(@saved)

  <title>"The recorder's capacity"</title>
  <h1>"The recorder's capacity"</h1>
  <form
    class="planner"
    edits={edit @draft}
    key={1}
    on.submit={
      await Server.ground.resize(@accepted, form)
      finish("The capacity has been changed.")
    }
  >
    <div class="card stack">
      <Field label="Capacity (GB)" inputmode="decimal" value={edit @draft} required autofocus/>
      <p class="muted">{about_bumping}</p>
    </div>
    <GroundForecast
      proposal={@draft.value().map(size => Proposal.resize(size))}
      accepted={edit @accepted}
    >
      <button class="primary">"Save"</button>
    </GroundForecast>
  </form>
}

view ContactFields(edit draft: Draft<ContactEntry>) {
  <div class="card stack">
    <Field label="Ground station" value={edit @draft.station} required autofocus/>
    <Field label="Starts (UTC)" type="datetime-local" value={edit @draft.starts} required/>
    <Field label="Minutes" inputmode="numeric" value={edit @draft.minutes} required/>
    <Field label="GB a minute" inputmode="decimal" value={edit @draft.rate} required/>
  </div>
}

const about_bumping =
  "A picture that no longer fits is bumped, and waits for its desk to plan it again."

fn finish(message: Str) {
  toasts.show(message, kind: :success)
  router.replace("/contacts")
}
