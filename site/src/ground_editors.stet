// The screens on which the coordinator changes the contacts and the recorder.
import calls
import editing { Draft }
import router
import widgets/toasts
import ../../share/sizes { gb }
import ../../share/utc
import ../../src/contacts { ContactEntry }
import ../../src/ground { Proposal }
import ../../src/impact { Delay }
import ./ground_forecast { GroundForecast }
import ./layout { Field, Shell }
import ./newer_reports { NewerReport, guarding_report }
import ./suggestions { SuggestingForm, suggesting }

view NewContact() at "/contacts/new" in Shell {
  live suggested_time = await Server.contacts.suggested_time()
  live suggestion = suggesting("new-contact", @suggested_time)
  var accepted = List<Delay>()
  var draft = Draft<ContactEntry>.blank().preset((edit new) => new.starts.set(@suggestion.time))

  <title>"Add a contact"</title>
  <h1>"Add a contact"</h1>
  <SuggestingForm
    suggestion={@suggestion}
    class="planner"
    edits={edit @draft}
    key={@suggestion.time.minute}
    on.submit={
      await Server.contacts.add(form)
      @suggestion.forget()
      finish("The contact has been added.")
    }
  >
    <ContactFields draft={edit @draft}/>
    <GroundForecast
      proposal={@draft.value().map(entry => Proposal.put(none, entry))}
      accepted={edit @accepted}
    >
      <button class="primary">"Add to the plan"</button>
    </GroundForecast>
  </SuggestingForm>
}

view ChangeContact(id: Text) at "/contacts/{id}/change" in Shell {
  live saved = await Server.ground.contact(id)
  var accepted = List<Delay>()
  var draft = Draft.of(@saved)

  <title>"Change a contact"</title>
  <h1>"Change the {@saved.station} contact"</h1>
  <form
    class="planner"
    edits={edit @draft}
    key={id}
    on.submit={
      await Server.ground.change_contact(id, @accepted, form)
      finish("The contact has been changed.")
    }
  >
    <ContactFields draft={edit @draft}/>
    <GroundForecast
      proposal={@draft.value().map(entry => Proposal.put(id, entry))}
      accepted={edit @accepted}
    >
      <button class="primary">"Save"</button>
    </GroundForecast>
  </form>
}

view CancelContact(id: Text) at "/contacts/{id}/cancel" in Shell {
  live saved = await Server.ground.contact(id)
  live decision = calls.deciding_on(@saved)
  var accepted = List<Delay>()

  <title>"Cancel a contact"</title>
  <h1>"Cancel the {@saved.station} contact?"</h1>
  <form
    class="planner"
    on.submit={
      await Server.ground.cancel_contact(id, @accepted, @decision.seen)
      finish("The contact has been canceled.")
    }
  >
    <div class="card stack">
      <h2>"{utc.day_and_clock(@saved.starts.minute)} UTC"</h2>
      <p>"It lasts {utc.span(@saved.minutes)}, and can send {gb(@saved.rate * @saved.minutes)}."</p>
      <p class="muted">{about_bumping}</p>
    </div>
    <GroundForecast proposal={Proposal.cancel(id)} accepted={edit @accepted}>
      <button class="danger">"Cancel the contact"</button>
    </GroundForecast>
  </form>
}

view ReportContact(id: Text) at "/contacts/{id}/report" in Shell {
  live saved = await Server.ground.reportable(id)
  live guard = guarding_report(id, @saved.entry)
  var accepted = List<Delay>()

  // allow(unchecked-edit): the guard makes the Edit
  var draft = Draft.of(@guard.opened_on)

  <title>"Report on a contact"</title>
  <h1>"Report on the {@saved.contact.station} contact"</h1>
  <form
    class="planner"
    edits={edit @draft}
    // Typing that comes back after a newer report is then quoted, and not put in the field.
    key={"{id} {@guard.opened_on.count}"}
    on.submit={
      await @guard.save(@accepted, form)
      finish("The report has been saved.")
    }
  >
    <div class="card stack">
      ContactEntry { starts, minutes, rate, .. } = @saved.contact
      <h2>"{utc.day_and_clock(starts.minute)} UTC"</h2>
      <p>"It lasted {utc.span(minutes)}, and could send {gb(rate * minutes)}."</p>
      <Field
        label="Received (GB)"
        inputmode="decimal"
        value={edit @draft.received}
        required
        autofocus
      />
      <NewerReport guard={@guard}/>
      <p class="muted">
        "Enter 0 if it failed. What it didn't send stays on board. A later picture that then finds no room is bumped, or is not recorded if its time has passed."
      </p>
    </div>
    <GroundForecast
      proposal={@draft.value()?.received.map(amount => Proposal.report(id, amount))}
      accepted={edit @accepted}
    >
      <button class="primary">"Save"</button>
    </GroundForecast>
  </form>
}

view ChangeCapacity() at "/contacts/capacity" in Shell {
  live saved = await Server.ground.capacity()
  var accepted = List<Delay>()
  var draft = Draft.of(@saved)

  <title>"The recorder's capacity"</title>
  <h1>"The recorder's capacity"</h1>
  <form
    class="planner"
    edits={edit @draft}
    key={1}
    on.submit={
      await Server.ground.resize(@accepted, form)
      finish("The capacity has been changed.")
    }
  >
    <div class="card stack">
      <Field label="Capacity (GB)" inputmode="decimal" value={edit @draft} required autofocus/>
      <p class="muted">{about_bumping}</p>
    </div>
    <GroundForecast
      proposal={@draft.value().map(size => Proposal.resize(size))}
      accepted={edit @accepted}
    >
      <button class="primary">"Save"</button>
    </GroundForecast>
  </form>
}

view ContactFields(edit draft: Draft<ContactEntry>) {
  <div class="card stack">
    <Field label="Ground station" value={edit @draft.station} required autofocus/>
    <Field label="Starts (UTC)" type="datetime-local" value={edit @draft.starts} required/>
    <Field label="Minutes" inputmode="numeric" value={edit @draft.minutes} required/>
    <Field label="GB a minute" inputmode="decimal" value={edit @draft.rate} required/>
  </div>
}

const about_bumping =
  "A picture that no longer fits is bumped, and waits for its desk to plan it again."

fn finish(message: Str) {
  toasts.show(message, kind: :success)
  router.replace("/contacts")
}
