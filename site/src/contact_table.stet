// A table of contacts, with how full each is and which pictures it finishes.
import icons { Icon }
import time
import extra/data_table
import ../../share/sizes { gb }
import ../../share/utc
import ../../src/loads { Load }

// Times on `day` are shown without their date.
pub view ContactTable(
  contacts: List<Load>,
  day: time.Date?,
  empty: Str,
  label: Str = "Contacts",
  class: HtmlName = "contacts",
) {
  live columns: List<data_table.Column> = [
    data_table.column("station", "Station"),
    data_table.column("starts", "When"),
    data_table.column("sends", "Sends"),
    data_table.column("load", "Load", has_data: false),
    data_table.column("finishes", "Finishes", cell_class: "wrap", has_data: false),
  ]
  live actions = [data_table.actions_column("Actions", width: 96)].filter(
    _ => contacts.any(it => it.may_change or it.may_report)
  )
  live table = data_table.table(contacts, contact => contact.id, @columns + @actions)

  <data_table.Table table={@table} label={label} empty={empty} class={class}>
    view cell(contact, field) {
      <ContactCell contact={contact} field={field} day={day}/>
    }
  </data_table.Table>

  // A short list does without this, unless fewer rows a page were chosen while it was longer.
  if contacts.size > 25 or @table.page_count > 1 {
    <data_table.Footer table={@table} label="Pages of {label.lower_ascii()}"/>
  }
}

view ContactCell(contact: Load, field: Str, day: time.Date?) {
  match field {
    "station" => {
      "{contact.station}"
      if contact.received is some(amount) {
        <div>
          if amount == 0 {
            <span class="badge danger">"Failed"</span>
          } else {
            <span class="badge">"Received {gb(amount)}"</span>
          }
        </div>
      }
    }
    "starts" => {
      "{utc.seen_from(day, contact.starts)} to {utc.clock(contact.starts + contact.minutes)}"
      <div class="aside">"{contact.minutes} min at {gb(contact.rate)}/min"</div>
    }
    "sends" => {
      {gb(contact.sends)}
      <div class="aside">"of {gb(contact.can_send)}"</div>
    }
    "load" => <LoadBar contact={contact}/>
    "actions" => <ContactActions contact={contact}/>
    else => {
      finished = contact.shares.filter(share => share.is_last).map(share => share.title)
      if finished.is_empty() { <span class="muted">"None"</span> } else { "{finished.join(", ")}" }
    }
  }
}

view LoadBar(contact: Load) {
  <div class="load-bar">
    for share in contact.shares {
      <span
        class="desk-{share.desk.name}"
        style.width="{100.0 * F64(share.amount.units) / F64(contact.can_send.units)}%"
        data-tip="{gb(share.amount)} of {share.title}"
      ></span>
    }
  </div>
}

view ContactActions(contact: Load) {
  name = "{contact.station}, {utc.day_and_clock(contact.starts)}"

  if contact.may_report {
    <a class="button" href="/contacts/{contact.id}/report" aria-label="Report on {name}">
      "Report"
    </a>
  } else if contact.may_change {
    <a
      class="button icon ghost"
      href="/contacts/{contact.id}/change"
      aria-label="Change {name}"
      data-tip="Change"
    >
      <Icon name={icons.pencil}/>
    </a>
    <a
      class="button icon ghost"
      href="/contacts/{contact.id}/cancel"
      aria-label="Cancel {name}"
      data-tip="Cancel"
    >
      <Icon name={icons.x}/>
    </a>
  }
}
