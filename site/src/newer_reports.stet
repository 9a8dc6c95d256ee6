// Keeps a report's form from replacing a colleague's report unnoticed.
//
// Other forms follow their saved value, and take in a colleague's change if nothing has been typed.
// This one stays with the report that it opened on, and asks before it replaces any other.
import calls { Edit }
import ../../share/sizes { gb }
import ../../src/ground { ReportEntry }
import ../../src/impact { Delay }

// `latest` is the contact's report as the server has it now.
pub helper guarding_report(contact_id: Text, latest: ReportEntry) {
  pub var opened_on = latest

  // A save names the report that it replaces, and the server refuses it if that's not the latest.
  var to_replace = latest

  // After a save the form stays up until the next screen has loaded. `latest` is by then the
  // person's own report, which mustn't be called a newer one.
  var has_saved = false

  pub live newer_amount = if latest == @opened_on or @has_saved { none } else { latest.received }
  pub live replaces_latest = @to_replace == latest

  pub fn choose(replaces: Bool) {
    @to_replace = if replaces { latest } else { @opened_on }
  }

  pub fn save(accepted: [Delay], entry: ReportEntry) {
    await Server.ground.report(contact_id, accepted, Edit.of(@to_replace, entry))
    @has_saved = true
  }
}

// This goes inside the form, and is empty until there's a newer report.
pub view NewerReport(guard: guarding_report) {
  if guard.newer_amount is some(amount) {
    <div class="newer stack">
      <p class="alert warning" role="alert">"There's a newer report, of {gb(amount)}."</p>
      <label>
        <input
          type="checkbox"
          required
          data-never-store=""
          checked={guard.replaces_latest}
          on.change={guard.choose(checked)}
        />
        "Replace it"
      </label>
    </div>
  }
}
