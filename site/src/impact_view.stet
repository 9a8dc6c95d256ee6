// What a change would do to other pictures, and the box to tick to accept that.
import icons { Icon }
import time
import ../../share/sizes { gb }
import ../../share/utc { seen_from }
import ../../src/impact { Delay, Impact, Wait }
import ./picture_table { DeskName }

// The tick stands for the delays that were on the screen when it was made. If a colleague's save
// changes them, the box clears itself.
pub view ImpactView(impact: Impact, day: time.Date, edit accepted: List<Delay>) {
  if impact.broken.is_empty() and impact.waiting.is_empty() {
    <p class="alert success">
      <Icon name={icons.circle_check}/>"Nothing else in the plan would be made late."
    </p>
  }
  if not impact.broken.is_empty() {
    count = impact.broken.size
    <div class="broken stack">
      <h3 class="danger">
        if count == 1 {
          "1 picture would miss its promise"
        } else {
          "{count} pictures would miss their promises"
        }
      </h3>
      <DelayList delays={impact.broken} day={day}/>
      <label>
        <input
          type="checkbox"
          required
          data-never-store=""
          checked={impact.broken.all(delay => @accepted.has(delay))}
          on.change={@accepted = if checked { impact.broken } else { [] }}
        />
        "I accept this, in my name"
      </label>
    </div>
  }
  if not impact.waiting.is_empty() { <WaitList waits={impact.waiting} day={day}/> }
  if not impact.still_on_time.is_empty() {
    <details class="harmless">
      <summary>
        "{impact.still_on_time.size.with_noun("picture", "pictures")} would come later, but still on time"
      </summary>
      <DelayList delays={impact.still_on_time} day={day}/>
    </details>
  }
}

pub view PutBackList(delays: [Delay], day: time.Date) {
  <div class="put-back">
    <h3>"{delays.size.with_noun("picture", "pictures")} would be put back"</h3>
    <DelayList delays={delays} day={day}/>
  </div>
}

view WaitList(waits: [Wait], day: time.Date) {
  <details class="waiting">
    <summary class="warning">
      "{waits.size.with_noun("picture", "pictures")} with no contact yet would wait longer, and may turn out late"
    </summary>
    <ul class="list delays">
      for wait in waits {
        <li>
          <div>{wait.title}<small><DeskName desk={wait.desk}/>" · {wait.planner}"</small></div>
          <div class="change">
            "Would wait for {gb(wait.more)} more"
            <small>"Promised by {seen_from(day, wait.promised)}"</small>
          </div>
        </li>
      }
    </ul>
  </details>
}

view DelayList(delays: [Delay], day: time.Date) {
  <ul class="list delays">
    for delay in delays {
      <li>
        <div>{delay.title}<small><DeskName desk={delay.desk}/>" · {delay.planner}"</small></div>
        <div class="change">{change(delay, day)}<small>{promise(delay, day)}</small></div>
      </li>
    }
  </ul>
}

fn change(delay: Delay, day: time.Date) -> Text {
  was = match delay.was {
    :arrives(before) => "{seen_from(day, before)} → "
    :not_recorded => "Not recorded → "
    else => ""
  }

  match delay.becomes {
    :arrives(minute) => "{was}{seen_from(day, minute)}"
    :stranded => "{was}No contact"
    :bumped => "{was}Bumped"
    :not_recorded => "{was}Not recorded"
  }
}

fn promise(delay: Delay, day: time.Date) -> Text {
  promised = seen_from(day, delay.promised)
  if delay.becomes is :arrives(minute) and minute > delay.promised {
    "{utc.span(minute - delay.promised)} late for {promised}"
  } else {
    "Promised by {promised}"
  }
}
