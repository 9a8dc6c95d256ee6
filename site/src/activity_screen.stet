// Who changed the plan, newest first.
import avatar { Avatar }
import ../../share/utc
import ../../src/activity { Happening }
import ./layout { Shell }

view ActivityScreen(before: Text? = none) at "/activity" in Shell {
  live page = await Server.activity.list(before)

  <title>"Activity"</title>
  <hgroup>
    <h1>"Activity"</h1>
    <p>"Every change to the plan, with any promises that its author agreed to break."</p>
  </hgroup>
  if @page.happenings.is_empty() { <p class="empty">"Nobody has changed the plan yet."</p> }
  <ol class="list activity">
    for happening in @page.happenings { <HappeningRow happening={happening}/> }
  </ol>
  <nav class="row" aria-label="Pages">
    if before is not none { <a href="/activity">"Newest changes"</a> }
    if @page.next is some(next) {
      <a href="/activity?before={next}" class="end">"Older changes"</a>
    }
  </nav>
}

view HappeningRow(happening: Happening) {
  <li>
    <Avatar name={happening.actor}/>
    <div>
      <p><strong>{happening.actor}</strong>" {happening.summary}"</p>
      for i, harm in happening.harms key i {
        <p class="danger desk desk-{harm.desk.name}">{harm.text}</p>
      }
      <small>"{utc.day_and_clock(happening.minute)} UTC"</small>
    </div>
  </li>
}
