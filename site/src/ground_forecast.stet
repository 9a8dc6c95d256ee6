// What one of the coordinator's changes would do to the plan.
import calls
import icons { Icon }
import ../../share/utc
import ../../src/ground { Proposal }
import ../../src/impact { Delay }
import ./impact_view { ImpactView, PutBackList }
import ./layout { CancelButton }
import ./recorder_chart { RecorderChart }

// This goes inside a form. `children` is the button that saves it.
pub view GroundForecast(proposal: Proposal?, edit accepted: List<Delay>, children: view()) {
  live latest = Server.ground.forecast(proposal)
  live kept = calls.keep_previous(@latest)

  <div class="forecast stack" aria-busy={@kept.is_stale and @latest.failure is none}>
    if @latest.failure is some(refusal) {
      <p class="alert warning">{refusal.message}</p>
    } else if @kept.value is some(some(forecast)) {
      <RecorderChart chart={forecast.chart}/>
      day = utc.day_of(forecast.chart.start)
      <ImpactView impact={forecast.impact} day={day} accepted={edit @accepted}/>
      if not forecast.put_back.is_empty() { <PutBackList delays={forecast.put_back} day={day}/> }
    } else {
      <div class="empty">
        <Icon name={icons.chart_area}/>
        <p>"Fill in the form to see what it would do to the plan."</p>
      </div>
    }
    <footer class="row">
      children()
      <CancelButton to="/contacts">"Go back"</CancelButton>
    </footer>
  </div>
}
