// A picture's fields, beside a forecast that follows them as they're typed.
import calls
import editing { Draft }
import icons { Icon }
import ../../share/desks { Desk }
import ../../share/sizes { gb }
import ../../share/utc { UtcTime }
import ../../src/impact { Delay }
import ../../src/pictures { Forecast, PictureEntry, Sketch }
import ../../src/slips { Fate }
import ./impact_view { ImpactView }
import ./layout { CancelButton, Field }
import ./recorder_chart { RecorderChart }

// The forecast that's on the screen. While a new one is on its way, that's still the last one.
pub helper forecasting(saved_id: Text?, draft: Draft<PictureEntry>) {
  live latest = Server.pictures.forecast(saved_id, sketch_of(draft))
  live kept = calls.keep_previous(@latest)

  pub live refusal = @latest.failure
  pub live forecast = if @refusal is none { @kept.value else none } else { none }
  pub live is_stale = @kept.is_stale and @refusal is none
  pub live shown_fate = if @forecast?.no_room is none { @forecast?.fate } else { none }
}

// This goes inside a form.
pub view PicturePlanner(
  outlook: forecasting,
  desks: [Desk],
  edit draft: Draft<PictureEntry>,
  edit accepted: List<Delay>,
  save_label: Str,
  cancel_to: Href,
) {
  live forecast = outlook.forecast

  <PictureFields desks={desks} draft={edit @draft} fate={@forecast?.fate}/>
  <div class="forecast stack" aria-busy={outlook.is_stale}>
    if @forecast is some(forecast) {
      <ForecastView
        forecast={forecast}
        promised={@draft.promised.value()}
        accepted={edit @accepted}
      />
    } else if outlook.refusal is some(refusal) {
      <p class="alert warning">{refusal.message}</p>
    } else {
      <div class="empty">
        <Icon name={icons.chart_area}/>
        <p>
          "Enter a time and a size to see whether it fits, when it arrives, and whom it would hold up."
        </p>
      </div>
    }
    <footer class="row">
      <button class="primary" disabled={@forecast?.no_room is not none}>{save_label}</button>
      <CancelButton to={cancel_to}>"Cancel"</CancelButton>
    </footer>
  </div>
}

fn sketch_of(draft: Draft<PictureEntry>) -> Sketch? {
  Sketch {
    desk: try draft.desk.value(),
    taken: try draft.taken.value(),
    size: try draft.size.value(),
  }
}

view PictureFields(desks: [Desk], edit draft: Draft<PictureEntry>, fate: Fate?) {
  <div class="card stack">
    <Field label="Name" value={edit @draft.title} required autofocus autocomplete="off"/>
    if desks.size > 1 {
      <label>
        "Desk"
        <select value={edit @draft.desk}>
          for desk in desks key desk { <option value={desk.name}>{desk.label}</option> }
        </select>
      </label>
    }
    <Field label="Taken at (UTC)" type="datetime-local" value={edit @draft.taken} required/>
    <Field label="Size (GB)" inputmode="decimal" value={edit @draft.size} required/>
    <Field label="Promised by (UTC)" type="datetime-local" value={edit @draft.promised} required/>
    if fate is some(:arrives(minute)) {
      <button
        type="button"
        class="small"
        on.click={@draft.promised.set(UtcTime { minute: minute + 60 })}
      >
        "Promise an hour after it arrives"
      </button>
    }
  </div>
}

view ForecastView(forecast: Forecast, promised: UtcTime?, edit accepted: List<Delay>) {
  <RecorderChart chart={forecast.chart} featured={forecast.id}/>
  if forecast.no_room is some(reason) {
    <p class="alert danger" role="status"><Icon name={icons.ban}/>{reason}</p>
  } else {
    <Verdict forecast={forecast} promised={promised}/>
    <ImpactView
      impact={forecast.impact}
      day={utc.day_of(forecast.chart.start)}
      accepted={edit @accepted}
    />
  }
}

view Verdict(forecast: Forecast, promised: UtcTime?) {
  <div class="verdict" role="status">
    if forecast.fate is :arrives(minute) and forecast.station is some(station) {
      <h2>"On the ground {utc.day_and_clock(minute)}, via {station}"</h2>
      if promised is some(due) and due.minute < minute {
        <p class="danger">"That's {utc.span(minute - due.minute)} later than you're promising."</p>
      }
    } else {
      <h2 class="warning">"No contact finishes sending it yet"</h2>
    }
    <p class="muted">
      "It fits. From then on, the recorder always has at least {gb(forecast.least_free)} free."
    </p>
  </div>
}
