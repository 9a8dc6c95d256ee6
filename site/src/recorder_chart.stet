// The chart of how full the recorder gets. The bands are SVG, drawn in minutes and gigabytes and
// stretched to fit. The labels are HTML, so that they keep their size on any screen.
import ../../share/desks { Desk }
import ../../share/sizes { Gigabytes, gb }
import ../../share/utc { Minute, minutes_per_day }
import ../../src/capacities { Stretch }
import ../../src/charts { Band, Chart }
import ./picture_table { DeskName }

// With more than this, their names would run together.
const most_named_passes = 20

// `featured` is the id of a picture to pick out from the rest.
pub view RecorderChart(chart: Chart, featured: Str? = none) {
  live highest = chart.bands.flat_map(band => band.edges.map(it => it.top)).max() else 0
  live largest = chart.capacities.map(it => it.capacity).max() else 0
  live ceiling = max(@largest, @highest)

  <figure class="chart">
    <div class="plot" class.crowded={chart.passes.size > most_named_passes}>
      <Passes chart={chart}/>
      <Bands chart={chart} ceiling={@ceiling} featured={featured}/>
      <Levels capacity={@largest} ceiling={@ceiling} is_stepped={chart.capacities.size > 1}/>
      <FullLine chart={chart} ceiling={@ceiling}/>
      <Ticks chart={chart}/>
      if chart.start <= chart.now < chart.end {
        <div class="now" style.left="{across(chart, chart.now)}%"><span>"Now"</span></div>
      }
    </div>
    <figcaption class="row">
      for desk in Desk.all key desk { <DeskName desk={desk}/> }
      <span class="desk contact-key">"Contact"</span>
      if chart.passes.any(pass => pass.holds_data_back) {
        <span class="desk contact-key held">"Contact that held data back, as reported"</span>
      }
      <span class="end wide-only">"Each band is a picture, with the oldest at the bottom."</span>
    </figcaption>
  </figure>
}

view Bands(chart: Chart, ceiling: Gigabytes, featured: Str?) {
  <svg
    viewBox="0 0 {chart.end - chart.start} {ceiling}"
    preserveAspectRatio="none"
    role="img"
    aria-label="How full the recorder gets"
  >
    for band in chart.bands {
      <polygon
        class="desk-{band.desk.name}"
        class.faded={featured is some(id) and id != band.id}
        points={outline(band, chart.start)}
        data-tip="{band.title}, {gb(band.size)}"
      />
    }
  </svg>
}

fn outline(band: Band, start: Minute) -> Text {
  top = band.edges.map(it => "{it.minute - start},{it.top}")
  bottom = band.edges.reversed().map(it => "{it.minute - start},{it.bottom}")
  (top + bottom).join(" ")
}

view Passes(chart: Chart) {
  for i, pass in chart.passes {
    (left, right) = (across(chart, pass.starts), across(chart, pass.ends))
    <div
      class="pass"
      class.raised={i % 2 == 1}
      class.held={pass.holds_data_back}
      style.left="{left}%"
      style.width="{right - left}%"
    >
      <span class="station" data-tip="{utc.clock(pass.starts)} to {utc.clock(pass.ends)}">
        {pass.station}
      </span>
    </div>
  }
}

// The quarters of the largest capacity. If that's the only one, the Full line is the last of them.
view Levels(capacity: Gigabytes, ceiling: Gigabytes, is_stepped: Bool) {
  // Under a far too large picture, there's only room to label the capacity itself.
  lowest = if ceiling > capacity * 2 { 4 } else { 0 }

  for quarter in lowest..=4 if quarter < 4 or is_stepped {
    <div class="level" style.bottom="{up(capacity, ceiling) * F64(quarter) / 4.0}%">
      <span>{gb(Gigabytes.units(capacity.units * quarter / 4))}</span>
    </div>
  }
}

view FullLine(chart: Chart, ceiling: Gigabytes) {
  for i, stretch in chart.capacities {
    (left, right) = (across(chart, stretch.starts), across(chart, stretch.ends))
    full = up(stretch.capacity, ceiling)
    if is_overfilled(chart, stretch) {
      <div
        class="overfull"
        style.left="{left}%"
        style.width="{right - left}%"
        style.bottom="{full}%"
      ></div>
    }
    if i > 0 {
      was = up(chart.capacities[i - 1].capacity, ceiling)
      <div
        class="riser"
        style.left="{left}%"
        style.bottom="{min(was, full)}%"
        style.height="{(was - full).abs()}%"
      ></div>
    }
    <div
      class="level full"
      class.step={chart.capacities.size > 1}
      class.low={full < 15.0}
      style.left="{left}%"
      style.width="{right - left}%"
      style.bottom="{full}%"
    >
      <span>{gb(stretch.capacity)}</span>
      <div>"Full"</div>
    </div>
  }
}

// A band may have no corner in a stretch, if a report left it on board as the capacity was lowered.
fn is_overfilled(chart: Chart, stretch: Stretch) -> Bool {
  chart.bands.any(band => {
    band.edges.any(it => it.top > stretch.capacity and stretch.starts <= it.minute < stretch.ends)
      or is_above(band, stretch.starts, stretch.capacity)
  })
}

// Whether the top of a band is above this amount in a minute between two of its corners.
fn is_above(band: Band, minute: Minute, amount: Gigabytes) -> Bool {
  left = band.edges.last_where(it => it.minute < minute) else return false
  right = band.edges.first_where(it => it.minute >= minute) else return false
  (left.top - amount) * (right.minute - minute) + (right.top - amount) * (minute - left.minute) > 0
}

view Ticks(chart: Chart) {
  for eighth in 0..=8 {
    minute = chart.start + (chart.end - chart.start) * eighth / 8
    <span class="tick" class.minor={eighth % 2 == 1} style.left="{across(chart, minute)}%">
      if minute % minutes_per_day == 0 { "{utc.day_name(minute)}" } else { "{utc.clock(minute)}" }
    </span>
  }
}

// How far across the chart a minute is, as a percentage.
fn across(chart: Chart, minute: Minute) -> F64 {
  100.0 * F64(minute.clamp(chart.start, chart.end) - chart.start) / F64(chart.end - chart.start)
}

// How far up the chart an amount is, as a percentage.
fn up(amount: Gigabytes, ceiling: Gigabytes) -> F64 {
  100.0 * F64(amount.units) / F64(ceiling.units)
}
