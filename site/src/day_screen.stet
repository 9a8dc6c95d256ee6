// The first screen: one day's plan.
import icons { Icon }
import locale
import router
import time
import ../../share/sizes { gb }
import ../../share/utc
import ../../src/days { Day }
import ./contact_table { ContactTable }
import ./layout { Shell }
import ./picture_table { PictureTable }
import ./recorder_chart { RecorderChart }

view DayScreen(date: time.Date? = none) at "/" in Shell {
  live day = await Server.days.one(date)

  <title>"Plan for {locale.date(@day.date)}"</title>
  <header>
    <hgroup>
      <h1>{locale.date(@day.date, :full)}</h1>
      <p>"All times are UTC. It's now {utc.seen_from(@day.date, @day.now)}."</p>
    </hgroup>
    <DayPicker date={@day.date}/>
    if @day.may_add {
      <a class="button primary" href="/pictures/new?date={@day.date}">
        <Icon name={icons.plus}/>"Add a picture"
      </a>
    }
  </header>
  <DayTotals day={@day}/>
  <RecorderChart chart={@day.chart}/>
  <section>
    <h2>"Pictures, in the order that they go down"</h2>
    <PictureTable
      pictures={@day.pictures}
      day={@day.date}
      empty="No pictures are planned for this day."
    />
  </section>
  <section>
    <h2>"What each contact carries"</h2>
    <ContactTable
      contacts={@day.contacts}
      day={@day.date}
      empty="The coordinator has entered no contacts for this day."
    />
  </section>
}

view DayPicker(date: time.Date) {
  <div class="row day-picker">
    if date.plus_days(-1) is some(previous) {
      <a class="button icon ghost" href="/?date={previous}" aria-label="Previous day">
        <Icon name={icons.chevron_left}/>
      </a>
    }
    <input type="date" aria-label="Day" value={date} on.change={router.replace("/?date={value}")}/>
    if date.plus_days(1) is some(next) {
      <a class="button icon ghost" href="/?date={next}" aria-label="Next day">
        <Icon name={icons.chevron_right}/>
      </a>
    }
    <a class="button ghost" href="/">"Today"</a>
  </div>
}

view DayTotals(day: Day) {
  // A past minute may be overfilled after a report, or if it's from before capacities were saved
  // with their times.
  live free = max(day.capacity_at_peak - day.peak.on_board, 0)
  live carried_over = day.pictures.count(picture => picture.taken < utc.start_of(day.date))
  live late = day.pictures.count(picture => picture.standing is :late)
  live stranded = day.pictures.count(picture => picture.standing is :no_contact)

  <dl class="stats">
    <div>
      <dt>"Fullest"</dt>
      <dd>{gb(day.peak.on_board)}</dd>
      <dd>"{gb(@free)} free at {utc.clock(day.peak.minute)}"</dd>
    </div>
    <div>
      <dt>"Recorded"</dt>
      <dd>{gb(day.taken)}</dd>
      <dd>{(day.pictures.size - @carried_over).with_noun("new picture", "new pictures")}</dd>
    </div>
    <div>
      <dt>"Sent down"</dt>
      <dd>{gb(day.sent)}</dd>
      <dd>"{gb(day.left_at_midnight)} left at midnight"</dd>
    </div>
    <div>
      <dt>"On time"</dt>
      <dd>"{day.pictures.size - @late - @stranded} of {day.pictures.size}"</dd>
      <dd class.danger={@late > 0}>"{@late} late, {@stranded} with no contact"</dd>
    </div>
  </dl>
}
