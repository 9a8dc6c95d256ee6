// One picture, and its way to the ground.
import calls
import icons { Icon }
import router
import widgets/dialog
import widgets/toasts
import ../../share/sizes { gb }
import ../../share/utc { day_and_clock }
import ../../src/deliveries { Delivery }
import ../../src/journeys { Journey }
import ../../src/pictures { SeenPicture }
import ./layout { Shell }
import ./picture_table { DeskName, Outlook }
import ./recorder_chart { RecorderChart }

view PictureScreen(id: Text) at "/pictures/{id}" in Shell {
  live journey = await Server.journeys.one(id)
  live picture = @journey.picture
  live day = utc.day_of(@picture.taken)
  live placement = @picture.standing.placement
  live decision = calls.deciding_on(SeenPicture { entry: @journey.entry, placement: @placement })

  fn withdraw() {
    (title, date) = (@picture.title, @day)
    detail = "Its room on the recorder will be free for anyone to take."
    if await dialog.confirm(
      "Withdraw “{title}”?",
      detail: detail,
      accept: "Withdraw it",
      is_destructive: true,
    ) {
      await Server.pictures.withdraw(id, @decision.seen)
      toasts.show("“{title}” has been withdrawn.")
      router.replace("/?date={date}")
    }
  }

  <title>{@picture.title}</title>
  <header>
    <hgroup>
      <h1>{@picture.title}</h1>
      <p><DeskName desk={@picture.desk}/>" · Planned by {@picture.planner}"</p>
    </hgroup>
    <a class="button ghost" href="/?date={@day}">"See its day"</a>
    if @journey.may_change {
      <button class="ghost" on.click={await withdraw()}>
        <Icon name={icons.trash_2}/>"Withdraw"
      </button>
      <a class="button primary" href="/pictures/{id}/change">
        <Icon name={icons.pencil}/> if @placement is :in_plan { "Change" } else { "Plan it again" }
      </a>
    }
  </header>
  if @placement is not :in_plan {
    <p class="alert danger">
      <Icon name={icons.ban}/>
      if @placement is :not_recorded {
        "Not recorded: going by what the contacts were reported to have received, the recorder had no room for this picture at its time. Its desk can plan it again, but a corrected report then won't put it back."
      } else {
        "This picture lost its room when a contact or the recorder changed. It won't be taken unless its desk plans it again."
      }
    </p>
  }
  <Facts picture={@picture}/>
  <RecorderChart chart={@journey.chart} featured={id}/>
  if @placement is :in_plan { <Steps journey={@journey}/> }
}

view Facts(picture: Delivery) {
  <dl class="stats">
    <div><dt>"Size"</dt><dd>{gb(picture.size)}</dd></div>
    <div><dt>"Taken"</dt><dd>{day_and_clock(picture.taken)}</dd><dd>{picture.stage.label}</dd></div>
    <div>
      <dt>"On the ground"</dt>
      <dd>{picture.arrives.map(minute => day_and_clock(minute)) else "–"}</dd>
      if picture.station is some(station) { <dd>"via {station}"</dd> }
    </div>
    <div>
      <dt>"Promised by"</dt>
      <dd>{day_and_clock(picture.promised)}</dd>
      <dd><Outlook picture={picture}/></dd>
    </div>
  </dl>
}

view Steps(journey: Journey) {
  live picture = journey.picture
  live unsent = @picture.size - journey.legs.sum(leg => leg.amount)

  <section>
    <h2>"Its way to the ground"</h2>
    <ol class="list steps">
      <li>
        <Icon name={icons.camera}/>
        <div>
          if journey.queued_behind == 0 {
            "Taken, with nothing ahead of it"
          } else {
            "Taken, behind {gb(journey.queued_behind)} of older pictures"
          }
          <small>{day_and_clock(@picture.taken)}</small>
        </div>
      </li>
      for leg in journey.legs {
        <li>
          <Icon name={icons.satellite_dish}/>
          <div>
            "{leg.station} receives {gb(leg.amount)}"
            <small>"{day_and_clock(leg.starts)} to {utc.clock(leg.ends)}"</small>
          </div>
        </li>
      }
      <li>
        if @picture.arrives is some(minute) {
          <Icon name={icons.circle_check}/>
          <div>"All of it is down"<small>{day_and_clock(minute)}</small></div>
        } else {
          <Icon name={icons.hourglass}/>
          <div>
            "{gb(@unsent)} waits on board"
            <small>"The coordinator hasn't entered a contact for it."</small>
          </div>
        }
      </li>
    </ol>
  </section>
}
