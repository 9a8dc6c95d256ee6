// The screen on which a planner adds a picture.
import editing { Draft }
import router
import time
import widgets/toasts
import ../../share/utc
import ../../src/impact { Delay }
import ../../src/pictures { PictureEntry }
import ./layout { Shell }
import ./picture_form { PicturePlanner }

view NewPicture(date: time.Date? = none) at "/pictures/new" in Shell {
  live choices = await Server.pictures.choices(date)
  var accepted = List<Delay>()
  var draft = Draft<PictureEntry>.blank().preset((edit new) => {
    new.desk.set(@choices.desks[0])
    new.taken.set(@choices.suggested_time)
  })

  fn add(entry: PictureEntry) {
    _ = await Server.pictures.add(@accepted, entry)
    toasts.show("“{entry.title}” is in the plan.", kind: :success)
    router.push("/?date={utc.day_of(entry.taken.minute)}")
  }

  <title>"Add a picture"</title>
  <h1>"Add a picture"</h1>
  <form class="planner" edits={edit @draft} key={1} on.submit={await add(form)}>
    <PicturePlanner desks={@choices.desks} draft={edit @draft} accepted={edit @accepted}>
      <button class="primary">"Add to the plan"</button>
      <button type="button" class="ghost" on.click={router.push("/")}>"Cancel"</button>
    </PicturePlanner>
  </form>
}
