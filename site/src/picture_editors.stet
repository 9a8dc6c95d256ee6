// The screens on which a planner adds a picture, or changes one.
import editing { Draft }
import router
import time
import widgets/toasts
import ../../share/utc
import ../../src/impact { Delay }
import ../../src/journeys
import ../../src/pictures { PictureEntry }
import ./layout { Shell }
import ./picture_form { PicturePlanner, forecasting }
import ./suggestions { SuggestingForm, suggesting }

view NewPicture(date: time.Date? = none) at "/pictures/new" in Shell {
  live choices = await Server.pictures.choices(date)
  live suggestion = suggesting("new-picture", @choices.suggested_time)
  var accepted = List<Delay>()
  var draft = Draft<PictureEntry>.blank().preset((edit new) => {
    new.desk.set(@choices.desks[0])
    new.taken.set(@suggestion.time)
  })

  live outlook = forecasting(none, @draft)

  fn add(entry: PictureEntry) {
    _ = await Server.pictures.add(@accepted, @outlook.shown_fate, entry)
    @suggestion.forget()
    toasts.show("“{entry.title}” is in the plan.", kind: :success)
    router.push("/?date={utc.day_of(entry.taken.minute)}")
  }

  <title>"Add a picture"</title>
  <h1>"Add a picture"</h1>
  <SuggestingForm
    suggestion={@suggestion}
    class="planner"
    edits={edit @draft}
    key={@suggestion.time.minute}
    on.submit={await add(form)}
  >
    <PicturePlanner
      outlook={@outlook}
      desks={@choices.desks}
      draft={edit @draft}
      accepted={edit @accepted}
      save_label="Add to the plan"
      cancel_to="/"
    />
  </SuggestingForm>
}

view ChangePicture(id: Text) at "/pictures/{id}/change" in Shell {
  live choices = await Server.pictures.choices(none)
  live journey = await Server.journeys.one(id)
  var accepted = List<Delay>()
  var draft = Draft.of(@journey.entry)
  live outlook = forecasting(id, @draft)

  <title>"Change a picture"</title>
  <h1>"Change “{@journey.picture.title}”"</h1>
  <form
    class="planner"
    edits={edit @draft}
    key={id}
    on.submit={
      await Server.pictures.change(id, @accepted, @outlook.shown_fate, form)
      router.push("/pictures/{id}")
    }
  >
    <PicturePlanner
      outlook={@outlook}
      desks={@choices.desks}
      draft={edit @draft}
      accepted={edit @accepted}
      save_label="Save"
      cancel_to="/pictures/{id}"
    />
  </form>
}
