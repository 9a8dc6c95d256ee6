// A table of pictures, with when each arrives and whether that's on time.
import time
import extra/data_table { FilterOption }
import ../../share/desks { Desk }
import ../../share/sizes { gb }
import ../../share/utc
import ../../src/deliveries { Delivery, Standing }

// Times on `day` are shown without their date.
pub view PictureTable(pictures: List<Delivery>, day: time.Date?, empty: Str) {
  live desks = Desk.all.map(desk => FilterOption { value: desk.name, label: desk.label })
  live standings = Standing.all.map(it => FilterOption { value: it.name, label: it.label })
  live columns = [
    data_table.column("title", "Picture", cell_class: "wrap", also_shows: ["planner"]),
    data_table.column("desk", "Desk", options: @desks),
    data_table.column("taken", "Taken", searchable: false),
    data_table.column("size", "Size"),
    data_table.column("arrives", "On the ground", searchable: false, also_shows: ["station"]),
    data_table.column("promised", "Promised", searchable: false),
    data_table.column("standing", "Outlook", options: @standings),
  ]
  live table = data_table.table(pictures, picture => picture.id, @columns)

  <data_table.DataTable table={@table} label="Pictures" empty={empty} class="pictures">
    view cell(picture, field) {
      <PictureCell picture={picture} field={field} day={day}/>
    }
  </data_table.DataTable>
}

view PictureCell(picture: Delivery, field: Str, day: time.Date?) {
  match field {
    "title" => {
      <a class="row-link" href="/pictures/{picture.id}">{picture.title}</a>
      <div class="aside">"{picture.planner} · {picture.stage.label}"</div>
    }
    "desk" => <DeskName desk={picture.desk}/>
    "taken" => "{utc.seen_from(day, picture.taken)}"
    "size" => "{gb(picture.size)}"
    "arrives" => {
      if picture.arrives is some(minute) { "{utc.seen_from(day, minute)}" } else { "–" }
      if picture.station is some(station) { <div class="aside">"via {station}"</div> }
    }
    "promised" => "{utc.seen_from(day, picture.promised)}"
    else => <Outlook picture={picture}/>
  }
}

pub view DeskName(desk: Desk) { <span class="desk desk-{desk.name}">{desk.label}</span> }

pub view Outlook(picture: Delivery) {
  margin = utc.span((picture.promised - (picture.arrives else picture.promised)).abs())

  match picture.standing {
    :on_time => <span class="status success">"{margin} to spare"</span>
    :late => <span class="badge danger">"{margin} late"</span>
    :bumped | :not_recorded => <span class="badge danger">{picture.standing.label}</span>
    :no_contact => <span class="badge warning">{picture.standing.label}</span>
  }
}
