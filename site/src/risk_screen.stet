// The pictures that someone has to do something about, whatever their day.
import ../../src/deliveries
import ./layout { Shell }
import ./picture_table { PictureTable }

view RiskScreen() at "/at-risk" in Shell {
  live pictures = await Server.deliveries.at_risk()

  <title>"At risk"</title>
  <hgroup>
    <h1>"At risk"</h1>
    <p>
      "Pictures that will be late, have no contact to finish them, have been bumped from the plan, or were not recorded."
    </p>
  </hgroup>
  <PictureTable
    pictures={@pictures}
    day={none}
    empty="Every picture is on course to keep its promise."
  />
}
