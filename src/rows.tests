test "a picture that was saved with two flags has the placement that they stood for" {
  (is_bumped, is_unrecorded, placement) = each(
    (false, false, Placement.in_plan),
    (true, false, Placement.bumped),
    (true, true, Placement.not_recorded),
  )
  (id, title, planner_id) = ("a", "Wheat", "ann")
  saved = PictureV1 {
    id,
    title,
    desk: :flood,
    planner_id,
    taken: 1,
    size: 2,
    promised: 3,
    is_bumped,
    is_unrecorded,
  }

  expect Picture.upgrade(saved)
    == Picture { id, title, desk: :flood, planner_id, taken: 1, size: 2, promised: 3, placement }
}
