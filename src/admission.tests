import ./plan { FewMinutes, Gap, SmallRate, SmallSize, picture, small_plan }
import ../share/sizes { Gigabytes }

test "the size that a refusal suggests is the largest that fits" (
  shots: List<(Gap, SmallSize)>,
  passes: List<(Gap, FewMinutes, SmallRate)>,
  gap: Gap,
) {
  capacity = small_plan(shots, passes).peak_from(0).on_board + 1
  (current, huge) = (small_plan(shots, passes, capacity: capacity), picture("new", gap * 3, 9000))
  reason = why_no_room(current.with_picture(huge), huge, 0) else panic("it's too large")
  advice = reason.cut_text("Up to ").1 else panic("there's 1 GB to spare")
  room = Gigabytes.read(advice.cut(' ').0) else panic("that's a size")
  expect current.with_picture(Picture { ..huge, size: room }).fits_from(0)
  expect not current.with_picture(Picture { ..huge, size: room + 0.1 }).fits_from(0)
}
