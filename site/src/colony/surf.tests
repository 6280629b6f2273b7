test "a surge covers its target on the way up, and is dry and gone in half a minute" (
  x: u8,
  y: u8,
) {
  target = beach.on_sand(vec2(F32(x) / 3.5, F32(y) / 7))
  var surge = Surge.toward(target)
  expect not surge.covers(target)
  surge.age = surge.rush_seconds()
  expect surge.covers(target) and surge.flow(target).is_finite()
  expect not surge.covers(target - vec2(0, 4)) and not surge.covers(target + vec2(6, 0))
  surge.age = 30
  expect not surge.covers(target) and surge.wetness() == 0
}
