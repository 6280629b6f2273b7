import shading { Camera2d }

fn shot_of(top_left: Vec2, side: F32) -> Shot {
  Shot { view: Camera2d { top_left, size: vec2(side, side) }, pixel: 0.05, time: 0 }
}

test "the grass has no bare patch, however far inland or past the beach's ends" (
  x: i8,
  inland: u8,
) {
  at = vec2(F32(x) * 1.7, beach.grass_line(F32(x) * 1.7) - F32(inland) / 5)
  expect tussocks_in(shot_of(at, 0)).any(one => (one.at - at).length() < 1.7)
}

test "a tussock that reaches into the view is drawn, just as a wider view has it" (x: i8, y: i8) {
  shot = shot_of(vec2(F32(x) * 1.7, F32(y) / 10), 6)
  wider = tussocks_in(shot_of(shot.view.top_left - 10, 26))
  expect tussocks_in(shot).filter(one => shot.shows(one.at, one.radius * 1.2))
    == wider.filter(one => shot.shows(one.at, one.radius * 1.2))
}
