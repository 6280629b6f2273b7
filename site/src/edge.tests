import ./helpers/boxes { is_apart }

test "an arrow stays where it's wanted, or moves along the edge until it's past what's there" {
  (along, title) = (track(1280, 800), Box { left: 16, top: 16, right: 355, bottom: 86 })
  expect nearest_clear(Pixel { x: 524, y: 28 }, along, [title]) == Pixel { x: 524, y: 28 }
  expect nearest_clear(Pixel { x: 340, y: 28 }, along, [title]) == Pixel { x: 383, y: 28 }
  expect nearest_clear(Pixel { x: 107, y: 28 }, along, [title]) == Pixel { x: 28, y: 114 }
}

test "a window that's all panel has no room" {
  all = Box { left: 8, top: 8, right: 192, bottom: 192 }
  expect nearest_clear(Pixel { x: 100, y: 28 }, track(200, 200), [all]) is none
}

// Every place where an arrow is 4 pixels from the window's edge.
fn whole_edge(width: Int, height: Int) -> List<Pixel> {
  var places = List<Pixel>()
  for x in 28..=width - 28 {
    places.extend([Pixel { x, y: 28 }, Pixel { x, y: height - 28 }])
  }

  for y in 28..=height - 28 {
    places.extend([Pixel { x: 28, y }, Pixel { x: width - 28, y }])
  }

  places
}

fn squared_distance(a: Pixel, b: Pixel) -> Int {
  (a.x - b.x) * (a.x - b.x) + (a.y - b.y) * (a.y - b.y)
}

test "it finds as near a place as a walk around the whole edge does" (
  size: (u8, u8),
  start: u16,
  panels: List<(u8, u8, u8, u8)>,
) {
  (width, height) = (56 + Int(size.0) * 3, 56 + Int(size.1) * 3)
  taken = panels.map(((x, y, wide, high)) => {
    (left, top) = (x * width / 255 - 20, y * height / 255 - 20)
    Box { left, top, right: left + wide, bottom: top + high }
  })

  places = whole_edge(width, height)
  wanted = places[start % places.size]
  clear = places.filter(at => taken.all(box => is_apart(at, box)))
  found = nearest_clear(wanted, track(width, height), taken)
  expect found.map(at => squared_distance(at, wanted))
    == clear.map(at => squared_distance(at, wanted)).min()
  if found is some(at) { expect clear.has(at) }
}
