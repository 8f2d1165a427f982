const window = Rect { x: 0.0, y: 0.0, width: 1000.0, height: 600.0 }
const frame = Rect { x: 100.0, y: -100.0, width: 400.0, height: 400.0 }
const map = Rect { x: 0.0, y: 0.0, width: layout.width, height: layout.height }

fn shows(x: F64, y: F64, covers: [Rect]) -> Bool {
  Sight(map, frame, window, covers).shows_tile(Point { x, y })
}

test "a tile is in view as long as any of it is in both the frame and the window" {
  expect shows(523.0, 100.0, []) and not shows(525.0, 100.0, [])
  expect shows(77.0, 100.0, []) and not shows(75.0, 100.0, [])
  expect shows(200.0, 322.0, []) and not shows(200.0, 323.0, [])
  expect shows(200.0, -22.0, []) and not shows(200.0, -23.0, [])

  // A hexagon doesn't fill the corners of its box.
  expect shows(520.0, 312.0, []) and not shows(520.0, 314.0, [])
}

test "a cover hides the tiles that are wholly under it, and no others" {
  cover = Rect { x: 200.0, y: 100.0, width: 50.0, height: 48.0 }
  expect not shows(225.0, 124.0, [cover])
  for (x, y) in [(223.0, 124.0), (227.0, 124.0), (225.0, 122.0), (225.0, 126.0)] {
    expect shows(x, y, [cover])
  }
}

test "nothing shows of a frame that's off the screen" {
  sight = Sight(map, Rect { ..frame, y: -401.0 }, window, [])
  pixel = Point { x: 200.0, y: 0.0 }
  expect not sight.shows_tile(pixel) and not sight.shows_pixel(pixel)
}
