const window = Rect { x: 0.0, y: 0.0, width: 1000.0, height: 600.0 }
const frame = Rect { x: 100.0, y: -100.0, width: 400.0, height: 400.0 }
const map = Rect { x: 0.0, y: 0.0, width: layout.width, height: layout.height }

fn shows(x: F64, y: F64, buttons: Rect? = none, news: Rect? = none) -> Bool {
  Sight(map, frame, window, buttons, news).shows_tile(Point { x, y })
}

test "a tile is in view as long as any of it is in both the frame and the window" {
  expect shows(523.0, 100.0) and not shows(525.0, 100.0)
  expect shows(77.0, 100.0) and not shows(75.0, 100.0)
  expect shows(200.0, 322.0) and not shows(200.0, 323.0)
  expect shows(200.0, -22.0) and not shows(200.0, -23.0)

  // A hexagon doesn't fill the corners of its box.
  expect shows(520.0, 312.0) and not shows(520.0, 314.0)
}

test "a cover hides the tiles that are wholly under it, and no others" {
  cover = Rect { x: 200.0, y: 100.0, width: 50.0, height: 48.0 }
  expect not shows(225.0, 124.0, buttons: cover) and not shows(225.0, 124.0, news: cover)
  for (x, y) in [(223.0, 124.0), (227.0, 124.0), (225.0, 122.0), (225.0, 126.0)] {
    expect shows(x, y, buttons: cover) and shows(x, y, news: cover)
  }
}

test "nothing shows of a frame that's off the screen" {
  sight = Sight(map, Rect { ..frame, y: -401.0 }, window, none, none)
  pixel = Point { x: 200.0, y: 0.0 }
  expect not sight.shows_tile(pixel) and not sight.shows_pixel(pixel)
}

test "a box that's partly under the buttons or off the window is hidden, but the news doesn't count" {
  corner = Rect { x: 400.0, y: 250.0, width: 100.0, height: 50.0 }
  box = Rect { x: 380.0, y: 230.0, width: 40.0, height: 40.0 }
  sight = Sight(map, frame, window, corner, none)
  expect sight.is_under_buttons(box) and not sight.is_under_buttons(Rect { ..box, x: 359.0 })
  expect not Sight(map, frame, window, none, corner).is_under_buttons(box)
  expect [-1.0, 0.0, 560.0, 561.0].map(y => sight.is_scrolled_off(Rect { ..box, y }))
    == [true, false, false, true]
}
