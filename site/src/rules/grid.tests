expect neighbors(100).sorted() == [76, 77, 99, 101, 123, 124]
expect neighbors(0).sorted() == [1, 23, 24]
expect ring_around(100, 1) == [76, 77, 101, 124, 123, 99]
expect spot_at(1, 0) is none and spot_at(-1, 1) is none and spot_at(1, row_count) is none
expect line(493, 0).size == 33  // It would be shorter to wrap around the rim.

test "a tile is found again by its column and row" (spot: Spot) {
  expect spot_at(column_of(spot), row_of(spot)) == spot
}

test "away from the rim, the tiles that touch are those that are one step apart" {
  for spot in spots_where(spot => not is_on_rim(spot)) {
    expect neighbors(spot).sorted() == spots_where(other => distance(spot, other) == 1)
  }
}

test "a line has no gaps and no detours" (from: Spot, to: Spot) {
  var last = from
  for spot in line(from, to) {
    expect distance(last, spot) == 1
    last = spot
  }

  expect last == to and line(from, to).size == distance(from, to)
}

fn stroke_through(start: Spot, points: [Spot]) -> List<Spot> {
  var stroke: List<Spot> = [start]
  for point in points { extend_stroke(edit stroke, point) }
  stroke
}

expect stroke_through(100, [103]) == [100, 101, 102, 103]
expect stroke_through(100, [103, 101]) == [100, 101]
expect stroke_through(100, [77, 101, 78, 102]) == [100, 101, 102]
expect stroke_through(76, [77, 101, 124, 123, 99]) == ring_around(100, 1)

test "a stroke never has a gap, however the pointer jumps" (start: Spot, points: List<Spot>) {
  stroke = stroke_through(start, points)
  expect stroke[0] == start and stroke.last() == (points.last() else start)
  for i in 1..stroke.size { expect distance(stroke[i - 1], stroke[i]) == 1 }
}
