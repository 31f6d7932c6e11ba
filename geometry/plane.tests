test Point.nearest {
  1.4, -2.6            => Point { x: 1, y: -3 }
  1_000_000_000.4, 0.0 => Point { x: 1_000_000_000, y: 0 }
  1_000_000_000.6, 0.0 => none
  0.0, F64.nan()       => none
  -F64.infinity(), 0.0 => none
}

test "the distance between opposite corners of the map doesn't overflow" {
  corner = Point { x: -max_coordinate, y: -max_coordinate }
  opposite = Point { x: max_coordinate, y: max_coordinate }
  expect corner.squared_distance(opposite) == 8_000_000_000_000_000_000
}

test "the curve goes through a block one step at a time" {
  var block = List<Point>()
  for x in 0..16 {
    for y in 0..16 { block.push(Point { x, y }) }
  }

  block.sort_by_int(point => point.curve_order())
  for i in 1..block.size { expect block[i].squared_distance(block[i - 1]) == 1 }
}
