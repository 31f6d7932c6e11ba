fn Lines.list(self) -> List<Int> { List.filled_by(@count, rank => @at(rank)) }

test "a stretch has just the multiples that are in it, on either side of 0" {
  (grid, low, high) = (each(1..5), each(-6..7), each(-6..7))
  expect Lines(grid, low, high).list()
    == List.filled_by(13, i => i - 6).filter(n => low <= n <= high and n.abs() % grid == 0)
}

test "the coarsest grid has the map's middle and its sides" {
  far = max_coordinate
  expect Lines(far, -far, far).list() == [-far, 0, far]
  expect Lines(far, 1 - far, far - 1).list() == [0]
  expect Lines(far - 1, far, far).list() == []
}
