import ../tests/maps { at, rectangle }

test "a background site counts in its own district alone, even if it's in an excluded area" {
  atlas = Atlas(
    [
      District { name: "west", parts: [rectangle(0, 0, 10, 10)] },
      District { name: "east", parts: [rectangle(10, 0, 20, 10)] },
    ],
    [rectangle(2, 2, 4, 4)],
    [at(3, 3), at(10, 5), at(11, 5), at(9, 11)],
  )

  expect atlas.crowds.map(crowd => crowd.count_within(at(9, 5), 100)) == [2, 1]
}
