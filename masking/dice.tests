import ../tests/maps { at }

const usual = Ring { inner: 5, outer: 10 }

fn first_rolls(key: Key, site: Point, around: Ring, grid: Grid = 1) -> List<Int> {
  var dice = Dice(key, site, around, grid)
  List.filled_by(3, _ => dice.below(1_000_000))
}

// The numbers are from Python's hmac module.
expect first_rolls([7; 32], at(-3, 4), usual) == [608966, 959958, 874462]

test "another key, site, ring or grid rolls other numbers" {
  rolls = first_rolls([7; 32], at(3, 4), usual)
  expect rolls != first_rolls([8; 32], at(3, 4), usual)
  expect rolls != first_rolls([7; 32], each(at(4, 3), at(-3, 4), at(3, 5)), usual)
  expect rolls
    != first_rolls([7; 32], at(3, 4), each(Ring { ..usual, inner: 6 }, Ring { ..usual, outer: 11 }))
  expect first_rolls([7; 32], at(3, 4), usual, 2)
    != first_rolls([7; 32], at(3, 4), usual, each(1, 3))
}

test "a huge count doesn't favor its lower half" {
  // With a plain remainder, two thirds of the rolls would be in it.
  count = Int.max_value() / 3 * 2
  var dice = Dice([1; 32], at(0, 0), usual)
  expect 900 < List.filled_by(2000, _ => dice.below(count)).count(roll => roll < count / 2) < 1100
}
