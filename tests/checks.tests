// Checks that several tests make.

import json
import ../geometry/plane { Point }
import ../masking/ring { Policy }

// Expects that just these points were drawn, each about equally often, in 100 draws for each point.
// A fair count's standard deviation is under 10, so the usual margin is over four of them.
pub fn expect_even(draws: [Point], points: [Point], margin: Int = 40) {
  expect draws.size == 100 * points.size and Set.of(draws) == Set.of(points)
  for point in points {
    expect 100 - margin < draws.count(drawn => drawn == point) < 100 + margin
  }
}

// Reads a policy from JSON that has the three required fields of `base`, after these fields have
// been set to these values.
pub fn read_with(base: Policy, changes: [(Str, Str)]) -> Policy? {
  var fields = Map<Text, Text>()
  fields["neighbors"] = "{base.neighbors}"
  fields["min_distance"] = "{base.min_distance}"
  fields["max_distance"] = "{base.max_distance}"
  for (name, value) in changes { fields[name] = value }

  members = fields.map((name, value) => "\"{name}\":{value}").join(",")
  json.try_decode<Policy>("\{{members}}")
}
