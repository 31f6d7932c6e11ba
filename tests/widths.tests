// A narrow ring tells how far a site moved, which leaves few places that it could have come from.

import geomask { Distance, Memory, Policy, Ring, Site, release }
import json
import sim
import tasks
import ./checks { read_with }
import ./maps { at, forest_atlas }
import ./memories { narrow }

const usual = Policy { neighbors: 8, min_distance: 5, max_distance: 400 }

fn is_made(min_distance: Distance, max_distance: Distance) -> Bool {
  _ = tasks.isolated(() => Policy { ..usual, min_distance, max_distance }) catch _ { return false }

  true
}

test "a policy whose greatest distance is under twice its least is refused" {
  (least, most) = each((100, 100), (100, 101), (100, 199), (1, 1), (500_000_001, 1_000_000_000))
  expect read_with(usual, [("min_distance", "{least}"), ("max_distance", "{most}")]) is none
  sim.allow_panics(1)
  expect not is_made(least, most)
}

test "a policy whose greatest distance is exactly twice its least is accepted" {
  (least, most) = each((100, 200), (1, 2), (500_000_000, 1_000_000_000))
  expect read_with(usual, [("min_distance", "{least}"), ("max_distance", "{most}")]) is not none
  expect is_made(least, most)
}

test "a site that was drawn in a narrow ring keeps its position, in today's ring" {
  var memory = Memory.decode(narrow)
  (inner, outer) = each((100, 200), (50, 100))
  policy = Policy { neighbors: 4, min_distance: inner, max_distance: outer }
  result = release(forest_atlas(), [Site { id: "a", place: at(500, 500) }], policy, edit memory)
  expect result.report[0].outcome is :released(hiding)
    and hiding.position == at(500, 600)
    and hiding.ring == Ring { inner, outer }
}
