// Outlines as they look from one point, which is all that it takes to tell a seam from a border.

import ./seam { Heading, crosses_the_same, due_east, spoke_before }

pub type Winding = Int where -(1 << 56) <= it <= 1 << 56

// An outline's winding beside due east, and the directions in which its edges leave the point and
// arrive from.
pub data Fan { winding: Winding, leaving: List<Heading>, arriving: List<Heading> }

// Whether the outline winds around the land beside this heading.
pub fn Fan.has(self, heading: Heading) -> Bool {
  @winding + @leaving.count(spoke => spoke.is_crossed_by(heading))
    != @arriving.count(spoke => spoke.is_crossed_by(heading))
}

// The land that a polygon has right around the point.
pub data Wedge { outline: Fan, holes: List<Fan> = [] }

pub fn Wedge.has(self, heading: Heading) -> Bool {
  @outline.has(heading) and not @holes.any(hole => hole.has(heading))
}

// Whether the wedges leave no gap. One could only begin at an edge, so that's where this looks.
pub fn go_all_round(wedges: [Wedge]) -> Bool {
  claim result == every heading: Heading {
    any wedge in wedges { wedge.has(heading) }
  }

  var spokes: List<Heading> = [due_east]
  for done, wedge in wedges {
    invariant spokes.has(due_east) and every seen in wedges[..done] { seen.turns_only_at(spokes) }

    spokes.append(wedge.spokes())
  }

  prove every heading: Heading {
    spokes.has(spoke_before(spokes, heading)) and every wedge in wedges {
      wedge.has(heading) == wedge.has(spoke_before(spokes, heading))
    }
  } by {
    crosses_the_same(spokes, heading)
    prove every wedge in wedges {
      wedge.has(heading) == wedge.has(spoke_before(spokes, heading))
    } by {
      wedge_has_both(wedge, spokes, heading, spoke_before(spokes, heading))
    }
  }

  spokes.all(spoke => wedges.any(wedge => wedge.has(spoke)))
}

fn Wedge.spokes(self) -> List<Heading> {
  claim @turns_only_at(result)

  var spokes = @outline.leaving + @outline.arriving
  for hole in @holes { spokes.append(hole.leaving + hole.arriving) }
  spokes
}

spec fn Fan.turns_only_at(self, spokes: [Heading]) -> Bool {
  (every spoke in @leaving { spokes.has(spoke) }) and every spoke in @arriving { spokes.has(spoke) }
}

spec fn Wedge.turns_only_at(self, spokes: [Heading]) -> Bool {
  @outline.turns_only_at(spokes) and every hole in @holes { hole.turns_only_at(spokes) }
}

proof fn wedge_has_both(wedge: Wedge, spokes: [Heading], a: Heading, b: Heading) {
  require wedge.turns_only_at(spokes)
  require every spoke in spokes { spoke.is_no_later(a) == spoke.is_no_later(b) }
  claim wedge.has(a) == wedge.has(b)

  // The outline and each hole look the same both ways.
  fan_has_both(wedge.outline, spokes, a, b)
  prove every hole in wedge.holes { hole.has(a) == hole.has(b) } by {
    fan_has_both(hole, spokes, a, b)
  }
}

proof fn fan_has_both(fan: Fan, spokes: [Heading], a: Heading, b: Heading) {
  require fan.turns_only_at(spokes)
  require every spoke in spokes { spoke.is_no_later(a) == spoke.is_no_later(b) }
  claim fan.has(a) == fan.has(b)

  // Both ways round cross the same edges.
  count_same(fan.leaving, spoke => spoke.is_crossed_by(a), spoke => spoke.is_crossed_by(b))
  count_same(fan.arriving, spoke => spoke.is_crossed_by(a), spoke => spoke.is_crossed_by(b))
}
