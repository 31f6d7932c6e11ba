// Outlines as they look from one point, which is all that it takes to tell a seam from a border.

import ./seam { Heading, due_east }

pub type Winding = Int where -(1 << 56) <= it <= 1 << 56

// An outline's winding beside due east, and the directions in which its edges leave the point and
// arrive from.
pub data Fan { winding: Winding, leaving: List<Heading>, arriving: List<Heading> }

// Whether the outline winds around the land beside this heading.
pub fn Fan.has(self, heading: Heading) -> Bool {
  @winding + @leaving.count(spoke => spoke.is_crossed_by(heading))
    != @arriving.count(spoke => spoke.is_crossed_by(heading))
}

// The land that a polygon has right around the point.
pub data Wedge { outline: Fan, holes: List<Fan> = [] }

pub fn Wedge.has(self, heading: Heading) -> Bool {
  @outline.has(heading) and not @holes.any(hole => hole.has(heading))
}

// Whether the wedges leave no gap. One could only begin at an edge, so that's where this looks.
pub fn go_all_round(wedges: [Wedge]) -> Bool {
  claim result == every heading: Heading {
    any wedge in wedges { wedge.has(heading) }
  }

  var spokes: List<Heading> = [due_east]
  for wedge in wedges {
    for fan in [wedge.outline] + wedge.holes { spokes.append(fan.leaving + fan.arriving) }
  }

  spokes.all(spoke => wedges.any(wedge => wedge.has(spoke)))
}
