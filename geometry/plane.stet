// Points and rectangles on a flat map. Coordinates are whole numbers, so nothing here rounds.

// This is about the most for which a squared distance or a cross product still fits in an Int.
pub const max_coordinate = 1_000_000_000

pub type Coordinate = Int where -max_coordinate <= it <= max_coordinate

// x grows to the east and y to the north, in the same unit.
pub data Point { x: Coordinate, y: Coordinate }

// Rounds to the nearest point. Returns none if a number is out of range, or is NaN.
pub fn Point.nearest(x: F64, y: F64) -> Point? {
  Point {
    x: try x.round().to_int(-max_coordinate, max_coordinate),
    y: try y.round().to_int(-max_coordinate, max_coordinate),
  }
}

// The square of the distance between two points, as claims speak of it.
pub spec fn squared_gap(a: Point, b: Point) -> Int {
  (a.x - b.x) * (a.x - b.x) + (a.y - b.y) * (a.y - b.y)
}

pub fn Point.squared_distance(self, other: Point) -> Int {
  claim result == squared_gap(self, other) and result >= 0

  east = other.x - @x
  north = other.y - @y
  east * east + north * north
}

// The point's place along a Hilbert curve. Sorting by it keeps nearby points together.
pub fn Point.curve_order(self) -> Int {
  var x = @x + max_coordinate, y = @y + max_coordinate, order = 0
  for level in reverse 0..31 {
    east = (x >> level) & 1
    north = (y >> level) & 1
    order = (order << 2) | ((3 * east) ^ north)
    if north == 0 {
      (x, y) = if east == 1 { (~y, ~x) } else { (y, x) }
    }
  }

  order
}

// A rectangle that includes its sides. It's empty if they're the wrong way round.
pub data Bounds { west: Coordinate, south: Coordinate, east: Coordinate, north: Coordinate }

pub const nowhere = Bounds {
  west: max_coordinate,
  south: max_coordinate,
  east: -max_coordinate,
  north: -max_coordinate,
}

pub fn Bounds.at(point: Point) -> Bounds {
  Bounds { west: point.x, south: point.y, east: point.x, north: point.y }
}

// The part of the map that's at most `reach` from `center` along each axis.
pub fn Bounds.around(center: Point, reach: Size) -> Bounds {
  Bounds {
    west: max(center.x - reach, -max_coordinate),
    south: max(center.y - reach, -max_coordinate),
    east: min(center.x + reach, max_coordinate),
    north: min(center.y + reach, max_coordinate),
  }
}

pub proof fn circle_is_in_square(center: Point, reach: Size, point: Point) {
  require squared_gap(center, point) <= reach * reach
  claim Bounds.around(center, reach).has(point)
}

pub fn Bounds.has(self, point: Point) -> Bool {
  @west <= point.x <= @east and @south <= point.y <= @north
}

pub fn Bounds.overlaps(self, other: Bounds) -> Bool {
  @west <= other.east and other.west <= @east and @south <= other.north and other.south <= @north
}

// The square of the distance to the rectangle's nearest point.
pub fn Bounds.squared_distance(self, center: Point) -> Int {
  claim every point: Point {
    if @has(point) { result <= squared_gap(point, center) }
  }

  nearest = Point { x: max(@west, min(center.x, @east)), y: max(@south, min(center.y, @north)) }
  nearest.squared_distance(center)
}

// The square of the distance to the rectangle's farthest corner.
pub fn Bounds.farthest_squared_distance(self, center: Point) -> Int {
  claim every point: Point {
    if @has(point) { squared_gap(point, center) <= result }
  }

  farthest = Point {
    x: if center.x - @west > @east - center.x { @west } else { @east },
    y: if center.y - @south > @north - center.y { @south } else { @north },
  }

  farthest.squared_distance(center)
}

// How many points the rectangle has.
pub spec fn Bounds.area(self) -> Int {
  claim 0 <= result <= (2 * max_coordinate + 1) * (2 * max_coordinate + 1)

  max(@east - @west + 1, 0) * max(@north - @south + 1, 0)
}

// Cuts the rectangle across its longer side. Returns none if it's empty, or is a single point.
pub fn Bounds.halves(self) -> (Bounds, Bounds)? {
  claim if result is some((first, second)) {
    every point: Point {
      Int(first.has(point)) + Int(second.has(point)) == Int(@has(point))
    }
  }

  claim if result is some((first, second)) {
    @encloses(first)
      and @encloses(second)
      and first.area() >= 1
      and second.area() >= 1
      and first.area() + second.area() == @area()
  }

  (across, up) = (@east - @west, @north - @south)
  if min(across, up) < 0 or max(across, up) == 0 { return none }
  if across >= up {
    x = @west + across / 2
    (Bounds { ..self, east: x }, Bounds { ..self, west: x + 1 })
  } else {
    y = @south + up / 2
    (Bounds { ..self, north: y }, Bounds { ..self, south: y + 1 })
  }
}

pub spec fn Bounds.encloses(self, other: Bounds) -> Bool {
  @west <= other.west and other.east <= @east and @south <= other.south and other.north <= @north
}

pub fn Bounds.union(self, other: Bounds) -> Bounds {
  Bounds {
    west: min(@west, other.west),
    south: min(@south, other.south),
    east: max(@east, other.east),
    north: max(@north, other.north),
  }
}

pub fn Bounds.intersection(self, other: Bounds) -> Bounds {
  Bounds {
    west: max(@west, other.west),
    south: max(@south, other.south),
    east: min(@east, other.east),
    north: min(@north, other.north),
  }
}

pub fn Bounds.middle(self) -> Point { Point { x: (@west + @east) / 2, y: (@south + @north) / 2 } }
