// Finds the items that are near a place, without looking at all of them.

import ./plane { Bounds, Point, nowhere, squared_gap }

const leaf_size = 8

pub trait Bounded: Plain { bounds(self) -> Bounds uses nothing }

pub Point is Bounded {
  fn bounds(self) -> Bounds { Bounds.at(self) }
}

// A tree of rectangles over a list. It keeps the list's order, and is quick if items that are close
// in the list are close on the map.
pub type Index<T: Bounded> { pub readonly items: List<T>, root: Node }
  claim @root.start == 0 and @root.end == @items.size and is_sound(@root, @items)

// A node stands for items[start..end].
type Node { start: Size, end: Size, bounds: Bounds, below: Below }
type Below = leaf | halves(Node, Node)

spec fn is_sound<T: Bounded>(node: Node, items: [T]) -> Bool {
  node.start <= node.end <= items.size
    and (every i in node.start..node.end { node.bounds.encloses(items[i].bounds()) })
    and match node.below {
      :leaf => true
      :halves(first, second) => first.start == node.start
        and first.end == second.start
        and second.end == node.end
        and is_sound(first, items)
        and is_sound(second, items)
    }
}

pub fn Index.new(take items: List<T>) -> Index<T> {
  claim identical(result.items, old items)

  root = build(items, 0, items.size)
  Index { items, root }
}

// Like `new`, but puts the items in an order that suits it.
fn index_any_order<T: Bounded>(take items: List<T>) -> Index<T> {
  claim is_permutation(result.items, old items)

  items.sort_by_int(item => item.bounds().middle().curve_order())
  Index(items)
}

fn build<T: Bounded>(items: [T], start: Size, end: Size) -> Node {
  proved require start <= end <= items.size
  claim result.start == start and result.end == end and is_sound(result, items)
  decreases end - start

  if end - start <= leaf_size {
    var bounds = nowhere
    for at in start..end { bounds = bounds.union(items[at].bounds()) }

    return Node { start, end, bounds, below: :leaf }
  }

  middle = (start + end) / 2
  first = build(items, start, middle)
  second = build(items, middle, end)
  Node { start, end, bounds: first.bounds.union(second.bounds), below: :halves(first, second) }
}

// A rectangle around all of the items.
pub fn Index.extent(self) -> Bounds {
  claim every item in @items { result.encloses(item.bounds()) }

  @root.bounds
}

// The items whose bounds overlap `window`, in their order.
pub fn Index.near(self, window: Bounds) -> List<T> {
  claim identical(result, @items.filter(item => item.bounds().overlaps(window)))

  var found = List<T>()
  collect(@root, @items, window, edit found)
  found
}

fn collect<T: Bounded>(node: Node, items: [T], window: Bounds, edit found: List<T>) {
  proved require is_sound(node, items)
  claim identical(
    found,
    old found + items[node.start..node.end].filter(item => item.bounds().overlaps(window)),
  )

  if not node.bounds.overlaps(window) { return }
  match node.below {
    :leaf => for item in items[node.start..node.end] {
      if item.bounds().overlaps(window) { found.push(item) }
    }
    :halves(first, second) => {
      collect(first, items, window, edit found)
      collect(second, items, window, edit found)
    }
  }
}

// The points at most a distance from `center`, but for one that's left out.
pub data Disk { center: Point, squared_radius: Int, except: Point }

pub spec fn count_in(points: [Point], disk: Disk) -> Int {
  points.count(
    point => point != disk.except and squared_gap(point, disk.center) <= disk.squared_radius
  )
}

// How many of the points are in the disk. It stops looking once it has found `limit` of them.
pub fn count_up_to(index: Index<Point>, disk: Disk, limit: Int) -> Size {
  require limit >= 0
  claim result == min(count_in(index.items, disk), limit)

  count_below(index.root, index.items, disk, limit)
}

fn count_below(node: Node, points: [Point], disk: Disk, limit: Int) -> Size {
  proved require is_sound(node, points) and limit >= 0
  claim result == min(count_in(points[node.start..node.end], disk), limit)

  if limit == 0 or node.bounds.squared_distance(disk.center) > disk.squared_radius { return 0 }
  match node.below {
    :leaf => min(
      limit,
      points[node.start..node.end].count(
        point => point != disk.except and point.squared_distance(disk.center) <= disk.squared_radius
      ),
    )
    :halves(first, second) => {
      found = count_below(first, points, disk, limit)
      found + count_below(second, points, disk, limit - found)
    }
  }
}

// A finder's index holds one of these in place of something large, such as a polygon. `at` is that
// thing's position in a list of the caller's.
data Slot { box: Bounds, at: Size }

Slot is Bounded {
  fn bounds(self) -> Bounds { @box }
}

// Finds which of a list's rectangles are near a place, whatever order they're in.
pub type Finder { pub readonly boxes: List<Bounds>, slots: Index<Slot> }
  claim every slot in @slots.items { slot.at < @boxes.size and slot.box == @boxes[slot.at] }
  claim every at, box in @boxes { @slots.items.has(Slot { box, at }) }

pub fn Finder.new(boxes: [Bounds]) -> Finder {
  claim result.boxes == boxes

  slots = List.filled_by(boxes.size, at => Slot { box: boxes[at], at })
  Finder { boxes, slots: index_any_order(slots) }
}

// A rectangle around all of the rectangles.
pub fn Finder.extent(self) -> Bounds {
  claim every box in @boxes { result.encloses(box) }

  @slots.extent()
}

// The positions of the rectangles that overlap `window`, in no particular order.
pub fn Finder.near(self, window: Bounds) -> List<Size> {
  claim every at in result { at < @boxes.size }
  claim every at, box in @boxes { result.has(at) == box.overlaps(window) }

  @slots.near(window).map(slot => slot.at)
}
