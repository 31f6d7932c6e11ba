// Where each site was released before. If a site were drawn afresh for each release, the average of
// its positions would close in on it.

import clock
import json { Json }
import sha256
import ../geometry/grid { Grid }
import ../geometry/plane { Point }
import ./dice { Dice, Key }
import ./ring { Distance, Ring }

// A position that was released, and the outer radius of the ring that it was in.
pub data Placement { position: Point, reach: Distance }

// It holds true places, and the key that the draws come from, so it's as secret as the sites are.
pub type Memory { key: Key, by_id: Map<Text, Placement>, by_place: Map<Point, Placement> }

// No field has a default, so that a damaged file isn't taken for an empty memory.
Memory is Json { is_saved = true }

// A memory as it's saved. Earlier versions saved it bare. It's nested here so that losing the
// checksum can't make this look like one of those.
data Sealed { memory: Memory, checksum: [u8; 32] }

Sealed is Json { is_saved = true }

pub fn fresh() -> Memory {
  claim every id: Text { result.of_id(id) is none }
  claim every place: Point { result.of_place(place) is none }

  Memory { key: reveal clock.random_key(), by_id: Map(), by_place: Map() }
}

// The memory as JSON, for `Memory.decode`.
pub fn Memory.encode(self) -> Text { json.encode(Sealed { memory: self, checksum: @checksum() }) }

// It refuses a memory that has changed since it was saved, and a field that it doesn't know, which
// a later version may have saved. One that was saved without a checksum is read unchecked.
pub fn Memory.decode(saved: [u8]) -> Memory fails json.Error {
  Sealed { memory, checksum } = json.decode_saved<Sealed>(saved) catch error {
    is_bare = json.parse(saved).root().get("key") is not none
    if is_bare { return json.decode_saved<Memory>(saved) }
    fail error
  }

  if not sha256.constant_time_eq(checksum, memory.checksum()) {
    fail json.Error { path: "checksum", reason: "doesn't match, so the memory is damaged" }
  }

  memory
}

// Saved memories depend on exactly these lines. They're sorted, since a tool that indents JSON may
// reorder the entries. An id comes with its size, so that it can't pass for several lines.
fn Memory.checksum(self) -> [u8; 32] {
  ids = @by_id.map((id, placement) => "id {id.size} {id} {placement.numbers()}\n")
  places = @by_place.map((place, placement) => "place {place.x} {place.y} {placement.numbers()}\n")
  sha256.hmac_bytes(@key, (ids + places).sorted().join(""))
}

fn Placement.numbers(self) -> Text { "{@position.x} {@position.y} {@reach}" }

pub proof fn reads_back(memory: Memory) {
  claim Memory.decode(memory.encode()) returns loaded and loaded == memory
}

internal spec fn Memory.of_id(self, id: Str) -> Placement? { @by_id.get(id) }

internal spec fn Memory.of_place(self, place: Point) -> Placement? { @by_place.get(place) }

pub spec fn Memory.position_of(self, id: Str) -> Point? { @of_id(id)?.position }

pub spec fn position_at(memory: Memory, place: Point) -> Point? { memory.of_place(place)?.position }

// Some id or place is remembered with this position.
pub spec fn has_position(memory: Memory, position: Point) -> Bool {
  (any id: Text { memory.position_of(id) == position })
    or any place: Point { position_at(memory, place) == position }
}

// A site is known by its id, which outlasts a new survey of its place, or else by its place, which
// outlasts a change of ids.
pub spec fn placement_for(memory: Memory, id: Str, place: Point) -> Placement? {
  memory.of_id(id) else memory.of_place(place)
}

// Nothing has been forgotten or changed since `earlier`.
pub spec fn Memory.keeps_all_of(self, earlier: Memory) -> Bool {
  @key == earlier.key
    and (every id: Text { earlier.of_id(id) is none or @of_id(id) == earlier.of_id(id) })
    and every place: Point {
      earlier.of_place(place) is none or @of_place(place) == earlier.of_place(place)
    }
}

// Since `earlier`, the id and the place have each gained the placement, unless they had one.
// Nothing else has changed.
internal spec fn Memory.has_only_added(
  self,
  earlier: Memory,
  id: Str,
  place: Point,
  placement: Placement,
) -> Bool {
  @keeps_all_of(earlier)
    and @of_id(id) == (earlier.of_id(id) else placement)
    and @of_place(place) == (earlier.of_place(place) else placement)
    and (every other: Text { other == id or @of_id(other) == earlier.of_id(other) })
    and every other: Point {
      other == place or @of_place(other) == earlier.of_place(other)
    }
}

internal fn Memory.recall(self, id: Str, place: Point) -> Placement? {
  claim result == placement_for(self, id, place)

  @by_id.get(id) else @by_place.get(place)
}

// Whether this is a remembered site at a place that isn't, as when a new survey has corrected it.
internal fn Memory.is_relocated(self, id: Str, place: Point) -> Bool {
  claim result == (@of_id(id) is not none and @of_place(place) is none)

  @by_id.has(id) and not @by_place.has(place)
}

// Whether the first position that was released for this place is a different one.
internal fn Memory.has_other_position(self, place: Point, position: Point) -> Bool {
  claim result == (position_at(self, place) is some(first) and first != position)

  @by_place.get(place) is some(placement) and placement.position != position
}

internal fn Memory.remember(edit self, id: Str, place: Point, placement: Placement) {
  claim @has_only_added(old self, id, place, placement)

  if not @by_id.has(id) { @by_id[id] = placement }
  if not @by_place.has(place) { @by_place[place] = placement }
}

// Gives a new id what its place is remembered with, if anything.
internal fn Memory.recognize(edit self, id: Str, place: Point) {
  claim @keeps_all_of(old self)
  claim @of_id(id) == placement_for(old self, id, place)
  claim every other: Text { other == id or @of_id(other) == (old self).of_id(other) }
  claim every other: Point { @of_place(other) == (old self).of_place(other) }

  if @recall(id, place) is some(placement) { @by_id[id] = placement }
}

internal fn Memory.dice(self, place: Point, ring: Ring, grid: Grid) -> Dice {
  Dice(@key, place, ring, grid)
}
