import random
import ../tests/maps { at }
import ../tests/random_maps { random_point }

const first = Placement { position: at(5, 6), reach: 10 }
const second = Placement { position: at(70, 80), reach: 20 }

test "a site is recalled by its id, or else by its place" {
  var memory = fresh()
  memory.remember("a", at(1, 2), first)
  memory.remember("b", at(60, 70), second)
  expect memory.recall("a", each(at(1, 2), at(1, 3), at(60, 70))) == first
  expect memory.recall("c", at(60, 70)) == second
  expect memory.recall("c", at(1, 3)) is none
}

test "what's remembered is never overwritten" {
  var memory = fresh()
  memory.remember("a", at(1, 2), first)
  memory.remember("a", at(1, 2), second)
  expect memory.recall("a", at(0, 0)) == first and memory.recall("b", at(1, 2)) == first
}

test "each new memory has its own key" { expect fresh().key != fresh().key }

test "a saved memory is read back, and one that's cut short is refused" {
  var memory = fresh()
  memory.remember("nest \"7\"", at(1, -2), first)
  saved = memory.encode()
  expect Memory.decode(saved) == memory
  for size in 0..saved.size { expect Memory.decode(saved[..size]) fails json.Error { .. } }
  expect Memory.decode(`{}`) fails json.Error { .. }
}

test "a memory with a field that this version doesn't know is refused, and not saved without it" {
  var memory = fresh()
  memory.remember("a", at(1, 2), first)
  field = each(`"key"`, `"reach"`)
  saved = each(memory.encode(), json.encode(memory))  // With a checksum, and from before those.
  newer = saved.replace(field, `"aliases":["b"],` + field)
  expect Memory.decode(newer) fails json.Error { .. }
}

fn random_memory(edit rng: random.Rng) -> Memory {
  var memory = fresh()
  for _ in 0..rng.below(4) {
    placement = Placement { position: random_point(edit rng), reach: rng.between(1, 200) }
    memory.remember("{rng.below(200)}", random_point(edit rng), placement)
  }

  memory
}

// Damage that leaves all that the memory holds as it was, such as a space, does no harm.
fn is_refused_or_same(damaged: [u8], memory: Memory) -> Bool {
  loaded = Memory.decode(damaged) catch _ { return true }
  loaded == memory
}

test "no flipped bit makes a saved memory read as another" (seed: Int) {
  var rng = random.new(seed)
  memory = random_memory(edit rng)
  saved = memory.encode()
  for offset in 0..saved.size {
    var damaged = copy saved.bytes
    damaged[offset] ^= u8(1) << rng.below(8)
    expect is_refused_or_same(damaged, memory)
  }
}

test "no stretch that's lost or repeated makes a saved memory read as another" {
  var memory = fresh()
  memory.remember("a", at(1, 2), first)
  memory.remember("b", at(60, 70), second)
  saved = memory.encode()
  for end in 0..=saved.size {
    for start in 0..end {
      expect is_refused_or_same(concat([saved[..start], saved[end..]]), memory)
      expect is_refused_or_same(concat([saved[..end], saved[start..]]), memory)
    }
  }
}
