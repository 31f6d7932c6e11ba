// The random numbers for one site. They come from HMAC-SHA-256, since with an ordinary generator a
// few known sites would give away how all the others had moved.

import sha256
import ../geometry/grid { Grid }
import ../geometry/plane { Point }
import ./ring { Ring }

pub type Key = [u8; 32]

pub type Dice { seed: [u8; 32], rolls: u64 }

// The same key, site, ring and grid roll the same numbers. The ring and the grid are part of the
// seed so that a site isn't moved in one direction by two distances, which would point straight
// back at it.
pub fn Dice.new(key: Key, site: Point, ring: Ring, grid: Grid = 1) -> Dice {
  var message = List<u8>()
  for number in [site.x, site.y, ring.inner, ring.outer] { message.put_be64(u64.wrap(number)) }

  // Without a grid, a memory rolls what it did before there were any.
  if grid > 1 { message.put_be64(u64(grid)) }
  Dice { seed: sha256.hmac_bytes(key, message), rolls: 0 }
}

// Returns a number from 0 to count - 1, each equally likely.
pub fn Dice.below(edit self, count: Int) -> Int {
  require count >= 1
  claim 0 <= result < count

  // A roll past the last whole multiple of count would favor the small numbers.
  limit = Int.max_value() - Int.max_value() % count
  loop {
    digest = sha256.hmac_bytes(@seed, @rolls.be_bytes())
    @rolls += 1
    roll = Int((digest.be64(0) else panic("a digest has 32 bytes")) >> 1)
    if roll < limit { return roll % count }
  }
}
