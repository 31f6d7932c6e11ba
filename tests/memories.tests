// Memories as earlier versions saved them. They all have the same key.

// From a release of "a" at (500, 500) and "b" at (503, 500), before memories had a checksum. Both
// positions are in the rings of both places.
pub const two_apart: [u8] = embed "two_apart.json"

// The same memory, in another order. Its checksum is from Python's hmac module.
pub const sealed: [u8] = embed "sealed.json"

// This was saved under a policy from 100 to 100.
pub const narrow: [u8] = embed "narrow.json"
