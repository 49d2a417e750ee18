// A name with its hash, which is worked out once for all the tables that the name is looked for in.

// Three of the longest names fit in a block, so either half of a split block has room for one more.
pub const max_name_size = 255

pub type Name { pub readonly bytes: [u8], pub readonly hash: u64 } where bytes.size <= max_name_size

pub inline fn Name.new(bytes: [u8]) -> Name {
  require bytes.size <= max_name_size

  size = bytes.size
  if size <= 8 {
    return Name { bytes, hash: mix(bytes.load_le64_padded(), u64(size)) }
  }

  var hash = bytes.load_le64(0) +% u64(size)
  for at in 8..size - 8 by 8 { hash = mix(hash, bytes.load_le64(at)) }
  Name { bytes, hash: mix(hash, bytes.load_le64(size - 8)) }
}

// Stirs two words into a hash, all of whose bits depend on both.
pub inline fn mix(first: u64, second: u64) -> u64 {
  (a, b) = (first ^ 0x9e37_79b9_7f4a_7c15, second ^ 0xd1b5_4a32_d192_ed03)
  a.mul_high(b) ^ (a *% b)
}

// Returns the first eight bytes as a number. If two names' numbers differ, they're in the same
// order as the names.
pub inline fn sort_key(bytes: [u8]) -> u64 { bytes.load_le64_padded().swap_bytes() }
