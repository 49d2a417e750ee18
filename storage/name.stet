// A name with its hash, which is worked out once for all the tables that the name is looked for in.

// Three of the longest names fit in a block, so either half of a split block has room for one more.
pub const max_name_size = 255

pub type Name {
  pub readonly bytes: [u8],
  pub readonly hash: u64,
  // The last eight bytes, or all of a shorter name, as a little-endian number.
  last_word: u64,
} where 1 <= bytes.size <= max_name_size

pub inline fn Name.new(bytes: [u8]) -> Name { Name.within(bytes, 0, bytes.size) }

// Makes a name from a part of a path, whose earlier bytes let it be loaded a word at a time.
pub inline fn Name.within(text: [u8], start: Size, end: Size) -> Name {
  require start < end <= text.size, end - start <= max_name_size

  bytes = text[start..end]
  last_word = if end >= 8 { word_before(text, end, bytes.size) } else { bytes.load_le64_padded() }
  var hash = u64(bytes.size)
  for at in 0..bytes.size - 8 by 8 { hash = mix(hash, bytes.load_le64(at)) }
  Name { bytes, hash: mix(hash, last_word), last_word }
}

// Whether a text of at least eight bytes ends with this name.
pub inline fn Name.ends(self, text: [u8]) -> Bool {
  require text.size >= max(8, @bytes.size)

  ending = text[text.size - @bytes.size..]
  for at in 0..@bytes.size - 8 by 8 {
    if ending.load_le64(at) != @bytes.load_le64(at) { return false }
  }

  word_before(text, text.size, @bytes.size) == @last_word
}

// Returns the `size` bytes before `end` as a number, or the last eight of them.
inline fn word_before(text: [u8], end: Size, size: Size) -> u64 {
  require 8 <= end <= text.size, size >= 1

  text.load_le64(end - 8) >> (64 - 8 * min(size, 8))
}

// Stirs two words into a hash, all of whose bits depend on both.
pub inline fn mix(first: u64, second: u64) -> u64 {
  (a, b) = (first ^ 0x9e37_79b9_7f4a_7c15, second ^ 0xd1b5_4a32_d192_ed03)
  a.mul_high(b) ^ (a *% b)
}

// Returns the first eight bytes as a number. If two names' numbers differ, they're in the same
// order as the names.
pub inline fn sort_key(bytes: [u8]) -> u64 { bytes.load_le64_padded().swap_bytes() }
