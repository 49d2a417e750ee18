// A name with its hash, which is worked out once for all the tables that the name is looked for in.
//
// Most names have at most 16 bytes. Two words cover those, so they're hashed and compared without a
// loop, whose end would be mispredicted.

// Three of the longest names fit in a block, so either half of a split block has room for one more.
pub const max_name_size = 255

pub type Name {
  pub readonly bytes: [u8],
  pub readonly hash: u64,
  // The first and the last eight bytes as little-endian numbers. A shorter name is all in both.
  first_word: u64,
  last_word: u64,
} where 1 <= bytes.size <= max_name_size
  // A name is hashed and compared alike, whatever path it was cut from.
  claim (@first_word, @last_word) == words_of(@bytes) and @hash == name_hash(@bytes)

spec fn words_of(bytes: [u8]) -> (u64, u64) {
  opaque
  if bytes.size >= 8 { return (bytes.load_le64(0), bytes.load_le64(bytes.size - 8)) }
  (bytes.load_le64_padded(), bytes.load_le64_padded())
}

pub spec fn name_hash(bytes: [u8]) -> u64 {
  opaque
  if bytes.size > max_name_size { return 0 }
  hash_with(words_of(bytes).0, words_of(bytes).1, bytes)
}

pub inline fn Name.new(bytes: [u8]) -> Name {
  require 1 <= bytes.size <= max_name_size
  claim result.bytes == bytes

  Name.within(bytes, 0, bytes.size)
}

// Makes a name from a part of a path, whose earlier bytes let it be loaded a word at a time.
pub inline fn Name.within(text: [u8], start: Size, end: Size) -> Name {
  require start < end <= text.size, end - start <= max_name_size
  claim result.bytes == text[start..end]

  bytes = text[start..end]
  (first_word, last_word) = if end >= 8 {
    words_before(text, end, bytes.size)
  } else {
    word = bytes.load_le64_padded()
    (word, word)
  }

  Name { bytes, hash: hash_with(first_word, last_word, bytes), first_word, last_word }
}

inline fn hash_with(first_word: u64, last_word: u64, bytes: [u8]) -> u64 {
  ends = mix(stir(first_word), last_word) +% u64(bytes.size)
  if bytes.size > 16 { mix_middle(ends, bytes) } else { ends }
}

// Whether a text of at least eight bytes ends with this name.
pub inline fn Name.ends(self, text: [u8]) -> Bool {
  require text.size >= max(8, @bytes.size)
  claim result == (text[text.size - @bytes.size..] == @bytes)

  proof words_tell_all(text[text.size - @bytes.size..], @bytes)
  (first_word, last_word) = words_before(text, text.size, @bytes.size)
  first_word == @first_word
    and last_word == @last_word
    and (@bytes.size <= 16 or text[text.size - @bytes.size..] == @bytes)
}

// Returns the first and last words of the `size` bytes before `end`.
inline fn words_before(text: [u8], end: Size, size: Size) -> (u64, u64) {
  require max(8, size) <= end <= text.size, size >= 1
  claim result == words_of(text[end - size..end])

  proof if size < 8 { shift_pads(text[end - 8..end], size) }
  span = max(size, 8)
  shift = 8 * (span - size)
  (text.load_le64(end - span) >> shift, text.load_le64(end - 8) >> shift)
}

fn mix_middle(ends: u64, bytes: [u8]) -> u64 {
  var hash = ends
  for at in 8..bytes.size - 8 by 8 { hash = mix(hash, bytes.load_le64(at)) }
  hash
}

// Adds a word to a hash. The two aren't multiplied together, or one could wipe out the other.
pub inline fn mix(hash: u64, word: u64) -> u64 { hash.rotate_left(23) ^ stir(word) }

// Spreads a word over all the bits. Evenly spaced words come out evenly spaced, and at some
// spacings close together, so a hash is stirred once more before it picks a bucket.
pub inline fn stir(word: u64) -> u64 {
  factor: u64 = 0x9e37_79b9_7f4a_7c15
  word.mul_high(factor) ^ (word *% factor)
}

// Returns the first eight bytes as a number. If two names' numbers differ, they're in the same
// order as the names.
pub inline fn sort_key(bytes: [u8]) -> u64 { bytes.load_le64_padded().swap_bytes() }

// No word, however it's chosen, makes a hash lose what came before it or what comes after.
pub proof fn mixing_loses_nothing(hash: u64, other_hash: u64, word: u64, other_word: u64) {
  claim if hash != other_hash { mix(hash, word) != mix(other_hash, word) }
  claim if mix(hash, word) != mix(hash, other_word) {
    mix(other_hash, word) != mix(other_hash, other_word)
  }
}

proof fn shift_pads(word: [u8], size: Size) {
  require word.size == 8, 1 <= size < 8
  claim word.load_le64(0) >> (8 * (8 - size)) == word[8 - size..].load_le64_padded() by {
    cases size
  }
}

// Two words cover a name of up to 16 bytes.
proof fn words_tell_all(first: [u8], second: [u8]) {
  require first.size == second.size
  claim if first.size <= 16 and words_of(first) == words_of(second) { first == second }
}
