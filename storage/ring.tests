// A key's record is that byte, repeated. Its size depends on the key, and hashes collide often.
fn size_of(key: u8) -> Size { 1 + Int(key) % 7 * 3 }

fn hash_of(key: u8) -> u64 { u64(key % 3) << 62 }

fn ring_of(capacity: Size) -> Ring { Ring(capacity, 19, min_size: 1, buckets: 2) }

// Returns whether the key was there, and adds it if it wasn't.
fn Ring.touch(edit self, key: u8) -> Bool {
  size = size_of(key)
  if @find(hash_of(key), size, record => record[0] == key) is some(at) {
    expect @record(at, size).all(byte => byte == key)
    return true
  }

  @add(hash_of(key), [key], List.filled(size - 1, key))
  false
}

type Key = u8 where 1 <= it <= 12
type Few = Int where 0 <= it <= 12

test "nothing is evicted while there's room" (keys: List<Key>, capacity: Few) {
  var ring = ring_of(capacity), seen = Set<u8>()
  for key in keys {
    was_there = ring.touch(key)
    expect if seen.size <= capacity {
      was_there == seen.has(key)
    } else {
      seen.has(key) or not was_there
    }

    seen.add(key)
  }
}

test "a record that's found is whole, even as positions run out" (
  keys: List<Key>,
  capacity: Few,
  left: u8,
) {
  var ring = ring_of(capacity)
  ring.start_at(max_position - left)
  for _ in 0..4 {
    for key in keys {
      _ = ring.touch(key)
      expect ring.touch(key) == (size_of(key) < ring.units * unit) or not ring.has_positions_for(19)
    }
  }
}

test "a key that's in use outlasts keys that are seen once" {
  var ring = ring_of(12)
  expect not ring.touch(2)
  for key in 3..200 by 3 { expect ring.touch(2) and not ring.touch(u8(key)) }
  expect not ring.has_room()
}

test "a hash is a repeat until as many others have come to its bucket as that has slots" {
  var ring = ring_of(0)
  others = each(0..=slots_per_bucket)
  expect not ring.is_repeat(0x100)
  for n in 0..others {
    hash = u64(n + 2) << 8
    expect not ring.is_repeat(hash) and ring.is_repeat(hash)
  }

  expect ring.is_repeat(0x100) == (others < slots_per_bucket)
}

test "nothing is found after a clear" {
  var ring = ring_of(2)
  ring.start_at(each(ring.units + 1, max_position - 25))
  for _ in 0..4 {
    expect not ring.touch(7) and ring.touch(7)
    ring.clear()
  }
}
