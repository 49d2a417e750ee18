// A cache of small numbers, whose hashes collide often.
type Numbers { slots: Slots, keys: List<u8> }

fn Numbers.new(capacity: Capacity) -> Numbers {
  Numbers { slots: Slots(capacity), keys: List.filled(capacity, u8(0)) }
}

// Returns whether the key was there, and adds it if it wasn't.
fn Numbers.touch(edit self, key: u8) -> Bool {
  hash = mix(0, key % 3)
  if @slots.find(hash, slot => @keys[slot] == key) is not none { return true }
  if @slots.assign(hash) is some(slot) { @keys[slot] = key }
  false
}

type Key = u8 where it < 10

test "a key is found exactly when a slot holds it" (keys: List<Key>, capacity: Key) {
  var numbers = Numbers(capacity), seen = Set<u8>()
  for key in keys {
    is_held = numbers.keys[..numbers.slots.used].has(key)
    expect numbers.touch(key) == is_held
    seen.add(key)
    expect numbers.slots.used == min(seen.size, Int(capacity))
  }
}

test "a key that's in use outlasts keys that are seen once" {
  var numbers = Numbers(4)
  expect not numbers.touch(0)
  for key in 1..100 { expect numbers.touch(0) and not numbers.touch(u8(key)) }
}

test "a slot is freed even if all were just found" {
  var numbers = Numbers(2)
  for key in [u8(1), 2, 1, 2, 3] { _ = numbers.touch(key) }
  expect numbers.keys == [3, 2]
}

test "nothing is found after a clear" {
  var numbers = Numbers(4)
  _ = numbers.touch(1)
  numbers.slots.clear()
  expect not numbers.touch(1) and numbers.touch(1)
}
