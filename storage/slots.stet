// Keeps track of which slots of a cache are in use, finds a slot by its key's hash, and chooses the
// slot to reuse. The cache keeps the keys and values itself.
//
// Slots with the same bucket form a chain, so nothing is evicted until every slot is in use. After
// that, a hand sweeps the slots and takes the first that hasn't been found since it last passed
// (the clock algorithm). Nothing here allocates after `new`.

import ./disk { Capacity }

// Marks the end of a chain.
const no_slot: u32 = 0xffff_ffff

const buckets_per_slot = 2

type Slot { hash: u64 = 0, next: u32 = no_slot, was_found: Bool = false }

pub type Slots { slots: List<Slot>, buckets: List<u32>, used: Size = 0, hand: Size = 0 }

pub fn Slots.new(capacity: Capacity) -> Slots {
  Slots {
    slots: List.filled(capacity, Slot {}),
    buckets: List.filled(capacity * buckets_per_slot + 1, no_slot),
  }
}

// Returns the slot with this hash for which `has_key` is true.
pub inline fn Slots.find(edit self, hash: u64, has_key: fn(u32) -> Bool) -> u32? {
  var at = @buckets[@bucket(hash)]
  for _ in 0..=@used {
    if at == no_slot { return none }
    edit slot = @slots[at]
    if slot.hash == hash and has_key(at) {
      slot.was_found = true
      return at
    }

    at = slot.next
  }

  panic("a chain of slots has a cycle")
}

// Returns a slot for a key that doesn't have one, which the caller then has to fill. Returns none
// if the capacity is 0.
pub fn Slots.assign(edit self, hash: u64) -> u32? {
  if @slots.is_empty() { return none }

  var at = u32(@used)
  if @used < @slots.size { @used += 1 } else { at = @evict() }

  bucket = @bucket(hash)
  @slots[at] = Slot { hash, next: @buckets[bucket] }
  @buckets[bucket] = at
  at
}

pub fn Slots.clear(edit self) {
  @buckets.fill(no_slot)
  @used = 0
  @hand = 0
}

// Stirs a word into a hash. Buckets go by the high bits, which depend on all of the input.
pub fn mix(hash: u64, word: u64) -> u64 { (hash.rotate_left(29) ^ word) *% 0x9e37_79b9_7f4a_7c15 }

fn Slots.bucket(self, hash: u64) -> Int { Int(hash.mul_high(u64(@buckets.size))) }

fn Slots.evict(edit self) -> u32 {
  for _ in 0..=@slots.size {
    at = u32(@hand)
    @hand = if @hand + 1 < @slots.size { @hand + 1 } else { 0 }
    if not replace(edit @slots[at].was_found, false) {
      @unlink(at)
      return at
    }
  }

  panic("a whole sweep left a slot marked")
}

fn Slots.unlink(edit self, target: u32) {
  bucket = @bucket(@slots[target].hash)
  after = @slots[target].next
  var at = @buckets[bucket]
  if at == target {
    @buckets[bucket] = after
    return
  }

  for _ in 0..@used {
    edit slot = @slots[at]
    if slot.next == target {
      slot.next = after
      return
    }

    at = slot.next
  }

  panic("a slot isn't in its bucket's chain")
}
