// The storage of a cache whose records differ in size. Its user gives them their meaning.
//
// Records are written one after another around a ring of bytes, so a short one takes little room,
// and the oldest are evicted just by being overwritten. One that's found near the end of its life
// is written again. A table of buckets finds a record by its hash. Nothing allocates after `new`.
//
// Each record comes after one byte of its size. That's enough, since sizes differ by at most 255.

part ring_proofs

import masks

// A position counts all the units that have been written, so it also tells a record's age.
const unit = 4

// When positions would pass this, the ring is emptied and they start again.
const max_position = 0xffff_ffff

const max_units = 1 << 31

type Position = Int where 0 <= it <= max_position

// A bucket is one line of the processor's cache.
//
//   | tags (1 byte each) | 4 unused bytes | positions (4 bytes each) |
//
// A slot's tag is a byte of its record's hash. Buckets are plain bytes, since a list of zero bytes
// takes no time to make and no memory until it's used.
const bucket_size = 64
const slots_per_bucket = 12
const positions_at = 16

// Each bucket has a mark of two bytes for each of its latest misses. There are as many as it has
// slots, or keys that fit in it and take turns would keep pushing out each other's marks.
const marks_size = 2 * slots_per_bucket

pub type Ring {
  // A record isn't split at the end of the ring, so there's room for the largest one after that.
  bytes: List<u8>,
  buckets: List<u8>,
  marks: List<u8>,
  units: Position,
  // The positions of the first record, of the ring's first byte and of the next record. They start
  // at one lap and one unit, so that an unused slot's position of 0 is already too old.
  start: Position,
  lap_start: Position,
  end: Position,
  pub readonly min_size: Size,
  // What each slot was last given, by the offset of its tag.
  slots: ProofOnly<List<Slot>>,
  // The slot of the record that was last found or added.
  pub readonly latest: ProofOnly<Int> = proof_only(0),
}
  claim @buckets.size >= bucket_size and @buckets.size % bucket_size == 0
  claim @slots.size == @buckets.size and @bytes.size > @units * unit + @min_size + 255
  claim @units < @end and @lap_start <= @end < @lap_start + max(@units, 1)
  // The buckets have each slot's position.
  claim every id, slot in @slots {
    0 <= slot.position < @end
      and slot.position
        == if id % bucket_size < slots_per_bucket { @buckets.load_le32(position_at(id)) } else { 0 }
  }
  // A record that isn't too old can be found by its hash, and has its size before it.
  claim every id, slot in @slots {
    if slot.position + @units >= @end {
      id - id % bucket_size == bucket_at(slot.hash, @buckets.size)
        and @buckets[id] == u8.wrap(slot.hash)
        and @min_size <= slot.size <= @min_size + 255
        and slot.end() <= @end
        and slot.at == offset_in(slot.position, @lap_start, @units)
        and @bytes[slot.at - 1] == slot.size - @min_size
    }
  }
  // No two of those overlap.
  claim every i in 0..@slots.size {
    every j in 0..@slots.size {
      if i != j and @units + min(@slots[i].position, @slots[j].position) >= @end {
        @slots[i].end() <= @slots[j].position or @slots[j].end() <= @slots[i].position
      }
    }
  }

// Makes a ring with room for `capacity` records of `record_size` bytes.
pub fn Ring.new(capacity: Size, record_size: Size, min_size: Size, buckets: Size) -> Ring {
  claim result.is_empty() and result.min_size == min_size

  // A record is renewed in the last eighth of its life, which wastes its old copy. That eighth is
  // extra, so records that fit come to rest, and don't keep renewing each other out of the ring.
  units = min((capacity * units_for(record_size) * 8).ceil_div(7), max_units)
  buckets_size = max(buckets, 1) * bucket_size
  Ring {
    bytes: List.filled(units * unit + min_size + 255 + unit, u8(0)),
    buckets: List.filled(buckets_size, u8(0)),
    marks: List.filled(max(buckets, 1) * marks_size, u8(0)),
    units,
    start: units + 1,
    lap_start: units + 1,
    end: units + 1,
    min_size,
    slots: proof_only(unused_slots(buckets_size)),
  }
}

// Whether nothing has been overwritten yet.
pub fn Ring.has_room(self) -> Bool { @lap_start == @start }

// Returns the record that was last found, given its offset and its size.
pub inline fn Ring.record(self, at: Size, size: Size) -> [u8] {
  claim if @record_in(@latest) is some(found) and found.at == at and found.bytes.size == size {
    result == found.bytes
  }

  @bytes[at..at + size]
}

// Returns the offset of the record with this hash and size for which `has_key` is true.
pub inline fn Ring.find(edit self, hash: u64, size: Size, has_key: fn([u8]) -> Bool) -> Size? {
  claim @has_no_more_than(old self) and @min_size == old @min_size
  claim if result is some(at) {
    @record_in(@latest) is some(found)
      and found.at == at
      and found.bytes.size == size
      and has_key(found.bytes)
  }

  claim if result is none {
    every id: Int {
      if @record_in(id) is some(other) and other.hash == hash and other.bytes.size == size {
        not has_key(other.bytes)
      }
    }
  }

  first = bucket_at(hash, @buckets.size)
  bucket = @buckets[first..first + bucket_size]
  var matches = tags_like(hash, bucket)
  while matches != 0 {
    decreases matches
    invariant every k in 0..slots_per_bucket {
      if @record_in(first + k) is some(other) and other.hash == hash and other.bytes.size == size {
        (matches >> k) & 1 == 1 or not has_key(other.bytes)
      }
    }

    k = masks.first_set_bit(matches)
    position = Int(bucket.load_le32(position_at(k)))
    prove position == @slots[first + k].position
    life_left = position + @units - @end
    at = offset_of(position, @lap_start, @units)
    if life_left >= 0 and @bytes[at - 1] == size - @min_size and has_key(@bytes[at..at + size]) {
      @latest = proof_only(first + k)
      return if life_left >= @units / 8 { at } else { @renew(first + k, at, size) }
    }

    matches = masks.clear_first_set_bit(matches)
  }

  none
}

// Notes that a hash was looked for in vain, and returns whether it was a short while ago too. That
// tells a key that's in use from one that only passes by.
pub inline fn Ring.is_repeat(edit self, hash: u64) -> Bool {
  claim @has_no_more_than(old self) and @min_size == old @min_size

  at = bucket_at(hash, @buckets.size) / bucket_size * marks_size
  edit marks = @marks[at..at + marks_size]
  mark = u16.wrap(hash >> 8)
  for k in 0..slots_per_bucket {
    if marks.load_le16(2 * k) == mark { return true }
  }

  marks.copy_items(0, 2, marks_size - 2)
  marks.store_le16(0, mark)
  false
}

// Adds a record that's made of two parts, unless it's too large.
pub inline fn Ring.add(edit self, hash: u64, header: [u8], rest: [u8]) {
  require @min_size <= header.size + rest.size <= @min_size + 255
  claim @min_size == old @min_size
  claim @has_no_more_than(old self)
    or (@has_no_others_than(old self)
      and @record_in(@latest) is some(added)
      and added.hash == hash
      and added.bytes == header + rest)

  size = header.size + rest.size
  if units_for(size) > @units { return }
  if not @has_positions_for(size) { @restart() }

  at = @give(@oldest_slot(hash), u8.wrap(hash), proof_only(hash), size)
  @write(at, 0, header)
  @write(at, header.size, rest)
}

// Overwrites a part of the record that was last found, given its offset.
pub inline fn Ring.write(edit self, at: Size, offset: Size, part: [u8]) {
  spec before = old @record_in(@latest)
  proved require before is some(found) and found.at == at and offset + part.size <= found.bytes.size
  claim @latest == old @latest and @has_no_others_than(old self) and @min_size == old @min_size
  claim before is some(found)
    and @record_in(@latest)
      == Record { ..found, bytes: found.bytes[..offset] + part + found.bytes[offset + part.size..] }

  @bytes[at + offset..at + offset + part.size].copy_from(part)
}

// Skipping a lap makes every record too old.
pub fn Ring.clear(edit self) {
  claim @is_empty() and @min_size == old @min_size

  if @end + @units <= max_position { @start_at(@end + @units) } else { @restart() }
}

fn Ring.restart(edit self) {
  claim @is_empty() and @min_size == old @min_size and @units == old @units

  @buckets.fill(0)
  @slots = proof_only(unused_slots(@buckets.size))
  @start_at(@units + 1)
}

fn Ring.start_at(edit self, position: Position) {
  proved require every slot in @slots { slot.position + @units < position }
  claim @is_empty()

  (@start, @lap_start, @end) = (position, position, position)
}

inline fn bucket_at(hash: u64, buckets_size: Size) -> Size {
  require buckets_size >= bucket_size
  claim result % bucket_size == 0 and result + bucket_size <= buckets_size

  Int(hash.mul_high(u64(buckets_size / bucket_size))) * bucket_size
}

// Returns a bit for each of a bucket's slots whose tag is this hash's.
inline fn tags_like(hash: u64, bucket: [u8]) -> u64 {
  require bucket.size == bucket_size
  claim result < 1 << slots_per_bucket
  claim every k in 0..slots_per_bucket { ((result >> k) & 1 == 1) == (bucket[k] == u8.wrap(hash)) }

  u64(masks.bitmask_x16(k => bucket[k] == u8.wrap(hash))) % (1 << slots_per_bucket)
}

// Where a slot's position is, given where its tag is.
fn position_at(slot: Size) -> Int { slot + positions_at + 3 * (slot % bucket_size) }

// Where a record's own bytes begin. One from before this lap is a whole ring further on.
inline fn offset_of(position: Position, lap_start: Position, units: Position) -> Int {
  claim result == offset_in(position, lap_start, units)

  in_lap = position - lap_start
  (in_lap + (units & (in_lap >> 63))) * unit + 1
}

fn units_for(size: Size) -> Size { size / unit + 1 }

fn Ring.has_positions_for(self, size: Size) -> Bool { @end + units_for(size) <= max_position }

fn Ring.oldest_slot(self, hash: u64) -> Size {
  claim result - result % bucket_size == bucket_at(hash, @buckets.size)
  claim result % bucket_size < slots_per_bucket

  first = bucket_at(hash, @buckets.size)
  bucket = @buckets[first..first + bucket_size]
  var oldest = u64(bucket.load_le32(position_at(0))) * 16
  for k in 1..slots_per_bucket {
    oldest = min(oldest, u64(bucket.load_le32(position_at(k))) * 16 + u64(k))
  }

  first + Int(oldest % 16)
}

// Gives a slot the room for a record at the ring's end, and returns its offset.
fn Ring.give(edit self, slot: Size, tag: u8, hash: ProofOnly<u64>, size: Size) -> Size {
  proved require slot - slot % bucket_size == bucket_at(hash, @buckets.size)
  proved require slot % bucket_size < slots_per_bucket, tag == u8.wrap(hash)
  proved require @min_size <= size <= @min_size + 255, units_for(size) <= @units
  claim @latest == slot and @has_no_others_than(old self) and @min_size == old @min_size
  claim @record_in(slot) is some(given)
    and given.hash == hash
    and given.at == result
    and given.bytes.size == size
  claim @bytes == (old @bytes).with_item_at(result - 1, u8(size - @min_size))
  claim result == offset_in(old @end, old @lap_start, @units)

  at = (@end - @lap_start) * unit + 1
  @bytes[at - 1] = u8(size - @min_size)
  @buckets[slot] = tag
  @buckets.store_le32(position_at(slot), u32(@end))
  @slots = proof_only(@slots.with_item_at(slot, Slot { position: @end, hash, at, size }))
  @latest = proof_only(slot)
  @end += units_for(size)
  if @end - @lap_start >= @units { @lap_start += @units }
  at
}

// Moves the record that was just found to the ring's end, and returns its offset.
fn Ring.renew(edit self, slot: Size, at: Size, size: Size) -> Size {
  proved require slot == @latest
  proved require @record_in(slot) is some(found) and found.at == at and found.bytes.size == size
  claim @latest == slot and @has_no_more_than(old self) and @min_size == old @min_size
  claim @record_in(slot)?.at == result

  if not @has_positions_for(size) { return at }
  new_at = @give(slot, @buckets[slot], proof_only(@slots[slot].hash), size)
  proof latest_is_apart(self)
  @bytes.copy_items(at, new_at, size)
  new_at
}
