// The storage of a cache whose records differ in size. Its user gives them their meaning.
//
// Records are written one after another around a ring of bytes, so a short one takes little room,
// and the oldest are evicted just by being overwritten. One that's found near the end of its life
// is written again. A table of buckets finds a record by its hash. Nothing allocates after `new`.

import masks

// A position counts all the units that have been written, so it also tells a record's age.
const unit = 4

// When positions would pass this, the ring is emptied and they start again.
const max_position = 0xffff_ffff

const max_units = 1 << 31

type Position = Int where 0 <= it <= max_position

// A bucket is one line of the processor's cache.
//
//   | tags (1 byte each) | 16 bits each of two recent hashes | positions (4 bytes each) |
//
// A slot's tag is a byte of its record's hash. Buckets are plain bytes, since a list of zero bytes
// takes no time to make and no memory until it's used.
const bucket_size = 64
const slots_per_bucket = 12
const recent_at = slots_per_bucket
const positions_at = 16

pub type Ring {
  // A record isn't split at the end of the ring, so there's room for the largest one after that.
  bytes: List<u8>,
  buckets: List<u8>,
  units: Position,
  // The positions of the first record, of the ring's first byte and of the next record. They start
  // at one lap and one unit, so that an unused slot's position of 0 is already too old.
  start: Position,
  lap_start: Position,
  end: Position,
  // Renewing a record wastes its old copy, so none is renewed until more than `capacity` are added.
  capacity: Size,
  added: Size = 0,
}

// Makes a ring with room for `capacity` records of `record_size` bytes.
pub fn Ring.new(capacity: Size, record_size: Size, max_record_size: Size, buckets: Size) -> Ring {
  units = min(capacity * record_size.ceil_div(unit), max_units)
  Ring {
    bytes: List.filled(units * unit + max_record_size + unit, u8(0)),
    buckets: List.filled(max(buckets, 1) * bucket_size, u8(0)),
    units,
    start: units + 1,
    lap_start: units + 1,
    end: units + 1,
    capacity,
  }
}

// Whether nothing has been overwritten yet.
pub fn Ring.has_room(self) -> Bool { @lap_start == @start }

pub inline fn Ring.record(self, at: Size, size: Size) -> edit [u8] { @bytes[at..at + size] }

// Returns the offset of the record with this hash and size for which `has_key` is true. That may
// also be shown the start of a record of another size, which it has to refuse.
pub inline fn Ring.find(edit self, hash: u64, size: Size, has_key: fn([u8]) -> Bool) -> Size? {
  bucket = @bucket(hash)
  var matches = u64(masks.bitmask_x16(k => bucket[k] == u8.wrap(hash))) % (1 << slots_per_bucket)
  while matches != 0 {
    decreases matches

    slot = masks.first_set_bit(matches)
    position = Int(bucket.load_le32(position_at(slot)))
    life_left = position + @units - @end
    in_lap = position - @lap_start
    at = (in_lap + (@units & (in_lap >> 63))) * unit
    if life_left >= 0 and has_key(@record(at, size)) {
      return if life_left >= @units / 8 { at } else { @renew(hash, slot, at, size) }
    }

    matches = masks.clear_first_set_bit(matches)
  }

  none
}

// Notes that a hash was looked for in vain, and returns whether it was a short while ago too. That
// tells a key that's in use from one that only passes by.
pub inline fn Ring.is_repeat(edit self, hash: u64) -> Bool {
  edit bucket = @bucket(hash)
  (mark, latest) = (u16.wrap(hash >> 8), bucket.load_le32(recent_at))
  bucket.store_le32(recent_at, (latest <<% 16) | mark)
  u16.wrap(latest) == mark or latest >> 16 == mark
}

// Returns the offset for a new record, which the caller has to fill, unless it's too large.
pub fn Ring.add(edit self, hash: u64, size: Size) -> Size? {
  if size > @units * unit { return none }
  if not @has_positions_for(size) { @restart() }

  @added += 1
  edit bucket = @bucket(hash)
  var oldest = u64.max_value()
  for slot in 0..slots_per_bucket {
    oldest = min(oldest, (u64(bucket.load_le32(position_at(slot))) << 4) | u64(slot))
  }

  bucket[oldest % 16] = u8.wrap(hash)
  bucket.store_le32(position_at(Int(oldest % 16)), u32(@end))
  @advance(size)
}

// Skipping a lap makes every record too old.
pub fn Ring.clear(edit self) {
  if @end + @units <= max_position { @start_at(@end + @units) } else { @restart() }
}

fn Ring.restart(edit self) {
  @buckets.fill(0)
  @start_at(@units + 1)
}

fn Ring.start_at(edit self, position: Position) {
  (@start, @lap_start, @end, @added) = (position, position, position, 0)
}

inline fn Ring.bucket(self, hash: u64) -> edit [u8] {
  @buckets.chunk(Int(hash.mul_high(u64(@buckets.size / bucket_size))), bucket_size)
}

fn position_at(slot: Size) -> Int { positions_at + 4 * slot }

fn Ring.has_positions_for(self, size: Size) -> Bool { @end + size <= max_position }

// Returns the offset of the ring's end, and moves the end past a record.
fn Ring.advance(edit self, size: Size) -> Size {
  at = (@end - @lap_start) * unit
  @end += size.ceil_div(unit)
  if @end - @lap_start >= @units { @lap_start += @units }
  at
}

fn Ring.renew(edit self, hash: u64, slot: Size, at: Size, size: Size) -> Size {
  if @added <= @capacity or not @has_positions_for(size) { return at }
  @bucket(hash).store_le32(position_at(slot), u32(@end))
  new_at = @advance(size)
  @bytes.copy_items(at, new_at, size)
  new_at
}
