// The simulated disk that holds every volume's directory blocks, and the cache in front of it.
//
// A block has room for 1 KB, but the simulation only stores the lines of it that are in use, packed
// into one list. Nor does it keep a second copy of a cached block, since writes go straight through
// and the two would always be equal. Instead a block is in the cache for as long as one of the
// cache's frames names it.
//
// The list is private, so nothing can look at a block without going through the cache.

pub const block_size = 1024

// The size of a line in the processor's cache.
pub const line_size = 64

// The first bytes of each block, which hold the number of the last frame that it had.
pub const reserved_size = 8

const block_lines = block_size / line_size

// How many items a cache can hold.
pub type Capacity = Int where 0 <= it <= 0xffff_ffff

// Where a block is stored: its offset, plus its number of lines in the low bits. This changes when
// the block grows.
pub type BlockId = u64

// Some free lines.
data Gap { at: Size, size: Size }

// Room for one block in the cache. It's in use if the block was read again since the hand passed.
data Frame { offset: Size? = none, is_in_use: Bool = false }

pub type Disk {
  bytes: List<u8> = [],
  // The offsets of the gaps with each number of lines that a block can have.
  gaps: List<List<Size>> = List.filled(block_lines + 1, []),
  long_gaps: List<Gap> = [],
  free_size: Size = 0,
  // How many bytes have been released since the gaps were last joined.
  released_size: Size = 0,
  capacity: Capacity,
  frames: List<Frame> = [],
  // The frames from here on haven't had a block since the cache was emptied.
  first_fresh: Size = 0,
  // The frames whose blocks were released.
  vacant: List<Size> = [],
  // Goes around the frames of a full cache, to pick the block that has to leave.
  hand: Size = 0,
  // How many blocks have been read.
  pub readonly reads: Int = 0,
}

pub fn Disk.new(capacity: Capacity) -> Disk { Disk { capacity } }

pub fn stored_size(id: BlockId) -> Size { Int(id % line_size) * line_size }

// Returns a block, and counts a read unless it's in the cache.
pub inline fn Disk.read(edit self, id: BlockId) -> edit [u8] {
  (at, size) = (offset_of(id), stored_size(id))
  for line in at..at + size by line_size { @bytes.prefetch(line) }

  if @frame_of(id) is some(frame) {
    @frames[frame].is_in_use = true
  } else {
    @reads += 1
    @admit(id)
  }

  @bytes[at..at + size]
}

// Writes a new block of at least `size` bytes, which `fill` has to set up.
pub inline fn Disk.add(edit self, size: Size, fill: fn(edit [u8])) -> BlockId {
  id = @allocate(size)

  // There's a frame for every block that could be cached, so that a read never has to allocate.
  @frames.grow_to(min(@capacity, @bytes.size / line_size), Frame {})
  @admit(id)
  fill(edit @bytes[offset_of(id)..offset_of(id) + stored_size(id)])
  id
}

// Changes a block that has just been read, after making room for `size` bytes. Returns its new id.
pub inline fn Disk.write(edit self, id: BlockId, size: Size, change: fn(edit [u8])) -> BlockId {
  new_id = if size <= stored_size(id) { id } else { @move(id, size) }
  change(edit @bytes[offset_of(new_id)..offset_of(new_id) + stored_size(new_id)])
  new_id
}

pub fn Disk.release(edit self, id: BlockId) {
  if @frame_of(id) is some(frame) {
    @frames[frame] = Frame {}
    @vacant.push(frame)
  }

  @released_size += stored_size(id)
  @add_gap(Gap { at: offset_of(id), size: stored_size(id) })
}

// Copies a block that has just been read to the start of a buffer, and releases it.
pub fn Disk.take_out(edit self, id: BlockId, edit buffer: [u8]) {
  buffer[..stored_size(id)].copy_from(@bytes[offset_of(id)..offset_of(id) + stored_size(id)])
  @release(id)
}

// Empties the cache.
pub fn Disk.forget(edit self) {
  @first_fresh = 0
  @vacant.clear()
}

fn offset_of(id: BlockId) -> Size { Int(id - id % line_size) }

inline fn Disk.frame_of(self, id: BlockId) -> Size? {
  frame = @bytes.load_le64(offset_of(id))
  if frame < @first_fresh and @frames[Int(frame)].offset == offset_of(id) {
    Size(frame)
  } else {
    none
  }
}

inline fn Disk.admit(edit self, id: BlockId) {
  if @capacity == 0 { return }
  frame = @vacant.pop() else { @take_frame() }
  @frames[frame] = Frame { offset: offset_of(id) }
  @bytes.store_le64(offset_of(id), u64(frame))
}

// Returns a fresh frame, or else the next one whose block isn't in use.
inline fn Disk.take_frame(edit self) -> Size {
  if @first_fresh < @frames.size {
    @first_fresh += 1
    return @first_fresh - 1
  }

  for _ in 0..=@frames.size {
    @hand = if @hand + 1 < @frames.size { @hand + 1 } else { 0 }
    if not replace(edit @frames[@hand].is_in_use, false) { break }
  }

  @hand
}

fn Disk.move(edit self, id: BlockId, size: Size) -> BlockId {
  new_id = @allocate(size)
  @bytes.copy_items(offset_of(id), offset_of(new_id), stored_size(id))
  if @frame_of(id) is some(frame) { @frames[frame].offset = offset_of(new_id) }
  @release(id)
  new_id
}

fn Disk.allocate(edit self, needed: Size) -> BlockId {
  require 0 < needed <= block_size

  // A large block takes longer to move, so it's given more room to grow.
  size = needed.round_up(if needed > block_size / 2 { 2 * line_size } else { line_size })
  lines = size / line_size
  if @gaps[lines].pop() is some(at) {
    @free_size -= size
    return u64(at + lines)
  }

  // Folders that all grow together leave gaps that are too small for any of them.
  if @long_gaps.is_empty() and min(@free_size, @released_size) > @bytes.size / 8 + 16 * block_size {
    @join_gaps()
  }

  gap = @take_gap(lines) else {
    @bytes.grow_by(size, 0)
    return u64(@bytes.size - size + lines)
  }

  @free_size -= gap.size
  if gap.size > size { @add_gap(Gap { at: gap.at + size, size: gap.size - size }) }
  u64(gap.at + lines)
}

// Finds a gap to cut a block from. One that's only a little larger is left alone, since what
// remained of it would be too small for the blocks that are growing.
fn Disk.take_gap(edit self, needed_lines: Size) -> Gap? {
  if @long_gaps.pop() is some(gap) { return gap }
  for lines in 2 * needed_lines..=block_lines {
    if @gaps[lines].pop() is some(at) { return Gap { at, size: lines * line_size } }
  }

  none
}

fn Disk.add_gap(edit self, gap: Gap) {
  @free_size += gap.size
  if gap.size > block_size {
    @long_gaps.push(gap)
  } else {
    @gaps[gap.size / line_size].push(gap.at)
  }
}

fn Disk.join_gaps(edit self) {
  var all_gaps = @long_gaps.take()
  for lines in 1..=block_lines {
    for at in @gaps[lines].take() { all_gaps.push(Gap { at, size: lines * line_size }) }
  }

  all_gaps.sort_by_int(gap => gap.at)
  (@free_size, @released_size) = (0, 0)
  var joined = copy (all_gaps.first() else return)
  for gap in all_gaps[1..] {
    if gap.at == joined.at + joined.size {
      joined.size += gap.size
    } else {
      @add_gap(replace(edit joined, gap))
    }
  }

  @add_gap(joined)
}
