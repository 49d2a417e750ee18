import random

fn Disk.add_filled(edit self, size: Size, byte: u8) -> BlockId {
  @add(size, (edit block) => block[reserved_size..].fill(byte))
}

fn Disk.holds(edit self, id: BlockId, byte: u8) -> Bool {
  @read(id)[reserved_size..].all(stored => stored == byte)
}

test "a cached block is read from the disk once" {
  var disk = Disk(1)
  id = disk.add_filled(100, 7)
  disk.forget()
  for _ in 0..3 { expect disk.holds(id, 7) }
  expect disk.reads == 1
}

test "without a cache, every read counts" {
  var disk = Disk(0)
  id = disk.add_filled(100, 7)
  for _ in 0..3 { expect disk.holds(id, 7) }
  expect disk.reads == 3
}

test "a released block is reused, and shows its new contents" {
  var disk = Disk(4)
  id = disk.add_filled(100, 1)
  disk.release(id)
  expect disk.add_filled(100, 2) == id
  expect disk.holds(id, 2)
}

test "a block that's in use outlasts blocks that are read once" {
  var disk = Disk(8)
  ids = List.filled_by(100, _ => disk.add_filled(1, 0))
  for id in ids[1..90] { expect disk.holds(ids[0], 0) and disk.holds(id, 0) }
  expect disk.reads == 90
}

type Few = Int where 0 <= it < 8

fn Disk.would_read(self, id: BlockId) -> Bool {
  var other = copy self
  _ = other.read(id)
  other.reads > @reads
}

test "the cache keeps blocks while it has room, and never has too many" (
  reads: List<Few>,
  capacity: Few,
) {
  var disk = Disk(capacity), seen = Set<Int>()
  ids = List.filled_by(8, _ => disk.add_filled(1, 0))
  disk.forget()
  for at in reads {
    _ = disk.read(ids[at])
    seen.add(at)
    expect ids.count(id => not disk.would_read(id)) <= capacity
    if seen.size <= capacity { expect disk.reads == seen.size }
  }
}

test "blocks that fit in the cache are read three times at most, whatever came before" (seed: u32) {
  var rng = random.new(seed)
  capacity = rng.between(1, 20)
  var disk = Disk(capacity), ids = List.filled_by(2 * capacity, _ => disk.add_filled(1, 0))
  for _ in 0..rng.below(100) {
    at = rng.below(ids.size)
    _ = disk.read(ids[at])
    match rng.below(20) {
      0 => disk.forget()
      1..=4 => ids[at] = disk.write(ids[at], rng.between(1, block_size), (edit _) => {})
      5..=8 => {
        disk.release(ids[at])
        ids[at] = disk.add_filled(1, 0)
      }
      else => {}
    }
  }

  expect ids.count(id => not disk.would_read(id)) <= capacity

  // The busy blocks grow too. If they leave room, another block comes and goes beside them.
  var reads = List.filled(rng.between(1, capacity), 0)
  for _ in 0..20 * reads.size {
    (at, before) = (rng.below(reads.size), disk.reads)
    _ = disk.read(ids[at])
    reads[at] += disk.reads - before
    ids[at] = disk.write(ids[at], rng.between(1, block_size), (edit _) => {})
    if reads.size < capacity and rng.chance(0.2) { disk.release(disk.add_filled(1, 0)) }
  }

  expect reads.all(count => count <= 3)
}

test "blocks show what was last written, as they grow and are released" (seed: u32) {
  var rng = random.new(seed), disk = Disk(rng.below(3)), blocks = List<(BlockId, u8)>()
  for step in 0..300 {
    (size, byte) = (rng.between(1, block_size), u8.wrap(step))
    if step < 100 or rng.chance(0.3) {
      blocks.push((disk.add_filled(size, byte), byte))
      continue
    }

    (id, old_byte) = blocks.swap_remove(rng.below(blocks.size))
    expect disk.holds(id, old_byte)
    if blocks.size > 1 and rng.chance(0.7) {
      disk.release(id)
    } else {
      blocks.push(
        (
          disk.write(id, size, (edit block) => {
            expect block.size >= size and block[stored_size(id) - 1] == old_byte
            block[reserved_size..].fill(byte)
          }),
          byte,
        )
      )
    }

    if step % 50 == 0 { disk.join_gaps() }
  }

  for (id, byte) in blocks { expect disk.holds(id, byte) }
  expect blocks.sum(((id, _)) => stored_size(id)) + disk.free_size == disk.bytes.size
}

test "blocks that all grow together leave little space unused" {
  var disk = Disk(0)
  var ids = List.filled_by(500, _ => disk.add_filled(1, 0))
  for size in line_size..=block_size by line_size {
    for edit id in ids {
      id = disk.write(id, size, (edit _) => {})
    }
  }

  expect disk.bytes.size < 500 * block_size * 5 / 4
}
