// A volume's simulated disk, and the cache of blocks that all the disks share. A disk's blocks are
// private, so nothing can read one without being counted, or write one behind the cache's back.

import ./block { Block }
import ./slots { Capacity, Slots, mix }

// A position in the tree's list of volumes.
pub type VolumeId = u32

pub type BlockId = u32

pub type Disk { pub readonly volume: VolumeId, blocks: List<Block> = [], free: List<BlockId> = [] }

pub type BlockCache {
  slots: Slots,
  keys: List<u64>,
  blocks: List<Block>,
  // How many blocks have been read from a disk.
  pub readonly reads: Int = 0,
}

pub fn Disk.new(volume: VolumeId) -> Disk { Disk { volume } }

// Shows a block to `look`, from the cache if it's there.
pub fn Disk.read<R: Owned>(self, edit cache: BlockCache, id: BlockId, look: fn(Block) -> R) -> R {
  key = @key(id)
  if cache.find(key) is some(slot) { return look(cache.blocks[slot]) }

  cache.reads += 1
  cache.add(key, @blocks[id])
  look(@blocks[id])
}

pub fn Disk.write(edit self, edit cache: BlockCache, id: BlockId, block: Block) {
  @blocks[id] = block
  key = @key(id)
  if cache.find(key) is some(slot) { cache.blocks[slot] = block } else { cache.add(key, block) }
}

// Writes a block to a free place on the disk.
pub fn Disk.add(edit self, edit cache: BlockCache, block: Block) -> BlockId {
  id = @free.pop() else { @grow() }
  @write(edit cache, id, block)
  id
}

// The cache may keep its copy, since the block will be written before it's read again.
pub fn Disk.release(edit self, id: BlockId) { @free.push(id) }

fn Disk.grow(edit self) -> BlockId {
  @blocks.push(Block())
  BlockId(@blocks.size - 1)
}

fn Disk.key(self, id: BlockId) -> u64 { (u64(@volume) << 32) | id }

pub fn BlockCache.new(capacity: Capacity) -> BlockCache {
  BlockCache {
    slots: Slots(capacity),
    keys: List.filled(capacity, u64(0)),
    blocks: List.filled(capacity, Block()),
  }
}

pub fn BlockCache.clear(edit self) { @slots.clear() }

fn BlockCache.find(edit self, key: u64) -> u32? {
  @slots.find(mix(0, key), slot => @keys[slot] == key)
}

fn BlockCache.add(edit self, key: u64, block: Block) {
  slot = @slots.assign(mix(0, key)) else return
  @keys[slot] = key
  @blocks[slot] = block
}
