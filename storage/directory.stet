// Keeps each folder's names, across as many blocks as they need. Each block has a range of names,
// and a B-tree in memory says where each range begins. So finding a name, or finding that it's
// missing, reads one block however large the folder is. An empty folder has no blocks.

import ./block { Block, Entry }
import ./disk { BlockId, Capacity, Disk, block_size, line_size }
import ./index { Index }
import ./name { Name }
import ./node { Node }

// A folder's names, or a range of them: nothing, one block or a node of an index. It's a single
// word, since every folder has one. A block's id is never a multiple of a line's size, so those
// numbers are left for the others.
pub type Directory { bits: u64 = 0 }

pub Directory is Equal

pub fn Directory.new() -> Directory { Directory {} }

pub fn Directory.is_empty(self) -> Bool { @bits == 0 }

fn Directory.of_block(id: BlockId) -> Directory { Directory { bits: id } }

fn Directory.of_index(id: Size) -> Directory { Directory { bits: u64(id + 1) * line_size } }

fn Directory.block(self) -> BlockId? {
  if @bits % line_size != 0 { @bits } else { none }
}

fn Directory.is_index(self) -> Bool { not @is_empty() and @block() is none }

fn Directory.index(self) -> Size { Int(@bits / line_size) - 1 }

pub type Directories { disk: Disk, indexes: List<Index<Directory>> = [], vacant: List<Size> = [] }

// The block whose range has a name, and its position in the index's node that lists it, if any.
data Leaf { block: BlockId, index: Size? = none, at: Size = 0 }

// The block that a new name goes in, and the size that it will then have.
pub type Opening { leaf: Leaf, size: Size }

// Where a name would go, or else what it already stands for.
pub type Placement = free(Opening) | taken(Node)

// The upper half of a block or a node that had to be split, which its parent has to take in.
data Overflow { separator: List<u8>, upper: Directory }

pub fn Directories.new(cached_blocks: Capacity) -> Directories {
  Directories { disk: Disk(cached_blocks) }
}

pub fn Directories.block_reads(self) -> Int { @disk.reads }

pub fn Directories.forget(edit self) { @disk.forget() }

pub inline fn Directories.find(edit self, directory: Directory, name: Name) -> Node? {
  if directory.is_empty() { return none }
  stored = Block {
    bytes: @disk.read(directory.block() else @leaf_for(directory, name.bytes).block),
  }

  stored.node_of(try stored.find(name))
}

pub inline fn Directories.placement(edit self, directory: Directory, name: Name) -> Placement {
  if directory.is_empty() { return :free(Opening { leaf: Leaf { block: 0 }, size: 0 }) }

  leaf = if directory.block() is some(id) {
    Leaf { block: id }
  } else {
    @leaf_for(directory, name.bytes)
  }

  stored = Block { bytes: @disk.read(leaf.block) }
  if stored.find(name) is some(entry) { return :taken(stored.node_of(entry)) }
  :free(Opening { leaf, size: stored.size_with(name) })
}

// Adds a name whose opening has just been found.
pub inline fn Directories.insert(
  edit self,
  edit directory: Directory,
  opening: Opening,
  name: Name,
  node: Node,
) {
  if directory.is_empty() {
    directory = @add_first_block(name, node)
    return
  }

  Opening { leaf, size } = opening
  if size > block_size {
    @insert_by_splitting(edit directory, name, node)
    return
  }

  moved = @disk.write(leaf.block, size, (edit grown) => block.insert(edit grown, name, node))
  if leaf.index is some(id) {
    @indexes[id].child(leaf.at).bits = moved
  } else {
    directory.bits = moved
  }
}

// Removes a name that's in the folder.
pub fn Directories.remove(edit self, edit directory: Directory, name: Name) {
  @remove_below(edit directory, name)

  // Only the root gives way to its last child, so all blocks stay at one depth. A block that rose
  // above the others would fill the upper nodes as it split, and the index would keep deepening.
  while directory.is_index() and @indexes[directory.index()].count == 1 {
    @vacant.push(directory.index())
    directory = @indexes[directory.index()].child(0)
  }
}

fn Directories.remove_below(edit self, edit part: Directory, name: Name) {
  if part.block() is some(id) {
    edit bytes = @disk.read(id)
    block.remove(edit bytes, Block { bytes }.find(name) else panic("the name isn't in its block"))
    if Block { bytes }.count() == 0 {
      @disk.release(id)
      part = Directory()
    }

    return
  }

  id = part.index()
  at = @indexes[id].position_for(name.bytes)
  var child = @indexes[id].child(at)

  // allow(may-not-terminate): each call is a level further down a B-tree.
  @remove_below(edit child, name)

  edit node = @indexes[id]
  if not child.is_empty() {
    node.child(at) = child
  } else if node.count > 1 {
    node.remove(at)
  } else {
    part = Directory()
    @vacant.push(id)
  }
}

// Adds a folder's names to a list, in order.
pub fn Directories.list(edit self, directory: Directory, edit names: List<List<u8>>) {
  if directory.block() is some(id) {
    stored = Block { bytes: @disk.read(id) }
    for entry in stored.sorted_entries() { names.push(copy stored.name_of(entry)) }
  } else if not directory.is_empty() {
    for at in 0..@indexes[directory.index()].count {
      // allow(may-not-terminate): each call is a level further down a B-tree.
      @list(@indexes[directory.index()].child(at), edit names)
    }
  }
}

fn Directories.leaf_for(self, root: Directory, name: [u8]) -> Leaf {
  var index = root.index()
  for _ in 0..@indexes.size {
    @indexes.prefetch(index)
    at = @indexes[index].position_for(name)
    child = @indexes[index].child(at)
    if child.block() is some(id) { return Leaf { block: id, index, at } }
    index = child.index()
  }

  panic("an index has a cycle")
}

fn Directories.add_first_block(edit self, name: Name, node: Node) -> Directory {
  Directory.of_block(@disk.add(block.size_with_only(name), (edit bytes) => {
    block.clear(edit bytes)
    block.insert(edit bytes, name, node)
  }))
}

// Adds a name whose block has just been read, and has no room for it.
fn Directories.insert_by_splitting(edit self, edit directory: Directory, name: Name, node: Node) {
  overflow = @split_below(edit directory, name, node) else return
  var root = Index.new(directory)
  root.insert_after(0, overflow.separator, overflow.upper)
  directory = @add_index(root)
}

fn Directories.split_below(edit self, edit part: Directory, name: Name, node: Node) -> Overflow? {
  if part.block() is not none { return @split(edit part, name, node) }

  id = part.index()
  at = @indexes[id].position_for(name.bytes)
  var child = @indexes[id].child(at)

  // allow(may-not-terminate): each call is a level further down a B-tree.
  overflow = @split_below(edit child, name, node)

  edit parent = @indexes[id]
  parent.child(at) = child
  Overflow { separator, upper } = try overflow
  parent.insert_after(at, separator, upper)
  if not parent.is_full() { return none }
  (middle, later) = parent.split()
  Overflow { separator: middle, upper: @add_index(later) }
}

// Divides the names of a full block, and one more, between two new blocks.
fn Directories.split(edit self, edit part: Directory, name: Name, node: Node) -> Overflow {
  var buffer = [u8(0); 2 * block_size]
  @disk.take_out(part.bits, edit buffer)
  block.insert(edit buffer, name, node)

  full = Block { bytes: buffer }
  entries = full.sorted_entries()
  half = full.half_of(entries)
  part = @add_block(full, entries[..half])

  // The separator is as short as can be, so that its key is seldom the same as another's.
  (last, first) = (full.name_of(entries[half - 1]), full.name_of(entries[half]))
  separator = first[..=first.common_prefix(last).size]
  Overflow { separator, upper: @add_block(full, entries[half..]) }
}

fn Directories.add_block(edit self, source: Block, entries: [Entry]) -> Directory {
  size = source.size_of_part(entries)
  Directory.of_block(@disk.add(size, (edit bytes) => source.copy_part(entries, edit bytes)))
}

fn Directories.add_index(edit self, take node: Index<Directory>) -> Directory {
  if @vacant.pop() is some(id) {
    @indexes[id] = node
    return Directory.of_index(id)
  }

  @indexes.push(node)
  Directory.of_index(@indexes.size - 1)
}
