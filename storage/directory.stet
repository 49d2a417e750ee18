// One folder's names, kept in order across as many blocks as they need. An index in memory says
// where each block's range of names begins, so finding a name, or finding that it's missing, reads
// one block however large the folder is. An empty folder has no blocks.

import ./block { Block, NodeId, max_name_size }
import ./disk { BlockCache, BlockId, Disk }

// A block has the names from `first` up to the next span's `first`. The first span also has any
// that come before its own.
type Span { first: List<u8>, block: BlockId }

pub type Directory { spans: List<Span> = [] }

pub fn Directory.new() -> Directory { Directory {} }

pub fn Directory.is_empty(self) -> Bool { @spans.is_empty() }

pub fn Directory.find(self, disk: Disk, edit cache: BlockCache, name: [u8]) -> NodeId? {
  if @is_empty() { return none }
  disk.read(edit cache, @spans[@span_for(name)].block, block => block.find(name))
}

// Adds a name that isn't in the folder yet.
pub fn Directory.insert(
  edit self,
  edit disk: Disk,
  edit cache: BlockCache,
  name: [u8],
  node: NodeId,
) {
  require name.size <= max_name_size

  if @is_empty() {
    var block = Block()
    block.insert(name, node)
    @spans.push(Span { first: [], block: disk.add(edit cache, block) })
    return
  }

  at = @span_for(name)
  var block = disk.read(edit cache, @spans[at].block, stored => copy stored)
  if block.has_room_for(name) {
    block.insert(name, node)
  } else {
    var upper = block.split()
    first = copy upper.name(0)
    if name.less(first) { block.insert(name, node) } else { upper.insert(name, node) }
    @spans.insert(at + 1, Span { first, block: disk.add(edit cache, upper) })
  }

  disk.write(edit cache, @spans[at].block, block)
}

// Removes a name that's in the folder.
pub fn Directory.remove(edit self, edit disk: Disk, edit cache: BlockCache, name: [u8]) {
  at = @span_for(name)
  var block = disk.read(edit cache, @spans[at].block, stored => copy stored)
  block.remove(name)
  if block.count() == 0 {
    disk.release(@spans.remove(at).block)
  } else {
    disk.write(edit cache, @spans[at].block, block)
  }
}

// Returns the names in order.
pub fn Directory.names(self, disk: Disk, edit cache: BlockCache) -> List<List<u8>> {
  var names = List<List<u8>>()
  for span in @spans {
    disk.read(edit cache, span.block, block => {
      for entry in 0..block.count() { names.push(copy block.name(entry)) }
    })
  }

  names
}

fn Directory.span_for(self, name: [u8]) -> Int {
  @spans[1..].partition_point(span => not name.less(span.first))
}
