// One folder's names, across as many blocks as they need. Each block has a range of names, and an
// index in memory says where each range begins. So finding a name, or finding that it's missing,
// reads one block however large the folder is. An empty folder has no blocks.

import ./block { NodeId }
import ./disk { BlockId, Disk, block_size }
import ./name { Name }

// A block has the names from `first` up to the next span's `first`. The first span also has any
// that come before its own.
type Span { first: List<u8>, block: BlockId }

pub type Directory { spans: List<Span> = [] }

pub fn Directory.new() -> Directory { Directory {} }

pub fn Directory.is_empty(self) -> Bool { @spans.is_empty() }

pub fn Directory.find(self, edit disk: Disk, name: Name) -> NodeId? {
  if @is_empty() { return none }
  bytes = disk.read(@spans[@span_for(name.bytes)].block)
  block.node_of(bytes, try block.find(bytes, name))
}

// Adds a name that isn't in the folder yet.
pub fn Directory.insert(edit self, edit disk: Disk, name: Name, node: NodeId) {
  if @is_empty() {
    @spans.push(Span { first: [], block: disk.add(1, block.clear) })
  }

  var at = @span_for(name.bytes)
  var size = block.size_with(disk.read(@spans[at].block), name)
  if size > block_size {
    (lower, first, upper) = split(edit disk, @spans[at].block)
    @spans[at].block = lower
    @spans.insert(at + 1, Span { first, block: upper })
    at = @span_for(name.bytes)
    size = block.size_with(disk.read(@spans[at].block), name)
  }

  @spans[at].block =
    disk.write(@spans[at].block, size, (edit bytes) => { block.insert(edit bytes, name, node) })
}

// Removes a name that's in the folder.
pub fn Directory.remove(edit self, edit disk: Disk, name: Name) {
  at = @span_for(name.bytes)
  edit bytes = disk.read(@spans[at].block)
  block.remove(edit bytes, block.find(bytes, name) else panic("the name isn't in its block"))
  if block.count(bytes) == 0 { disk.release(@spans.remove(at).block) }
}

// Returns the names in order.
pub fn Directory.names(self, edit disk: Disk) -> List<List<u8>> {
  var names = List<List<u8>>()
  for span in @spans {
    bytes = disk.read(span.block)
    for entry in block.sorted_entries(bytes) { names.push(copy block.name_of(bytes, entry)) }
  }

  names
}

fn Directory.span_for(self, name: [u8]) -> Int {
  @spans[1..].partition_point(span => not name.less(span.first))
}

// Replaces a full block by two, and returns them with the first name of the upper one.
fn split(edit disk: Disk, id: BlockId) -> (BlockId, List<u8>, BlockId) {
  full = copy disk.read(id)
  disk.release(id)
  entries = block.sorted_entries(full)
  half = block.half_of(full, entries)
  first = copy block.name_of(full, entries[half])
  (add_part(edit disk, full, entries[..half]), first, add_part(edit disk, full, entries[half..]))
}

fn add_part(edit disk: Disk, full: [u8], entries: [u8]) -> BlockId {
  disk.add(
    block.size_of_part(full, entries),
    (edit part) => block.copy_part(full, entries, edit part),
  )
}
