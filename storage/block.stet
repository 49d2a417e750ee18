// The format of a directory block, which holds some of one folder's names, in order.
//
//   | count | entry 0 | entry 1 | ...  free space  ... | name 1 | name 0 |
//
// The count takes two bytes. An entry has a node's number (four bytes) and the offset of its name
// (two), and the name ends where the one before it starts. All numbers are little-endian. Since
// entries have a fixed size, a name is found by a binary search.

pub const block_size = 1024

// Three of the longest names fit in a block, so either half of a split block has room for one more.
pub const max_name_size = 255

const header_size = 2
const entry_size = 6

// A position in a volume's table of nodes.
pub type NodeId = u32

pub type Block { bytes: [u8; block_size] }

pub fn Block.new() -> Block { Block { bytes: [0; block_size] } }

pub fn Block.count(self) -> Size { @bytes.load_le16(0) }

pub fn Block.node(self, entry: Size) -> NodeId { @bytes.load_le32(entry_offset(entry)) }

pub fn Block.name(self, entry: Size) -> [u8] { @bytes[@name_start(entry)..@name_end(entry)] }

pub fn Block.find(self, name: [u8]) -> NodeId? { @node(try @entry_named(name)) }

pub fn Block.has_room_for(self, name: [u8]) -> Bool {
  entry_offset(@count() + 1) + name.size <= @name_end(@count())
}

// Adds a name that isn't in the block yet.
pub fn Block.insert(edit self, name: [u8], node: NodeId) {
  require name.size <= max_name_size, @has_room_for(name)

  count = @count()
  entry = @count_before(name)
  lowest = @name_end(count)
  end = @name_end(entry)

  @bytes.copy_items(lowest, lowest - name.size, end - lowest)
  for later in reverse entry..count {
    @set_entry(later + 1, @node(later), @name_start(later) - name.size)
  }

  @bytes[end - name.size..end].copy_from(name)
  @set_entry(entry, node, end - name.size)
  @set_count(count + 1)
}

// Removes a name that's in the block.
pub fn Block.remove(edit self, name: [u8]) {
  count = @count()
  entry = @entry_named(name) else panic("the name to remove isn't in its block")
  lowest = @name_end(count)

  @bytes.copy_items(lowest, lowest + name.size, @name_start(entry) - lowest)
  for later in entry + 1..count {
    @set_entry(later - 1, @node(later), @name_start(later) + name.size)
  }

  @set_count(count - 1)
}

// Moves the later half of a full block, measured in bytes, to a new block.
pub fn Block.split(edit self) -> Block {
  count = @count()
  var kept = 1
  while @space_for(kept) + @space_for(kept + 1) <= @space_for(count) { kept += 1 }

  var upper = Block()
  for entry in kept..count { upper.insert(@name(entry), @node(entry)) }
  @set_count(kept)
  upper
}

fn entry_offset(entry: Size) -> Int { header_size + entry * entry_size }

fn Block.name_start(self, entry: Size) -> Size { @bytes.load_le16(entry_offset(entry) + 4) }

fn Block.name_end(self, entry: Size) -> Size {
  if entry == 0 { block_size } else { @name_start(entry - 1) }
}

// The bytes that the first entries take up, with their names.
fn Block.space_for(self, entries: Size) -> Int {
  entries * entry_size + block_size - @name_end(entries)
}

fn Block.entry_named(self, name: [u8]) -> Size? {
  entry = @count_before(name)
  if entry < @count() and @name(entry) == name { entry } else { none }
}

fn Block.count_before(self, name: [u8]) -> Size {
  var low: Size = 0, high = @count()
  while low < high {
    middle = (low + high) / 2
    if @name(middle).less(name) { low = middle + 1 } else { high = middle }
  }

  low
}

fn Block.set_count(edit self, count: Int) { @bytes.store_le16(0, u16(count)) }

fn Block.set_entry(edit self, entry: Size, node: NodeId, name_start: Int) {
  @bytes.store_le32(entry_offset(entry), node)
  @bytes.store_le16(entry_offset(entry) + 4, u16(name_start))
}
