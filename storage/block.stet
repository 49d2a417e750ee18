// The format of a directory block, which holds some of one folder's names, in no order.
//
//   | the disk's own | count | slots | tags ... | bounds ... | record 0 | record 1 | ...
//
// The count and the number of slots take a byte each. A slot has a tag, which is one byte of its
// name's hash, so a search compares 32 tags at once and seldom looks at a wrong name. It also has a
// two-byte bound, which is where its record ends, times four, plus its node's kind. Bounds count
// from record 0, and one of 0 comes first. A record is a node's id (four bytes) and a name. All
// numbers are little-endian.

import masks
import ./disk { block_size, line_size, reserved_size }
import ./name { Name, sort_key }
import ./node { Kind, Node }

const count_at = reserved_size
const slots_at = count_at + 1
const tags_at = slots_at + 1
const node_size = 4

// Slots are added this many at a time, since adding any moves all the records.
const slot_step = 8

// An entry takes at least eight bytes with its slot.
const max_count = block_size / 8

// A name's position in its block.
pub type Entry = Int where 0 <= it <= 255

// The start of a block, as much of it as the disk stores. Its bytes only ever come from the
// functions here that edit them, so they're trusted.
pub data Block { bytes: [u8] }

pub fn clear(edit bytes: [u8]) { bytes[count_at..records_at(0)].fill(0) }

pub fn Block.count(self) -> Entry { @bytes[count_at] }

pub fn Block.name_of(self, entry: Entry) -> [u8] { @record(entry)[node_size..] }

pub fn Block.node_of(self, entry: Entry) -> Node {
  Node { kind: @kind_of(entry), id: @record(entry).load_le32(0) }
}

// Returns the entry that has a name.
pub inline fn Block.find(self, name: Name) -> Entry? {
  tag = tag_of(name)
  entries = @count()
  for first in 0..entries by 32 {
    tags = @bytes[tags_at + first..tags_at + first + 32]
    var matches = u64(masks.bitmask_x32(k => tags[k] == tag))
    matches &= (u64(1) << min(entries - first, 32)) - 1
    while matches != 0 {
      decreases matches

      entry = first + masks.first_set_bit(matches)
      (start, end) = (@bound(entry), @bound(entry + 1))
      if end - start == node_size + name.bytes.size
          and name.ends(@bytes[..records_at(@bytes[slots_at]) + end]) {
        return entry
      }

      matches = masks.clear_first_set_bit(matches)
    }
  }

  none
}

// How many of the block's bytes are in use.
pub fn Block.size(self) -> Size { records_at(@bytes[slots_at]) + @bound(@count()) }

// How many would be in use with one more name.
pub fn Block.size_with(self, name: Name) -> Size {
  more_slots = if @count() == @bytes[slots_at] { slot_step } else { 0 }
  @size() + 3 * more_slots + node_size + name.bytes.size
}

pub fn size_with_only(name: Name) -> Size { records_at(slot_step) + node_size + name.bytes.size }

// Adds a name that isn't in the block yet.
pub inline fn insert(edit bytes: [u8], name: Name, node: Node) {
  require Block { bytes }.size_with(name) <= bytes.size

  if Block { bytes }.count() == bytes[slots_at] { add_slots(edit bytes) }
  (entry, start) = (Block { bytes }.count(), Block { bytes }.size())
  bytes.store_le32(start, node.id)
  bytes[start + node_size..start + node_size + name.bytes.size].copy_from(name.bytes)
  bytes[tags_at + entry] = tag_of(name)
  set_end(edit bytes, entry, Block { bytes }.bound(entry) + node_size + name.bytes.size, node.kind)
  bytes[count_at] = u8(entry + 1)
}

pub fn remove(edit bytes: [u8], entry: Entry) {
  before = Block { bytes }
  (removed, size, count) = (before.record(entry).size, before.size(), before.count())
  start = records_at(bytes[slots_at]) + before.bound(entry)
  bytes.copy_items(start + removed, start, size - start - removed)
  for later in entry + 1..count {
    (end, kind) = (Block { bytes }.bound(later + 1), Block { bytes }.kind_of(later))
    bytes[tags_at + later - 1] = bytes[tags_at + later]
    set_end(edit bytes, later - 1, end - removed, kind)
  }

  bytes[count_at] -= 1
}

// Returns the entries in the order of their names.
pub fn Block.sorted_entries(self) -> List<Entry> {
  var prefix = @name_of(0)
  for entry in 1..@count() { prefix = prefix.common_prefix(@name_of(entry)) }

  // A key has seven bytes of a name, and then its entry. With so few, an insertion sort is
  // quickest.
  var keys = [u64(0); max_count]
  for entry in 0..@count() {
    name = @name_of(entry)
    key = (sort_key(name[prefix.size..]) & ~0xff) | u64(entry)
    var at = entry
    while at > 0 and keys[at - 1] >> 8 >= key >> 8 {
      if keys[at - 1] >> 8 == key >> 8 and @name_of(Int(keys[at - 1] & 0xff)).less(name) { break }

      keys[at] = keys[at - 1]
      at -= 1
    }

    keys[at] = key
  }

  keys[..@count()].map(key => Entry(key & 0xff))
}

// Returns how many of the first of these entries come nearest to half of their bytes.
pub fn Block.half_of(self, entries: [Entry]) -> Size {
  var kept: Size = 0, balance = entries.sum(entry => @space_for(entry))
  for entry in entries {
    if kept > 0 and @space_for(entry) > balance { break }
    balance -= 2 * @space_for(entry)
    kept += 1
  }

  kept
}

// How many bytes a block with just these entries would use.
pub fn Block.size_of_part(self, entries: [Entry]) -> Size {
  records_at(u8(entries.size.round_up(slot_step))) + entries.sum(entry => @record(entry).size)
}

// Makes `part` a block with just these entries.
pub fn Block.copy_part(self, entries: [Entry], edit part: [u8]) {
  slots = u8(entries.size.round_up(slot_step))
  part[count_at] = u8(entries.size)
  part[slots_at] = slots
  part.store_le16(bounds_at(slots), 0)

  var end = records_at(slots)
  for i, entry in entries {
    record = @record(entry)
    part[end..end + record.size].copy_from(record)
    end += record.size
    part[tags_at + i] = @bytes[tags_at + entry]
    set_end(edit part, i, end - records_at(slots), @kind_of(entry))
  }
}

fn tag_of(name: Name) -> u8 { u8.wrap(name.hash) }

fn bounds_at(slots: u8) -> Size { tags_at + Int(slots) }

fn records_at(slots: u8) -> Size { bounds_at(slots) + 2 * (Int(slots) + 1) }

fn Block.bound_at(self, entry: Entry) -> Size { bounds_at(@bytes[slots_at]) + 2 * entry }

// Where an entry's record begins.
fn Block.bound(self, entry: Entry) -> Size { @bytes.load_le16(@bound_at(entry)) / 4 }

fn Block.kind_of(self, entry: Entry) -> Kind { Kind.all[@bytes[@bound_at(entry + 1)] % 4] }

fn set_end(edit bytes: [u8], entry: Entry, end: Int, kind: Kind) {
  bytes.store_le16(Block { bytes }.bound_at(entry + 1), u16(end * 4 + Int(kind)))
}

inline fn Block.record(self, entry: Entry) -> [u8] {
  first = records_at(@bytes[slots_at])
  @bytes[first + @bound(entry)..first + @bound(entry + 1)]
}

// The bytes that an entry takes up, with its slot.
fn Block.space_for(self, entry: Entry) -> Int { @record(entry).size + 3 }

fn add_slots(edit bytes: [u8]) {
  slots = bytes[slots_at]
  records_size = Block { bytes }.size() - records_at(slots)
  bytes.copy_items(records_at(slots), records_at(slots + slot_step), records_size)
  bytes.copy_items(bounds_at(slots), bounds_at(slots + slot_step), 2 * (Int(slots) + 1))
  bytes[slots_at] = slots + slot_step
}
