// The format of a directory block, which holds some of one folder's names, in no order.
//
//   | the disk's own | count | slots | tags ... | bounds ... | record 0 | record 1 | ...
//
// The count and the number of slots take a byte each. A slot has a tag, which is one byte of its
// name's hash, so a search compares 32 tags at once and seldom looks at a wrong name. It also has a
// two-byte bound, which is where its record ends, times four, plus its node's kind. Bounds count
// from record 0, and one of 0 comes first. A record is a node's id (four bytes) and a name. All
// numbers are little-endian.
//
// These functions take the start of a block, as much of it as the disk stores.

import masks
import ./disk { block_size, line_size, reserved_size }
import ./name { Name, sort_key }
import ./node { Kind, Node }

const count_at = reserved_size
const slots_at = count_at + 1
const tags_at = slots_at + 1
const node_size = 4

// Slots are added this many at a time, since adding any moves all the records.
const slot_step = 8

// An entry takes at least eight bytes with its slot.
const max_count = block_size / 8

pub fn clear(edit block: [u8]) { block[count_at..records_at(0)].fill(0) }

pub fn count(block: [u8]) -> u8 { block[count_at] }

pub fn name_of(block: [u8], entry: u8) -> [u8] { record(block, entry)[node_size..] }

pub fn node_of(block: [u8], entry: u8) -> Node {
  Node { kind: kind_of(block, entry), id: record(block, entry).load_le32(0) }
}

// Returns the entry that has a name.
pub inline fn find(block: [u8], name: Name) -> u8? {
  tag = tag_of(name)
  entries = Int(count(block))
  for first in 0..entries by 32 {
    tags = block[tags_at + first..tags_at + first + 32]
    var matches = u64(masks.bitmask_x32(k => tags[k] == tag))
    matches &= (u64(1) << min(entries - first, 32)) - 1
    while matches != 0 {
      decreases matches

      entry = u8(first + masks.first_set_bit(matches))
      (start, end) = (bound(block, entry), bound(block, entry + 1))
      if end - start == node_size + name.bytes.size
          and name.ends(block[..records_at(block[slots_at]) + end]) {
        return entry
      }

      matches = masks.clear_first_set_bit(matches)
    }
  }

  none
}

// How many of the block's bytes are in use.
pub fn size(block: [u8]) -> Size { records_at(block[slots_at]) + bound(block, count(block)) }

// How many would be in use with one more name.
pub fn size_with(block: [u8], name: Name) -> Size {
  more_slots = if count(block) == block[slots_at] { slot_step } else { 0 }
  size(block) + 3 * more_slots + node_size + name.bytes.size
}

pub fn size_with_only(name: Name) -> Size { records_at(slot_step) + node_size + name.bytes.size }

// Adds a name that isn't in the block yet.
pub inline fn insert(edit block: [u8], name: Name, node: Node) {
  require size_with(block, name) <= block.size

  if count(block) == block[slots_at] { add_slots(edit block) }
  (entry, start) = (count(block), size(block))
  block.store_le32(start, node.id)
  block[start + node_size..start + node_size + name.bytes.size].copy_from(name.bytes)
  block[tags_at + Int(entry)] = tag_of(name)
  set_end(edit block, entry, bound(block, entry) + node_size + name.bytes.size, node.kind)
  block[count_at] = entry + 1
}

pub fn remove(edit block: [u8], entry: u8) {
  removed = record(block, entry).size
  start = records_at(block[slots_at]) + bound(block, entry)
  block.copy_items(start + removed, start, size(block) - start - removed)
  for later in entry + 1..count(block) {
    block[tags_at + Int(later) - 1] = block[tags_at + Int(later)]
    set_end(edit block, later - 1, bound(block, later + 1) - removed, kind_of(block, later))
  }

  block[count_at] -= 1
}

// Returns the entries in the order of their names.
pub fn sorted_entries(block: [u8]) -> List<u8> {
  var prefix = name_of(block, 0)
  for entry in 1..count(block) { prefix = prefix.common_prefix(name_of(block, entry)) }

  // A key has seven bytes of a name, and then its entry. With so few, an insertion sort is
  // quickest.
  var keys = [u64(0); max_count]
  for entry in 0..count(block) {
    name = name_of(block, entry)
    key = (sort_key(name[prefix.size..]) & ~0xff) | entry
    var at = Int(entry)
    while at > 0 and keys[at - 1] >> 8 >= key >> 8 {
      if keys[at - 1] >> 8 == key >> 8 and name_of(block, u8.wrap(keys[at - 1])).less(name) {
        break
      }

      keys[at] = keys[at - 1]
      at -= 1
    }

    keys[at] = key
  }

  keys[..count(block)].map(key => u8.wrap(key))
}

// Returns how many of the first of these entries come nearest to half of their bytes.
pub fn half_of(block: [u8], entries: [u8]) -> Size {
  var kept: Size = 0, balance = entries.sum(entry => space_for(block, entry))
  for entry in entries {
    if kept > 0 and space_for(block, entry) > balance { break }
    balance -= 2 * space_for(block, entry)
    kept += 1
  }

  kept
}

// How many bytes a block with just these entries would use.
pub fn size_of_part(block: [u8], entries: [u8]) -> Size {
  records_at(u8(entries.size.round_up(slot_step))) + entries.sum(entry => record(block, entry).size)
}

// Makes `part` a block with just these entries.
pub fn copy_part(block: [u8], entries: [u8], edit part: [u8]) {
  slots = u8(entries.size.round_up(slot_step))
  part[count_at] = u8(entries.size)
  part[slots_at] = slots
  part.store_le16(bounds_at(slots), 0)

  var end = records_at(slots)
  for i, entry in entries {
    bytes = record(block, entry)
    part[end..end + bytes.size].copy_from(bytes)
    end += bytes.size
    part[tags_at + i] = block[tags_at + Int(entry)]
    set_end(edit part, u8(i), end - records_at(slots), kind_of(block, entry))
  }
}

fn tag_of(name: Name) -> u8 { u8.wrap(name.hash) }

fn bounds_at(slots: u8) -> Size { tags_at + Int(slots) }

fn records_at(slots: u8) -> Size { bounds_at(slots) + 2 * (Int(slots) + 1) }

fn bound_at(block: [u8], entry: u8) -> Size { bounds_at(block[slots_at]) + 2 * Int(entry) }

// Where an entry's record begins.
fn bound(block: [u8], entry: u8) -> Size { block.load_le16(bound_at(block, entry)) / 4 }

fn kind_of(block: [u8], entry: u8) -> Kind { Kind.all[block[bound_at(block, entry + 1)] % 4] }

fn set_end(edit block: [u8], entry: u8, end: Int, kind: Kind) {
  block.store_le16(bound_at(block, entry + 1), u16(end * 4 + Int(kind)))
}

inline fn record(block: [u8], entry: u8) -> [u8] {
  first = records_at(block[slots_at])
  block[first + bound(block, entry)..first + bound(block, entry + 1)]
}

// The bytes that an entry takes up, with its slot.
fn space_for(block: [u8], entry: u8) -> Int { record(block, entry).size + 3 }

fn add_slots(edit block: [u8]) {
  slots = block[slots_at]
  block.copy_items(records_at(slots), records_at(slots + slot_step), bound(block, count(block)))
  block.copy_items(bounds_at(slots), bounds_at(slots + slot_step), 2 * (Int(slots) + 1))
  block[slots_at] = slots + slot_step
}
