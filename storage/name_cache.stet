// Remembers what names were found to mean in their folders, including that they were missing.
//
// A key is a folder and one name. It holds no path or mount, so renaming a folder
// or changing the mounts makes nothing here stale, and all mounts of a volume share its entries.

import ./disk { Capacity }
import ./name { max_name_size }
import ./node { FolderId, Node }
import ./slots { Slots, mix }

pub data Key { folder: FolderId, name: [u8] }

pub type Answer = found(Node) | missing

type Entry {
  folder: FolderId = 0,
  answer: Answer = :missing,
  name_size: u8 = 0,
  name: [u8; max_name_size] = [0; max_name_size],
}

pub type NameCache { slots: Slots, entries: List<Entry> }

pub fn NameCache.new(capacity: Capacity) -> NameCache {
  NameCache { slots: Slots(capacity), entries: List.filled(capacity, Entry {}) }
}

pub fn NameCache.get(edit self, key: Key) -> Answer? { @entries[try @find(key, key.hash())].answer }

pub fn NameCache.set(edit self, key: Key, answer: Answer) {
  require key.name.size <= max_name_size

  hash = key.hash()
  slot = @find(key, hash) else @slots.assign(hash) else return
  edit entry = @entries[slot]
  entry.folder = key.folder
  entry.answer = answer
  entry.name_size = u8(key.name.size)
  entry.name[..key.name.size].copy_from(key.name)
}

pub fn NameCache.clear(edit self) { @slots.clear() }

fn NameCache.find(edit self, key: Key, hash: u64) -> u32? {
  @slots.find(hash, slot => @entries[slot].has_key(key))
}

fn Entry.has_key(self, key: Key) -> Bool {
  @folder == key.folder and @name[..@name_size] == key.name
}

fn Key.hash(self) -> u64 {
  var hash = mix(0, @folder)
  for at in 0..@name.size by 8 { hash = mix(hash, @name[at..].load_le64_padded()) }
  hash
}
