// What the name cache holds, in the terms that its claims are written in.

part of name_cache

pub spec data Entry { folder: FolderId, name: List<u8>, node: Node? }

pub spec fn Entry.is_for(self, folder: FolderId, name: [u8]) -> Bool {
  @folder == folder and @name == name
}

// The entry in one of the ring's slots.
pub spec fn NameCache.entry(self, id: Int) -> Entry? { entry_of((try @ring.record_in(id)).bytes) }

pub spec fn NameCache.latest(self) -> Entry? { @entry(@ring.latest) }

pub spec fn NameCache.is_empty(self) -> Bool {
  every id: Int { @entry(id) is none }
}

pub spec fn NameCache.lacks(self, folder: FolderId, name: [u8]) -> Bool {
  every id: Int {
    if @entry(id) is some(entry) { not entry.is_for(folder, name) }
  }
}

pub spec fn NameCache.has_no_more_than(self, before: NameCache) -> Bool {
  every id: Int { @entry(id) is none or @entry(id) == before.entry(id) }
}

// Whether any entry for this name is the new one, and those for other names were there before.
pub spec fn NameCache.has_learned(self, before: NameCache, news: Entry) -> Bool {
  every id: Int {
    if @entry(id) is some(entry) {
      if entry.is_for(news.folder, news.name) { entry == news } else { before.entry(id) == entry }
    }
  }
}

spec fn entry_of(record: [u8]) -> Entry {
  if record.size < header_size { return Entry { folder: 0, name: [], node: none } }
  id = record.load_le32(id_at)
  node = if Kind.all.get(record[kind_at]) is some(kind) { some(Node { kind, id }) } else { none }
  Entry { folder: record.load_le32(0), name: record[header_size..], node }
}

// Whether a record is under the hash that its name will be looked for by.
spec fn is_filed(hash: u64, record: [u8]) -> Bool {
  record.size > header_size
    and hash == hash_of(entry_of(record).folder, name_hash(entry_of(record).name))
}

proof fn record_means(header: [u8; header_size], folder: FolderId, name: Name, node: Node?) {
  require header == header_for(folder, node)
  claim entry_of(header + name.bytes) == Entry { folder, name: name.bytes, node }
}
