// Remembers what names were found to mean in their folders, including that they were missing.
//
// A key is a folder and one name. It holds no path or mount, so renaming a folder or changing the
// mounts makes nothing here stale, and all mounts of a volume share its records.
//
//   | folder (4 bytes) | the node's id (4) | its kind (1) | name |

part name_cache_proofs

import ./disk { Capacity }
import ./name { Name, max_name_size, mix, name_hash, stir }
import ./node { FolderId, Kind, Node }
import ./ring { Record, Ring }

const id_at = 4
const kind_at = 8
const header_size = 9
const max_record_size = header_size + max_name_size

// The kind that a missing name has.
const missing = 3

pub type Answer = found(Node) | missing

pub type NameCache { ring: Ring }
  claim @ring.min_size == header_size
  claim every id: Int {
    if @ring.record_in(id) is some(record) { is_filed(record.hash, record.bytes) }
  }
  // A name has one record at most, so correcting that one leaves no old answer behind.
  claim every i: Int, j: Int {
    if @ring.record_in(i) is some(one) and @ring.record_in(j) is some(other) {
      i == j
        or not entry_of(one.bytes).is_for(entry_of(other.bytes).folder, entry_of(other.bytes).name)
    }
  }

// There's room for `capacity` of the longest names. More short ones fit, until some buckets
// overflow. The table has 18 slots for each of `capacity`, and that happens well before it's full.
pub fn NameCache.new(capacity: Capacity) -> NameCache {
  claim result.is_empty()

  NameCache { ring: Ring(capacity, max_record_size, header_size, buckets: capacity * 3 / 2) }
}

pub inline fn NameCache.get(edit self, folder: FolderId, name: Name) -> Answer? {
  claim @has_no_more_than(old self)
  claim match result {
    some(:found(node)) => @latest() == Entry { folder, name: name.bytes, node }
    some(:missing) => @latest() == Entry { folder, name: name.bytes, node: none }
    none => @lacks(folder, name.bytes)
  }

  record = @ring.record(try @find(folder, name), header_size + name.bytes.size)
  kind = Kind.all.get(record[kind_at]) else return :missing
  :found(Node { kind, id: record.load_le32(id_at) })
}

// Offers the answer for a name that `get` didn't have. Once the cache is full, a name has to be
// offered twice, or a scan of many would push out those that are in use.
pub inline fn NameCache.offer(edit self, folder: FolderId, name: Name, node: Node?) {
  proved require @lacks(folder, name.bytes)
  claim @has_learned(old self, Entry { folder, name: name.bytes, node })

  if @ring.has_room() or @ring.is_repeat(hash_of(folder, name.hash)) { @add(folder, name, node) }
}

// Offers a name that has just been given a node, and that `get` didn't have. A new folder or link
// is always worth remembering, since there are few of them and many paths lead through each.
pub inline fn NameCache.offer_new(edit self, folder: FolderId, name: Name, node: Node) {
  proved require @lacks(folder, name.bytes)
  claim @has_learned(old self, Entry { folder, name: name.bytes, node })

  if node.kind != :file or @ring.has_room() { @add(folder, name, node) }
}

// Records that a name has changed its meaning.
pub fn NameCache.correct(edit self, folder: FolderId, name: Name, node: Node?) {
  claim @has_learned(old self, Entry { folder, name: name.bytes, node })

  if @find(folder, name) is some(at) {
    proof record_means(header_for(folder, node), folder, name, node)
    @ring.write(at, 0, header_for(folder, node))
  } else if node is some(found) {
    @offer_new(folder, name, found)
  } else if @ring.has_room() {
    @add(folder, name, none)
  }
}

pub fn NameCache.clear(edit self) {
  claim @is_empty()

  @ring.clear()
}

inline fn hash_of(folder: FolderId, own_hash: u64) -> u64 { stir(mix(own_hash, folder)) }

inline fn NameCache.find(edit self, folder: FolderId, name: Name) -> Size? {
  claim @has_no_more_than(old self)
  claim if result is some(at) {
    @ring.record_in(@ring.latest) is some(found)
      and found.at == at
      and found.bytes.size == header_size + name.bytes.size
      and entry_of(found.bytes).is_for(folder, name.bytes)
  } else {
    @lacks(folder, name.bytes)
  }

  @ring.find(hash_of(folder, name.hash), header_size + name.bytes.size, record => {
    record.load_le32(0) == folder and name.ends(record)
  })
}

fn NameCache.add(edit self, folder: FolderId, name: Name, node: Node?) {
  proved require @lacks(folder, name.bytes)
  claim @has_learned(old self, Entry { folder, name: name.bytes, node })

  proof record_means(header_for(folder, node), folder, name, node)
  @ring.add(hash_of(folder, name.hash), header_for(folder, node), name.bytes)
}

inline fn header_for(folder: FolderId, node: Node?) -> [u8; header_size] {
  var header = [u8(0); header_size]
  header.store_le32(0, folder)
  header.store_le32(id_at, node?.id else 0)
  header[kind_at] = if node is some(found) { u8(Int(found.kind)) } else { missing }
  header
}
