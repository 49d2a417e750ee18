// Remembers how whole walks ended, so that a busy path takes one lookup and not one for each name.
//
// No change has to find the records that it spoils. A record says when it was made and what it
// relies on, and is ignored if any of that has changed since:
// - The shape of each volume on its trail, which is its folders, its links and the mounts on it.
// - The names in the folder where it ended, which decide whether a file is there or is missing.

import ../storage/disk { Capacity }
import ../storage/name { mix }
import ../storage/node { FolderId, Kind, Node, VolumeId }
import ../storage/ring { Ring }
import ./namespace { Namespace, Place }
import ./trail { Trail, max_volumes }
import ./walk { LastLink, is_absolute }

// The offsets in a record. Its key comes first, apart from the path.
const root_at = 0
const start_at = 8
const form_at = 16
const outcome_at = 18
const offset_at = 19
const folder_at = 20
const time_at = 24
const volumes_at = 32
const place_at = volumes_at + 4 * max_volumes
const path_at = place_at + 16

// The outcome is the kind of the node that was found, or this.
const missing = 3

// A longer path is walked each time.
const max_path_size = 255

// The ring has this much room for each of the names that the tree was asked to remember.
const usual_record_size = 128

// The start of a path is hashed and compared as this many words, which overlap if it's short. That
// needs no branch, where a loop's end would be mispredicted.
const head_words = 8

pub type Key { root: u64, start: u64, form: u16, path: [u8], head: [u64; head_words], hash: u64 }

// The place that a walk found, or else the folder that lacks the name at an offset in the path.
pub data Ending { place: Place, missing_at: Size? = none }

// What the cache has for a key. If it's worth remembering, a fresh walk's ending should be offered.
pub type Lookup = known(Ending) | worth_remembering | unknown

pub type PathCache { ring: Ring, is_enabled: Bool }

pub fn PathCache.new(capacity: Capacity) -> PathCache {
  ring = Ring(capacity, usual_record_size, path_at + max_path_size, buckets: capacity.ceil_div(4))
  PathCache { ring, is_enabled: capacity > 0 }
}

// Returns a walk's key, if it can have one. Its places needn't have been checked, since only a walk
// that began is remembered, and a change that makes one stale also spoils the record.
pub inline fn PathCache.key(
  self,
  root: Place?,
  start: Place,
  path: [u8],
  last_link: LastLink,
) -> Key? {
  from path

  if not @is_enabled or path.size == 0 or path.size > max_path_size { return none }
  root_word = if root is some(place) { try word_for(place) } else { 0 }
  start_word = (try word_for(start)) * u64(Int(not is_absolute(path)))
  form = u16(path.size * 4 + Int(root is none) * 2 + Int(last_link))

  head = if path.size >= 8 { head_of(path) } else { [path.load_le64_padded(); head_words] }
  var hash = mix(root_word, start_word.rotate_left(16) ^ form)
  for k in 0..head_words by 2 { hash = hash.rotate_left(7) +% mix(head[k], head[k + 1]) }
  for at in 8 * head_words..path.size by 8 {
    hash = mix(hash, path.load_le64(min(at, path.size - 8)))
  }

  Key { root: root_word, start: start_word, form, path, head, hash }
}

pub inline fn PathCache.get(edit self, space: Namespace, key: Key) -> Lookup {
  at = @find(key) else {
    return if @ring.is_repeat(key.hash) { :worth_remembering } else { :unknown }
  }

  record = @ring.record(at, path_at)
  if not is_current(record, space) { return :worth_remembering }

  (outcome, offset) = (record[outcome_at], record[offset_at])
  kind = if outcome == missing { Kind.folder } else { Kind.all[outcome] }
  place = Place {
    mount: record.load_le32(place_at),
    node: Node { kind, id: record.load_le32(place_at + 4) },
    mount_serial: record.load_le32(place_at + 8),
    node_serial: record.load_le32(place_at + 12),
  }

  :known(Ending { place, missing_at: if outcome == missing { offset } else { none } })
}

// Remembers how a walk has just ended, in `folder`, if a record can hold that.
pub fn PathCache.offer(
  edit self,
  space: Namespace,
  key: Key,
  trail: Trail,
  folder: FolderId,
  ending: Ending,
) {
  place = ending.place
  serials = word_for(place) else return
  volumes = trail.volumes(space, place.mount) else return
  at = @find(key) else @ring.add(key.hash, key.record_size()) else return

  edit record = @ring.record(at, key.record_size())
  record.store_le64(root_at, key.root)
  record.store_le64(start_at, key.start)
  record.store_le16(form_at, key.form)
  record[outcome_at] = if ending.missing_at is none { u8(Int(place.node.kind)) } else { missing }
  record[offset_at] = u8(ending.missing_at else 0)
  record.store_le32(folder_at, folder)
  record.store_le64(time_at, space.volumes.now())
  for k, volume in volumes { record.store_le32(volumes_at + 4 * k, volume) }
  record.store_le32(place_at, place.mount)
  record.store_le32(place_at + 4, place.node.id)
  record.store_le64(place_at + 8, serials)
  record.store_le64(path_at, key.head[0])
  record[path_at..path_at + key.path.size].copy_from(key.path)
}

pub fn PathCache.clear(edit self) { @ring.clear() }

// A place's two serial numbers identify it. A record has four bytes for each, so a place with a
// larger one isn't remembered.
inline fn word_for(place: Place) -> u64? {
  (mount, node) = (u64.wrap(place.mount_serial), u64.wrap(place.node_serial))
  if (mount | node) >> 32 == 0 { (node <<% 32) | mount } else { none }
}

inline fn head_of(path: [u8]) -> [u64; head_words] {
  require path.size >= 8

  var words = [u64(0); head_words]
  for k in 0..head_words { words[k] = path.load_le64(min(8 * k, path.size - 8)) }
  words
}

// A path of less than a word is padded with zeros.
fn Key.record_size(self) -> Size { path_at + max(@path.size, 8) }

inline fn PathCache.find(edit self, key: Key) -> Size? {
  @ring.find(key.hash, key.record_size(), record => {
    var difference =
      (record.load_le64(root_at) ^ key.root) | (record.load_le64(start_at) ^ key.start)
    difference |= record.load_le16(form_at) ^ key.form
    head = head_of(record[path_at..])
    for k in 0..head_words { difference |= head[k] ^ key.head[k] }
    difference == 0 and (key.path.size <= 8 * head_words or record[path_at..] == key.path)
  })
}

inline fn is_current(record: [u8], space: Namespace) -> Bool {
  time = record.load_le64(time_at)
  var reshaped_at = space.volumes.reshaped_at(0)
  for k in 0..max_volumes {
    reshaped_at = max(reshaped_at, space.volumes.reshaped_at(volume_of(record, k)))
  }

  // A walk that found a folder or a link relies on nothing but shapes.
  reshaped_at <= time
    and (not space.volumes.has_changed(
      volume_of(record, 0),
      record.load_le32(folder_at),
      since: time,
    )
      or record[outcome_at] == Int(Kind.folder)
      or record[outcome_at] == Int(Kind.link))
}

fn volume_of(record: [u8], k: Size) -> VolumeId { record.load_le32(volumes_at + 4 * k) }
