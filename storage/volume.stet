// The simulated volumes. Each is a tree of files, folders and links, which knows nothing of paths.
// Their tables of nodes are in memory, and their names are in directory blocks on the disk.
//
// This file has the tables, the ways to read them, and the small steps that the changes share. Each
// kind of change has a part of its own.

part volume_climbing, volume_making, volume_removing, volume_renaming, volume_dropping
part volume_proofs

import ../problem { Problem }
import ./cache { Cache }
import ./directory { Directory }
import ./files { Files }
import ./groups { Groups }
import ./ledger { Ledger, Stage }
import ./lineage { Lineage, leaf_changes_nothing, move_parts_no_more, within_all_above }
import ./name { Name, max_name_size }
import ./node { FolderId, LinkId, Node, VolumeId, no_folder }
import ./positions_proofs { has_no_repeats }

// A node, with the folder and the name that it was found under.
pub data Entry { folder: FolderId, name: Name, node: Node }

// Counts the changes to all the volumes.
pub type Time = u64

// All that a walk needs to pass through a folder. The rest is kept apart, so that more of these fit
// in the processor's cache.
type Folder {
  directory: Directory = Directory(),
  // A volume's root is its own parent, and so is a folder that was removed.
  parent: FolderId,
  // One of the mounts on this folder, or 0 if there are none.
  cover: u32 = 0,
}

// What's counted here is also listed: subfolders in `by_parent`, and mounts in tree/namespace.stet.
// Both forms are needed. A count is proved to be exact, so the proofs can rest on its being zero
// when a folder goes. Only a list can say which they are, but the lists are only tested.
type FolderDetails {
  serial: Int,
  volume: VolumeId,
  // When a name was last added or removed.
  changed_at: Time = 0,
  // It can't be removed while there are any.
  subfolders: u32 = 0,
  // How many mounts are on this folder. It can't be removed or renamed while there are any.
  mounts_on: u32 = 0,
  // How many mounts have this folder as their top. It can't be removed while there are any.
  mounts_of: u32 = 0,
}

// A short target is kept in the link itself, which saves a walk one wait for memory.
const short_target_size = 30

type Target = short(u8, [u8; short_target_size]) | long(List<u8>)

type Link { serial: Int, volume: VolumeId, folder: FolderId, target: Target }

// What the tables keep of a volume. A caller's `Volume` is just its position and its generation.
//
// A node's position is reused after it's removed, but its serial number never is. Serial numbers
// are counted for each volume, so it takes both to identify a node. A volume's position is reused
// after it's dropped, and `generation` counts those that had it before.
type StoredVolume {
  root: FolderId,
  files: Files = Files(),
  last_serial: Int = 0,
  generation: Int = 0,
}

// When any of a volume's names last changed, and when its shape did. That's a change that can turn
// a walk aside before its last name: a folder or a link that goes or moves, or a mount on a folder.
type History { changed_at: Time = 0, reshaped_at: Time = 0 }

// No place has this serial number.
const removed = -1

pub type Volumes {
  volumes: List<StoredVolume> = [],
  folders: List<Folder> = [],
  details: List<FolderDetails> = [],
  // The folders that each `subfolders` counts, so that looking for mounts below one costs no reads.
  by_parent: Groups = Groups(),
  links: List<Link> = [],
  vacant_volumes: List<VolumeId> = [],
  vacant_folders: List<FolderId> = [],
  vacant_links: List<LinkId> = [],
  histories: List<History> = [],
  pub readonly clock: Time = 0,
  pub readonly lineage: ProofOnly<Lineage> = proof_only(Lineage.new()),
}
  claim @details.size == @folders.size and @lineage.parents.size == @folders.size
  claim @folders.size <= no_folder and @histories.size == @volumes.size
  // The folders' parents are those of a lineage, which can't have a cycle.
  claim every id, folder in @folders {
    @lineage.parents[id] == if folder.parent == id { none } else { some(folder.parent) }
  }
  claim every id, own in @details { own.subfolders == @lineage.parents.count_of(FolderId(id)) }
  // Each volume is one tree.
  claim every id, volume in @volumes {
    volume.last_serial >= 0
      and volume.generation >= 0
      and is_live(@details, id, volume.root)
      and @folders[volume.root].parent == volume.root
  }
  claim every id, own in @details {
    parent = @folders[id].parent
    if own.serial == removed {
      parent == id
    } else {
      own.volume < @volumes.size
        and is_live(@details, own.volume, parent)
        and (parent != id or @volumes[own.volume].root == id)
    }
  }
  // Only a removed node's position is reused, and only once.
  claim every id in @vacant_folders { id < @details.size and @details[id].serial == removed }
  claim every id in @vacant_links { id < @links.size and @links[id].serial == removed }
  claim has_no_repeats(@vacant_folders) and has_no_repeats(@vacant_links)
  claim every link in @links {
    if link.serial == removed { link.folder == no_folder }
  }
  // No serial number is given twice.
  claim every volume: VolumeId, node: Node {
    if @standing(volume, node) is some(own) { own.serial <= @last_serial(volume) }
  }
  claim every method { @keeps_identities(old self) }
  // Every change marks what it changed, which is all that tells a remembered path that it's stale.
  claim every method { @follows(old self) }

pub fn Volumes.new() -> Volumes { Volumes {} }

pub fn Volumes.add(edit self) -> VolumeId {
  claim @keeps_mounts(old self) and @keeps_lines(old self)

  if @vacant_volumes.pop() is some(vacant) { return vacant }
  (volume, root) = (VolumeId(@volumes.size), @grow_folders())
  (@details[root].serial, @details[root].volume) = (0, volume)
  @volumes.push(StoredVolume { root })
  @histories.push(History {})
  volume
}

pub fn Volumes.root(self, volume: VolumeId) -> FolderId {
  claim @is_folder(volume, result)

  @volumes[volume].root
}

pub fn Volumes.generation(self, volume: VolumeId) -> Int {
  claim result == @generation_of(volume)

  @volumes[volume].generation
}

pub fn Volumes.parent(self, folder: FolderId) -> FolderId { @folders[folder].parent }

pub spec fn Volumes.parent_of(self, folder: FolderId) -> FolderId? { @folders.get(folder)?.parent }

pub fn Volumes.cover(self, folder: FolderId) -> u32 { @folders[folder].cover }

// Whether a mount is on a node, wherever that shows.
pub fn Volumes.is_mount_point(self, node: Node) -> Bool {
  node.kind == :folder and @details[node.id].mounts_on > 0
}

// Whether a mount is on a folder or shows it.
fn Volumes.has_mounts(self, folder: FolderId) -> Bool {
  @details[folder].mounts_on > 0 or @details[folder].mounts_of > 0
}

pub inline fn Volumes.target(self, link: LinkId) -> [u8] {
  claim result == @target_of(link)

  match @links[link].target {
    :short(size, bytes) => bytes[..size]
    :long(bytes) => bytes
  }
}

pub fn Volumes.now(self) -> Time { @clock }

pub fn Volumes.reshaped_at(self, volume: VolumeId) -> Time { @histories[volume].reshaped_at }

// Whether a folder has gained or lost a name. Its volume's time is quicker to get, so it's first.
pub inline fn Volumes.has_changed(self, volume: VolumeId, folder: FolderId, since: Time) -> Bool {
  @histories[volume].changed_at > since and @details[folder].changed_at > since
}

// Returns the folder that a file or a link is in, or a folder itself.
pub inline fn Volumes.nearest_folder(self, volume: VolumeId, node: Node) -> FolderId {
  match node.kind {
    :file => @volumes[volume].files.folder(node.id)
    :folder => node.id
    :link => @links[node.id].folder
  }
}

pub inline fn Volumes.serial(self, volume: VolumeId, node: Node) -> Int {
  match node.kind {
    :file => @volumes[volume].files.serial(node.id)
    :folder => @details[node.id].serial
    :link => @links[node.id].serial
  }
}

pub inline fn Volumes.has(self, volume: VolumeId, node: Node, serial: Int) -> Bool {
  claim result == (@standing(volume, node)?.serial == serial)

  if serial == removed and node.kind != :file { return false }
  match node.kind {
    :file => @volumes[volume].files.has(node.id, serial)
    :folder => @details.get(node.id) is some(own) and own.serial == serial and own.volume == volume
    :link => @links.get(node.id) is some(own) and own.serial == serial and own.volume == volume
  }
}

// Returns what a name stands for. That's checked against the table of nodes, so not even a wrong
// block could lead a confined walk out of its root, or let a change make a cycle.
pub inline fn Volumes.lookup(
  self,
  edit cache: Cache,
  volume: VolumeId,
  folder: FolderId,
  name: Name,
) -> Node? {
  proved require @is_folder(volume, folder)
  claim if result is some(node) { @is_child(volume, node, folder) }
  claim cache.ledger().has_names_of(old cache.ledger())
  claim if cache.ledger().is_honored { result == cache.ledger().names.get(folder, name.bytes) }

  node = try cache.find(@folders[folder].directory, folder, name)
  is_child = match node.kind {
    :file => @volumes[volume].files.folder(node.id) == folder
    :folder => @parent(node.id) == folder and node.id != folder
    :link => @links[node.id].folder == folder and @links[node.id].volume == volume
  }

  if not is_child { panic("a folder names a node that isn't its child") }
  node
}

pub fn Volumes.names(self, edit cache: Cache, folder: FolderId) -> List<List<u8>> {
  cache.list(@folders[folder].directory)
}

// Records that a mount shows the folder `top` in place of `point`, which is in `volume`.
pub fn Volumes.add_mount(edit self, mount: u32, top: FolderId, volume: VolumeId, point: FolderId) {
  claim @has_counted(old self, top, point, 1) and @cover_of(point) == mount
  claim @is_reshaped(volume, since: old @clock)

  @note_reshaping(volume)
  @details[top].mounts_of += 1
  @details[point].mounts_on += 1
  @folders[point].cover = mount
}

// The point's cover may now name a mount that's gone, if there are others on it.
pub fn Volumes.remove_mount(edit self, top: FolderId, volume: VolumeId, point: FolderId) {
  claim @has_counted(old self, top, point, -1)
  claim @mounts_on(point) == 0 or @cover_of(point) == (old self).cover_of(point)
  claim @is_reshaped(volume, since: old @clock)

  @note_reshaping(volume)
  @details[top].mounts_of -= 1
  @details[point].mounts_on -= 1
  if @details[point].mounts_on == 0 { @folders[point].cover = 0 }
}

pub inline fn checked_name(bytes: [u8]) -> Name {
  if bytes.is_empty() or bytes == "." or bytes == ".." or bytes.has('/') { fail Problem.bad_name }
  if bytes.size > max_name_size { fail Problem.name_too_long }
  Name(bytes)
}

fn removed_link() -> Link {
  Link { serial: removed, volume: 0, folder: no_folder, target: :long([]) }
}

fn Volumes.write_name(edit self, edit cache: Cache, folder: FolderId, name: Name, node: Node) {
  claim @has_tables_of(old self)
  claim cache.ledger().has_names_of((old cache.ledger()).after_writing(folder, name.bytes, node))

  vacancy =
    cache.vacancy_for(@folders[folder].directory, folder, name) else panic("the new name is taken")
  cache.insert(edit @folders[folder].directory, vacancy, folder, name, node)
}

fn Volumes.erase_name(edit self, edit cache: Cache, folder: FolderId, name: Name) {
  claim @has_tables_of(old self)
  claim identical(cache.ledger(), (old cache.ledger()).after_writing(folder, name.bytes, none))

  cache.remove(edit @folders[folder].directory, folder, name)
}

fn Volumes.note_change(edit self, volume: VolumeId, folder: FolderId) {
  claim @has_tables_of(old self) and @is_changed(volume, folder, since: old @clock)

  @clock += 1
  @histories[volume].changed_at = @clock
  @details[folder].changed_at = @clock
}

fn Volumes.note_reshaping(edit self, volume: VolumeId) {
  claim @has_tables_of(old self) and @is_reshaped(volume, since: old @clock)

  @clock += 1
  @histories[volume].reshaped_at = @clock
}
