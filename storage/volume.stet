// A simulated volume: a tree of files, folders and links, which knows nothing of paths.
// Its table of nodes is in memory, and its names are in directory blocks on its disk.

import ../problem { Problem }
import ./block { NodeId }
import ./directory { Directories, Directory }
import ./name { Name, max_name_size }
import ./name_cache { Key, NameCache, VolumeId }

pub const root_node: NodeId = 0

pub type Contents = file | folder(Directory) | link(List<u8>)

pub data Node {
  // A node's position is reused after it's removed, but its serial number never is.
  serial: Int,
  // The root is its own parent.
  parent: NodeId,
  contents: Contents,
  // How many mounts are on this folder. It can't be removed or renamed while there are any.
  mounts_on: Size = 0,
  // How many mounts have this folder as their top. It can't be removed while there are any.
  mounts_of: Size = 0,
}

// The disk that a tree's volumes share, and the names that are remembered from it.
pub data Cache { names: NameCache, directories: Directories }

pub type Volume { id: VolumeId, nodes: List<Node>, vacant: List<NodeId> = [], last_serial: Int = 0 }

pub fn Volume.new(id: VolumeId) -> Volume {
  root = Node { serial: 0, parent: root_node, contents: :folder(Directory()) }
  Volume { id, nodes: [root] }
}

pub fn Volume.node(self, id: NodeId) -> read Node { @nodes[id] }

pub spec fn Volume.parent_of(self, id: NodeId) -> NodeId? { @nodes.get(id)?.parent }

pub fn Volume.has(self, id: NodeId, serial: Int) -> Bool { @nodes.get(id)?.serial == serial }

pub fn Volume.lookup(self, edit cache: Cache, folder: NodeId, name: [u8]) -> NodeId? {
  require name.size <= max_name_size

  directory = @nodes[folder].directory()
  if directory.is_empty() { return none }  // This answer is free, so it isn't worth a slot.

  key = @key(folder, name)
  match cache.names.get(key) {
    some(:found(id)) => id
    some(:missing) => none
    none => {
      found = cache.directories.find(directory, Name(name))
      cache.names.set(key, if found is some(id) { :found(id) } else { :missing })
      found
    }
  }
}

pub fn Volume.names(self, edit cache: Cache, folder: NodeId) -> List<List<u8>> {
  var names = List<List<u8>>()
  cache.directories.list(@nodes[folder].directory(), edit names)
  names
}

pub fn Volume.create(
  edit self,
  edit cache: Cache,
  folder: NodeId,
  name: [u8],
  take contents: Contents,
) -> NodeId {
  check_name(name)
  if @lookup(edit cache, folder, name) is not none { fail Problem.exists }

  @last_serial += 1
  id = @vacant.pop() else { @grow() }
  @nodes[id] = Node { serial: @last_serial, parent: folder, contents }
  @add_name(edit cache, folder, name, id)
  id
}

pub fn Volume.remove(edit self, edit cache: Cache, folder: NodeId, name: [u8]) {
  id = @existing(edit cache, folder, name)
  if @nodes[id].mounts_on > 0 or @nodes[id].mounts_of > 0 { fail Problem.busy }
  if @nodes[id].contents is :folder(directory) and not directory.is_empty() {
    fail Problem.not_empty
  }

  @remove_name(edit cache, folder, name)
  @nodes[id] = vacant_node()
  @vacant.push(id)
}

// Moves a name, and replaces whatever has the new one, by the rules of POSIX.
pub fn Volume.rename(
  edit self,
  edit cache: Cache,
  folder: NodeId,
  name: [u8],
  new_folder: NodeId,
  new_name: [u8],
) {
  id = @existing(edit cache, folder, name)
  check_name(new_name)
  if new_folder == folder and new_name == name { return }
  if @nodes[id].mounts_on > 0 { fail Problem.busy }

  is_folder = @nodes[id].is_folder()
  if is_folder and @is_within(new_folder, id) { fail Problem.into_itself }
  if @lookup(edit cache, new_folder, new_name) is some(replaced) {
    if @nodes[replaced].is_folder() != is_folder {
      fail if is_folder { Problem.not_folder } else { Problem.is_folder }
    }

    // This is the last step that can fail, and the first that changes anything.
    @remove(edit cache, new_folder, new_name)
  }

  @remove_name(edit cache, folder, name)
  @add_name(edit cache, new_folder, new_name, id)
  @nodes[id].parent = new_folder
}

pub fn Volume.count_mounts_on(edit self, id: NodeId, change: Int) { @nodes[id].mounts_on += change }

pub fn Volume.count_mounts_of(edit self, id: NodeId, change: Int) { @nodes[id].mounts_of += change }

// Whether a node is `top` or is somewhere below it.
pub fn Volume.is_within(self, id: NodeId, top: NodeId) -> Bool {
  if top == root_node { return true }
  var at = id
  while at != top and at != root_node { at = @nodes[at].parent }
  at == top
}

pub fn Volume.existing(self, edit cache: Cache, folder: NodeId, name: [u8]) -> NodeId {
  check_name(name)
  @lookup(edit cache, folder, name) else fail Problem.missing
}

pub fn Node.is_folder(self) -> Bool { @contents is :folder(_) }

fn Volume.grow(edit self) -> NodeId {
  @nodes.push(vacant_node())
  NodeId(@nodes.size - 1)
}

// No place has this serial number.
fn vacant_node() -> Node { Node { serial: -1, parent: root_node, contents: :file } }

// Every change to a folder goes through add_name or remove_name, which keep the remembered answer
// right. So by the time a folder is removed, all that's remembered of it is that names are missing,
// and that's true of the next folder to get its node too.
fn Volume.add_name(edit self, edit cache: Cache, folder: NodeId, name: [u8], id: NodeId) {
  cache.directories.insert(edit @nodes[folder].directory(), Name(name), id)
  cache.names.set(@key(folder, name), :found(id))
}

fn Volume.remove_name(edit self, edit cache: Cache, folder: NodeId, name: [u8]) {
  cache.directories.remove(edit @nodes[folder].directory(), Name(name))
  cache.names.set(@key(folder, name), :missing)
}

fn Volume.key(self, folder: NodeId, name: [u8]) -> Key {
  from name

  Key { volume: @id, folder, name }
}

fn Node.directory(self) -> edit Directory {
  if edit @contents is :folder(directory) { directory } else { panic("only a folder has names") }
}

fn check_name(name: [u8]) {
  if name.is_empty() or name == "." or name == ".." or name.has('/') { fail Problem.bad_name }
  if name.size > max_name_size { fail Problem.name_too_long }
}
