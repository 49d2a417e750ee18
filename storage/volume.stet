// A simulated volume: a tree of files, folders and links, which knows nothing of mounts or paths.
// Its table of nodes is in memory, and its names are in directory blocks on its disk.

import ../problem { Problem }
import ./block { NodeId, max_name_size }
import ./directory { Directory }
import ./disk { BlockCache, Disk, VolumeId }

pub const root_node: NodeId = 0

pub type Contents = file | folder(Directory) | link(List<u8>)

pub data Node {
  // A node's position is reused after it's removed, but its serial number never is.
  serial: Int,
  // The root is its own parent.
  parent: NodeId,
  contents: Contents,
}

pub type Volume { disk: Disk, nodes: List<Node>, last_serial: Int = 0 }

pub fn Volume.new(id: VolumeId) -> Volume {
  root = Node { serial: 0, parent: root_node, contents: :folder(Directory()) }
  Volume { disk: Disk(id), nodes: [root] }
}

pub fn Volume.node(self, id: NodeId) -> read Node { @nodes[id] }

pub fn Volume.has(self, id: NodeId, serial: Int) -> Bool { @nodes.get(id)?.serial == serial }

pub fn Volume.lookup(self, edit cache: BlockCache, folder: NodeId, name: [u8]) -> NodeId? {
  @nodes[folder].directory().find(@disk, edit cache, name)
}

pub fn Volume.names(self, edit cache: BlockCache, folder: NodeId) -> List<List<u8>> {
  @nodes[folder].directory().names(@disk, edit cache)
}

pub fn Volume.create(
  edit self,
  edit cache: BlockCache,
  folder: NodeId,
  name: [u8],
  take contents: Contents,
) -> NodeId {
  check_name(name)
  if @lookup(edit cache, folder, name) is not none { fail Problem.exists }

  @last_serial += 1
  id = NodeId(@nodes.size)
  @nodes.push(Node { serial: @last_serial, parent: folder, contents })
  @add_name(edit cache, folder, name, id)
  id
}

fn Volume.add_name(edit self, edit cache: BlockCache, folder: NodeId, name: [u8], id: NodeId) {
  @nodes[folder].directory().insert(edit @disk, edit cache, name, id)
}

fn Node.directory(self) -> edit Directory {
  if edit @contents is :folder(directory) { directory } else { panic("only a folder has names") }
}

fn check_name(name: [u8]) {
  if name.is_empty() or name == "." or name == ".." or name.has('/') { fail Problem.bad_name }
  if name.size > max_name_size { fail Problem.name_too_long }
}
