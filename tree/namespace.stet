// Joins volumes into one tree, and says how to move around it.

part namespace_proofs

import ../problem { Problem }
import ../storage/block { NodeId }
import ../storage/name_cache { VolumeId }
import ../storage/volume { Cache, Node, Volume, root_node }

type MountId = u32

// A position in the tree. A node that's mounted in two places has a spot in each. A spot is only
// good until the tree next changes, so callers get a Place.
pub data Spot { mount: MountId, node: NodeId }

// A file, folder or link, as seen through one mount. It stays the same when that's renamed.
pub type Place { spot: Spot, mount_serial: Int, node_serial: Int }

pub Place is Equal

pub spec fn spot_of(place: Place) -> Spot { place.spot }

// Shows the folder `top` of a volume in place of the folder `point`.
type Mount {
  // A mount's position is reused after it's unmounted, but its serial number never is.
  serial: Int,
  volume: VolumeId,
  top: NodeId,
  // Only the first mount, which is the base of the tree, has none.
  point: Spot?,
  // How many mounts have their points in this one.
  children: Size = 0,
}

pub type Namespace {
  volumes: List<Volume>,
  mounts: List<Mount?>,
  vacant: List<MountId> = [],
  // Each point has one mount. A second one in the same place goes on the first one's top.
  mount_at: Map<Spot, MountId> = Map(),
  last_serial: Int = 0,
}

const base = Spot { mount: 0, node: root_node }

pub fn Namespace.new() -> Namespace {
  Namespace {
    volumes: [Volume(0)],
    mounts: [Mount { serial: 0, volume: 0, top: root_node, point: none }],
  }
}

pub fn Namespace.root(self) -> Spot { @through_mounts(base) }

pub fn Namespace.volume_id(self, spot: Spot) -> VolumeId { @mount(spot).volume }

pub fn Namespace.volume(self, spot: Spot) -> edit Volume { @volumes[@volume_id(spot)] }

pub fn Namespace.node(self, spot: Spot) -> read Node { @volume(spot).node(spot.node) }

pub fn Namespace.link_target(self, spot: Spot) -> [u8]? {
  if @node(spot).contents is :link(target) { target } else { none }
}

pub fn Namespace.place(self, spot: Spot) -> Place {
  Place { spot, mount_serial: @mount(spot).serial, node_serial: @node(spot).serial }
}

pub fn Namespace.spot(self, place: Place) -> Spot {
  spot = place.spot
  is_mounted = spot.mount < @mounts.size and @mounts[spot.mount]?.serial == place.mount_serial
  if not is_mounted or not @volume(spot).has(spot.node, place.node_serial) { fail Problem.stale }

  // A rename through another mount may have moved the node out from under this one's top. Parent
  // steps from there would miss the top, and wander over the rest of the volume.
  if not @volume(spot).is_within(spot.node, @mount(spot).top) { fail Problem.stale }
  spot
}

// Returns the folder that a caller's place stands for.
pub fn Namespace.folder(self, place: Place) -> Spot {
  claim if succeeds { @contains(spot_of(place), result) }

  spot = @spot(place)
  if not @node(spot).is_folder() { fail Problem.not_folder }
  @through_mounts(spot)
}

// Returns the spot of a node that a lookup found in a folder. Checking it here means that not even
// a wrong block or a wrong remembered name could lead a confined walk out of its root.
pub fn Namespace.child(self, folder: Spot, node: NodeId) -> Spot {
  claim @contains(folder, result)

  spot = Spot { ..folder, node }
  if @above(spot) != folder { panic("a folder names a node that isn't its child") }
  spot
}

// Returns what shows at a folder: the top of the last mount on it, or else the folder itself.
pub fn Namespace.through_mounts(self, folder: Spot) -> Spot {
  claim @contains(folder, result)

  var at = folder
  for _ in 0..@mounts.size {
    if @node(at).mounts_on == 0 { return at }
    id = @mount_at.get(at) else return at
    top = Spot { mount: id, node: @mount_by_id(id).top }
    if @above(top) != at { panic("a mount is listed at a point that isn't its own") }
    proof step_down(self, at, top)
    at = top
  }

  panic("the mounts form a cycle")
}

// Takes the step that `..` does, which goes nowhere from `root`. From a mount's top, it leads to
// the parent of the mount's point.
pub fn Namespace.parent(self, folder: Spot, root: Spot) -> Spot {
  claim if @contains(root, folder) { @contains(root, result) }

  var at = folder
  for _ in 0..@mounts.size {
    if at == root { return root }
    up = @above(at) else return folder
    proof step_up(self, root, at, up)
    if at.node != @mount(at).top { return @through_mounts(up) }
    at = up
  }

  panic("the mounts form a cycle")
}

// Whether a spot is `root` or is somewhere below it.
pub fn Namespace.is_inside(self, spot: Spot, root: Spot) -> Bool {
  claim if result { @contains(root, spot) }

  var at = spot
  while at != root {
    up = @above(at) else return false
    proof step_down(self, up, at)
    at = up
  }

  true
}

// Returns what a spot hangs from: the point if it's a mount's top, and otherwise its folder.
fn Namespace.above(self, spot: Spot) -> Spot? {
  claim result == @hangs_from(spot)

  mount = @mount(spot)
  if spot.node == mount.top { mount.point } else { Spot { ..spot, node: @node(spot).parent } }
}

pub fn Namespace.add_volume(edit self) -> VolumeId {
  id = VolumeId(@volumes.size)
  @volumes.push(Volume(id))
  id
}

// Mounts a folder of a volume on a folder that has no mount, and returns the new mount's top.
pub fn Namespace.attach(edit self, volume: VolumeId, top: NodeId, point: Spot) -> Spot {
  require not @mount_at.has(point)

  @last_serial += 1
  id = @vacant.pop() else { @grow() }
  @mounts[id] = Mount { serial: @last_serial, volume, top, point }
  @mount_at[point] = id
  @mount(point).children += 1
  @volume(point).count_mounts_on(point.node, 1)
  @volumes[volume].count_mounts_of(top, 1)
  Spot { mount: id, node: top }
}

pub fn Namespace.detach(edit self, top: Spot) {
  mount = @mount(top)
  if top.node != mount.top { fail Problem.not_mounted }
  point = mount.point else fail Problem.not_mounted
  if mount.children > 0 { fail Problem.busy }

  @volume(point).count_mounts_on(point.node, -1)
  @volume(top).count_mounts_of(top.node, -1)
  @mount(point).children -= 1
  _ = @mount_at.swap_remove(point)
  @mounts[top.mount] = none
  @vacant.push(top.mount)
}

pub fn Namespace.rename(
  edit self,
  edit cache: Cache,
  from: Spot,
  name: [u8],
  to: Spot,
  new_name: [u8],
) {
  if from.mount != to.mount { fail Problem.crosses_mounts }
  moved = Spot { ..from, node: @volume(from).existing(edit cache, from.node, name) }
  if @would_strand_a_mount(moved, to.node) { fail Problem.busy }
  @volume(from).rename(edit cache, from.node, name, to.node, new_name)
}

// Whether a move would take a mount's point out from under the top of the mount that it's in. No
// path could then reach the inner mount, so neither of the two could be unmounted.
fn Namespace.would_strand_a_mount(self, moved: Spot, new_parent: NodeId) -> Bool {
  volume = @volume(moved)
  @node(moved).is_folder() and @mount_at.any((point, _) => {
    top = @mount(point).top
    @volume_id(point) == @volume_id(moved)
      and volume.is_within(point.node, moved.node)
      and not volume.is_within(top, moved.node)
      and not volume.is_within(new_parent, top)
  })
}

fn Namespace.mount(self, spot: Spot) -> edit Mount { @mount_by_id(spot.mount) }

fn Namespace.mount_by_id(self, id: MountId) -> edit Mount {
  @mounts[id] else panic("a spot outlived its mount")
}

fn Namespace.grow(edit self) -> MountId {
  @mounts.push(none)
  MountId(@mounts.size - 1)
}
