// Joins volumes into one tree, and says how to move around it. Nothing here reads a block.

import ../problem { Problem }
import ../storage/block { NodeId }
import ../storage/volume { Node, Volume, root_node }

// A position in the tree. It's only good until the tree next changes, so callers get a Place.
pub data Spot { node: NodeId }

// A file, folder or link. It stays the same when that's renamed.
pub type Place { spot: Spot, node_serial: Int }

pub Place is Equal

pub type Namespace { volumes: List<Volume> }

pub fn Namespace.new() -> Namespace { Namespace { volumes: [Volume(0)] } }

pub fn Namespace.root(self) -> Spot { Spot { node: root_node } }

pub fn Namespace.volume(self, _spot: Spot) -> edit Volume { @volumes[0] }

pub fn Namespace.node(self, spot: Spot) -> read Node { @volume(spot).node(spot.node) }

pub fn Namespace.link_target(self, spot: Spot) -> [u8]? {
  if @node(spot).contents is :link(target) { target } else { none }
}

pub fn Namespace.place(self, spot: Spot) -> Place {
  Place { spot, node_serial: @node(spot).serial }
}

pub fn Namespace.spot(self, place: Place) -> Spot {
  if not @volume(place.spot).has(place.spot.node, place.node_serial) { fail Problem.stale }
  place.spot
}

// Returns the folder that a caller's place stands for.
pub fn Namespace.folder(self, place: Place) -> Spot {
  spot = @spot(place)
  if not @node(spot).is_folder() { fail Problem.not_folder }
  spot
}

// Takes the step that `..` does.
pub fn Namespace.parent(self, spot: Spot) -> Spot { Spot { node: @node(spot).parent } }
