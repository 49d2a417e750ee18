// What it means for one spot to be inside another, and the lemmas that carry that along a walk.

part of namespace

// Whether climbing from a spot reaches `root`. Every spot contains itself.
pub spec fn Namespace.contains(self, root: Spot, spot: Spot) -> Bool {
  any steps: Steps { @ancestor(spot, steps.count) == root }
}

spec data Steps { count: Int }

spec fn Namespace.ancestor(self, spot: Spot, steps: Int) -> Spot? {
  if steps <= 0 { spot } else { @ancestor(try @hangs_from(spot), steps - 1) }
}

// A mount's top hangs from the mount's point, and anything else from its folder.
spec fn Namespace.hangs_from(self, spot: Spot) -> Spot? {
  mount = try (try @mounts.get(spot.mount))
  if spot.folder == mount.top { return mount.point }
  Spot { ..spot, folder: try @volumes.parent_of(spot.folder) }
}

// A folder's own spot, or that of the folder that a file or a link is in.
pub spec fn Namespace.spot_of(self, place: Place) -> Spot {
  Spot { mount: place.mount, folder: @volumes.nearest_folder(@volume_id(place.mount), place.node) }
}

pub spec fn Namespace.holds(self, root: Place, place: Place) -> Bool {
  @contains(@spot_of(root), @spot_of(place))
}

pub spec fn Place.is_file(self) -> Bool { @node.kind == :file }

// Like `contains`, but with a limit on the steps, so that a test can evaluate it.
pub spec fn Namespace.reaches(self, root: Spot, spot: Spot, max_steps: Int) -> Bool {
  spot == root
    or (max_steps > 0 and @hangs_from(spot) is some(up) and @reaches(root, up, max_steps - 1))
}

pub proof fn contains_itself(space: Namespace, spot: Spot) { claim space.contains(spot, spot) }

proof fn step_down(space: Namespace, spot: Spot, child: Spot) {
  require space.hangs_from(child) == spot
  claim space.contains(spot, child)
}

proof fn step_up(space: Namespace, root: Spot, spot: Spot, up: Spot) {
  require spot != root, space.hangs_from(spot) == up
  claim if space.contains(root, spot) { space.contains(root, up) }
}

pub proof fn transitive(space: Namespace, outer: Spot, middle: Spot, inner: Spot) {
  about space.contains(outer, middle), space.contains(middle, inner)
  claim if space.contains(outer, middle) and space.contains(middle, inner) {
    space.contains(outer, inner)
  }

  prove every lower: Steps, upper: Steps {
    if space.ancestor(inner, lower.count) == middle
        and space.ancestor(middle, upper.count) == outer {
      space.contains(outer, inner)
    }
  } by {
    climbs_add(space, inner, middle, max(lower.count, 0), max(upper.count, 0))
  }
}

proof fn climbs_add(space: Namespace, spot: Spot, middle: Spot, first: Int, second: Int) {
  require first >= 0, second >= 0, space.ancestor(spot, first) == middle
  claim space.ancestor(spot, first + second) == space.ancestor(middle, second)

  if first > 0 and space.hangs_from(spot) is some(up) {
    climbs_add(space, up, middle, first - 1, second)
  }
}
