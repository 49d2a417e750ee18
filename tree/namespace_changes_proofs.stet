// What every change to the tree keeps, and what stays as it was in the volumes that a change hasn't
// reshaped. None of this is compiled.

part of namespace

// A place is the file that it was until it's gone, and then it's gone for good. A file is known by
// its volume, and by the kind and the serial number in its place. A dropped volume is gone for good
// too.
pub spec fn Namespace.keeps_places(self, before: Namespace) -> Bool {
  @volumes.keeps_dropped(before.volumes) and every place: Place {
    (if before.is_gone(place) { @is_gone(place) })
      and if before.is_present(place) and not @is_gone(place) {
        @is_present(place)
          and @graft(place.mount) == before.graft(place.mount)
          and @standing_of(place)?.target == before.standing_of(place)?.target
      }
  }
}

// The volumes have marked their changes, and a mount only comes or goes at a point whose volume is
// marked as reshaped.
pub spec fn Namespace.follows(self, before: Namespace) -> Bool {
  @volumes.follows(before.volumes)
    and (every id: MountId {
      if before.graft(id) is some(was) {
        @graft(id) == was or (was.point is some(point) and @is_reshaped_at(point, before))
      }
    })
    and every point: Spot {
      @mount_on(point) == before.mount_on(point) or @is_reshaped_at(point, before)
    }
}

pub spec fn Namespace.is_changed_at(self, spot: Spot, since: Time) -> Bool {
  @graft(spot.mount) is some(mount) and @volumes.is_changed(mount.volume, spot.folder, since)
}

spec fn Namespace.is_reshaped_at(self, point: Spot, before: Namespace) -> Bool {
  before.graft(point.mount) is some(outer)
    and @volumes.is_reshaped(outer.volume, since: before.volumes.clock)
}

// Whether a list has the volume of a mount, and of each mount that it's inside. The base volume
// doesn't have to be listed.
pub spec fn Namespace.is_listed(self, id: MountId, volumes: [VolumeId]) -> Bool {
  decreases @serial_of(id)

  @graft(id) is some(mount)
    and (mount.volume == 0 or volumes.has(mount.volume))
    and if mount.point is some(point) { @is_listed(point.mount, volumes) }
}

pub spec fn Namespace.has_shapes_from(self, since: Time, volumes: [VolumeId]) -> Bool {
  not @volumes.is_reshaped(0, since)
    and every volume in volumes { not @volumes.is_reshaped(volume, since) }
}

// Whether it came from `before` by changes that reshaped none of these volumes.
pub spec fn Namespace.spares(self, before: Namespace, volumes: [VolumeId]) -> Bool {
  @follows(before) and @has_shapes_from(before.volumes.clock, volumes)
}

pub proof fn mount_stays(before: Namespace, after: Namespace, volumes: [VolumeId], id: MountId) {
  require after.spares(before, volumes), before.is_listed(id, volumes)
  decreases before.serial_of(id)
  claim after.graft(id) == before.graft(id) and after.is_listed(id, volumes)
  claim before.graft(id) is some(mount)
    and not after.volumes.is_reshaped(mount.volume, since: before.volumes.clock)

  if before.graft(id)?.point is some(point) { mount_stays(before, after, volumes, point.mount) }
}

pub proof fn spot_stays(before: Namespace, after: Namespace, volumes: [VolumeId], spot: Spot) {
  require after.spares(before, volumes), before.is_listed(spot.mount, volumes), before.is_spot(spot)
  decreases before.volumes.lineage.rank(spot.folder)
  claim after.is_spot(spot) and after.hangs_from(spot) == before.hangs_from(spot)
  claim after.mount_on(spot) == before.mount_on(spot)
  claim after.standing_at(spot, spot.node()) == before.standing_at(spot, spot.node())

  mount_stays(before, after, volumes, spot.mount)
  prove after.standing_at(spot, spot.node()) == before.standing_at(spot, spot.node())
  if before.hangs_from(spot) is some(up) and up.mount == spot.mount {
    spot_stays(before, after, volumes, up)
  }
}

// A node stays in a folder, unless it's a file and that folder has changed.
pub proof fn node_stays(
  before: Namespace,
  after: Namespace,
  volumes: [VolumeId],
  spot: Spot,
  node: Node,
) {
  require after.spares(before, volumes),
    before.is_listed(spot.mount, volumes),
    before.is_in(spot, node)
  require node.kind != :file or not after.is_changed_at(spot, since: before.volumes.clock)
  claim after.is_in(spot, node) and after.standing_at(spot, node) == before.standing_at(spot, node)

  mount_stays(before, after, volumes, spot.mount)
}

pub proof fn stays_inside(
  before: Namespace,
  after: Namespace,
  volumes: [VolumeId],
  root: Spot,
  spot: Spot,
) {
  require after.spares(before, volumes), before.is_listed(spot.mount, volumes), before.is_spot(spot)
  require before.contains(root, spot)
  decreases (before.serial_of(spot.mount), before.volumes.lineage.rank(spot.folder))
  claim after.contains(root, spot) and before.is_listed(root.mount, volumes)

  spot_stays(before, after, volumes, spot)
  contains_itself(after, spot)
  if spot != root and before.hangs_from(spot) is some(up) {
    stays_inside(before, after, volumes, root, up)
    step_down(after, up, spot)
  }
}

// A list that has the mount that shows at a spot has the spot's own too.
pub proof fn shown_lists_its_point(space: Namespace, volumes: [VolumeId], spot: Spot) {
  decreases space.last_serial - space.serial_of(spot.mount)
  claim if space.is_listed(space.shown(spot).mount, volumes) {
    space.is_listed(spot.mount, volumes)
  }

  if space.mount_on(spot) is some(id) and space.graft(id) is some(mount) {
    shown_lists_its_point(space, volumes, Spot { mount: id, folder: mount.top })
  }
}

pub proof fn shown_stays(before: Namespace, after: Namespace, volumes: [VolumeId], spot: Spot) {
  require after.spares(before, volumes), before.is_listed(before.shown(spot).mount, volumes)
  decreases before.last_serial - before.serial_of(spot.mount)
  claim before.is_listed(spot.mount, volumes) and after.shown(spot) == before.shown(spot)

  shown_lists_its_point(before, volumes, spot)
  mount_stays(before, after, volumes, spot.mount)
  prove after.mount_on(spot) == before.mount_on(spot)
  if before.mount_on(spot) is some(id) and before.graft(id) is some(mount) {
    shown_stays(before, after, volumes, Spot { mount: id, folder: mount.top })
  }
}

pub proof fn parent_stays(
  before: Namespace,
  after: Namespace,
  volumes: [VolumeId],
  spot: Spot,
  root: Spot,
) {
  require after.spares(before, volumes), before.is_spot(spot), before.is_listed(spot.mount, volumes)
  require before.is_listed(before.parent_of(spot, root).mount, volumes)
  decreases before.serial_of(spot.mount)
  claim after.step_out(spot, root) == before.step_out(spot, root)

  spot_stays(before, after, volumes, spot)
  if spot != root and before.hangs_from(spot) is some(up) {
    if up.mount == spot.mount {
      shown_stays(before, after, volumes, up)
    } else {
      parent_stays(before, after, volumes, up, root)
    }
  }
}
