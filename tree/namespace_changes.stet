// What every change to the tree keeps.

part of namespace

// A mount, without its count.
pub spec data Graft { serial: Int, volume: VolumeId, top: FolderId, point: Spot? }

pub spec fn Namespace.graft(self, id: MountId) -> Graft? {
  Mount { serial, volume, top, point, .. } = try (try @mounts.get(id))
  Graft { serial, volume, top, point }
}

pub spec fn Namespace.standing_of(self, place: Place) -> Standing? {
  @volumes.standing((try @graft(place.mount)).volume, place.node)
}

// Whether a place's mount and its node are both still there. Any other place is stale.
pub spec fn Namespace.is_present(self, place: Place) -> Bool {
  @graft(place.mount)?.serial == place.mount_serial
    and @standing_of(place)?.serial == place.node_serial
}

// Whether a place isn't present, and its serial numbers are too old to be given again.
pub spec fn Namespace.is_gone(self, place: Place) -> Bool {
  not @is_present(place)
    and if @graft(place.mount) is some(mount) and mount.serial == place.mount_serial {
      place.node_serial <= @volumes.last_serial(mount.volume)
    } else {
      place.mount_serial <= @last_serial
    }
}

// A place is the file that it was until it's gone, and then it's gone for good. A file is known by
// its volume, and by the kind and the serial number in its place.
pub spec fn Namespace.keeps_places(self, before: Namespace) -> Bool {
  every place: Place {
    (if before.is_gone(place) { @is_gone(place) })
      and if before.is_present(place) and not @is_gone(place) {
        @is_present(place)
          and @graft(place.mount) == before.graft(place.mount)
          and @standing_of(place)?.target == before.standing_of(place)?.target
      }
  }
}

// The volumes have marked their changes, and a mount only comes or goes at a point whose volume is
// marked as reshaped.
pub spec fn Namespace.follows(self, before: Namespace) -> Bool {
  @volumes.follows(before.volumes)
    and (every id: MountId {
      if before.graft(id) is some(was) {
        @graft(id) == was or (was.point is some(point) and @is_reshaped_at(point, before))
      }
    })
    and every point: Spot {
      @mount_on(point) == before.mount_on(point) or @is_reshaped_at(point, before)
    }
}

pub spec fn Namespace.mount_on(self, point: Spot) -> MountId? { @mount_at.get(point) }

spec fn Namespace.is_reshaped_at(self, point: Spot, before: Namespace) -> Bool {
  before.graft(point.mount) is some(outer)
    and @volumes.is_reshaped(outer.volume, since: before.volumes.clock)
}
