// Finds the volumes that a walk relied on.
//
// Every mount that a walk touches is one that it stood in, or is on the way from there to the base
// of the tree. Only a parent step or an absolute link can take it out of a mount and toward the
// base, so it's enough to note where it stood before each of those, and where it ended.

import ../storage/node { VolumeId }
import ./namespace { MountId, Namespace }

const max_stops = 6

// How many volumes a remembered walk can rely on, beside the one at the base of the tree.
pub const max_volumes = 4

pub type VolumeList = [VolumeId; max_volumes]

// The count goes on past the stops that there's room for.
pub type Trail { stops: [MountId; max_stops] = [0; max_stops], count: Size = 0, last: MountId = 0 }
  claim @last == 0 or @count > max_stops or @stops[..@count].has(@last)

// Whether a list has the volumes of all the mounts that have been noted.
pub spec fn Trail.is_listed(self, space: Namespace, volumes: VolumeList) -> Bool {
  @count <= max_stops and every k in 0..@count { space.is_listed(@stops[k], volumes) }
}

pub fn Trail.new() -> Trail { Trail {} }

pub inline fn Trail.note(edit self, mount: MountId) {
  claim every space: Namespace, volumes: VolumeList {
    if @is_listed(space, volumes) {
      (old self).is_listed(space, volumes) and space.is_listed(mount, volumes)
    }
  }

  if mount == @last { return }
  if @count < max_stops { @stops[@count] = mount }
  @count += 1
  @last = mount
}

// Returns the volumes for a walk that ended in a mount, unless there are too many. That mount's
// comes first, and the base volume, which is number 0, fills the rest.
pub fn Trail.volumes(self, space: Namespace, end: MountId) -> VolumeList? {
  claim terminates
  claim if result is some(volumes) {
    space.graft(end)?.volume == volumes[0]
      and space.is_listed(end, volumes)
      and @is_listed(space, volumes)
  }

  if @count > max_stops { return none }

  var list = PartialList { volumes: [0; max_volumes], count: 1 }
  list.volumes[0] = space.volume_id(end)
  for k in 0..@count {
    invariant list.is_valid() and space.graft(end)?.volume == list.volumes[0]

    // However the list is finished, it has the volumes of the stops so far.
    invariant every whole: VolumeList {
      if list.begins(whole) {
        every done in 0..k { space.is_listed(@stops[done], whole) }
      }
    }

    list = try list.with_mount(space, @stops[k])
  }

  (try list.with_mount(space, end)).volumes
}

data PartialList { volumes: VolumeList, count: Size }

spec fn PartialList.is_valid(self) -> Bool {
  1 <= @count <= max_volumes and every k in @count..max_volumes { @volumes[k] == 0 }
}

spec fn PartialList.begins(self, whole: VolumeList) -> Bool {
  every k in 0..max_volumes { k >= @count or whole[k] == @volumes[k] }
}

// Adds the volumes from a mount to the base of the tree, if there's room.
inline fn PartialList.with_mount(self, space: Namespace, first: MountId) -> PartialList? {
  proved require @is_valid()
  claim if result is some(list) {
    list.is_valid() and list.count >= @count and @begins(list.volumes) and every whole: VolumeList {
      if list.begins(whole) { space.is_listed(first, whole) }
    }
  }

  var list = self, mount = first
  while space.outer_mount(mount) is some(outer) {
    decreases space.serial_of(mount)
    invariant list.is_valid() and list.count >= @count and @begins(list.volumes)
    invariant every whole: VolumeList {
      if list.begins(whole) and space.is_listed(mount, whole) { space.is_listed(first, whole) }
    }

    volume = space.volume_id(mount)
    if volume != 0 and not list.volumes.has(volume) {
      if list.count == max_volumes { return none }
      list.volumes[list.count] = volume
      list.count += 1
    }

    mount = outer
  }

  list
}
