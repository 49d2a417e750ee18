// Finds the volumes that a walk relied on.
//
// Every mount that a walk touches is one that it stood in, or is on the way from there to the base
// of the tree. Only a parent step or an absolute link can take it out of a mount and toward the
// base, so it's enough to note where it stood before each of those, and where it ended.

import ../storage/node { VolumeId }
import ./namespace { MountId, Namespace }

const max_stops = 6

// How many volumes a remembered walk can rely on, beside the one at the base of the tree.
pub const max_volumes = 4

// The count goes on past the stops that there's room for.
pub type Trail { stops: [MountId; max_stops] = [0; max_stops], count: Size = 0, last: MountId = 0 }

pub fn Trail.new() -> Trail { Trail {} }

pub inline fn Trail.note(edit self, mount: MountId) {
  if mount == @last { return }
  if @count < max_stops { @stops[@count] = mount }
  @count += 1
  @last = mount
}

// Returns the volumes for a walk that ended in a mount, unless there are too many. That mount's
// comes first, and the base volume, which is number 0, fills the rest.
pub fn Trail.volumes(self, space: Namespace, end: MountId) -> [VolumeId; max_volumes]? {
  claim terminates

  if @count > max_stops { return none }

  var volumes = [VolumeId(0); max_volumes], count: Size = 1
  volumes[0] = space.volume_id(end)
  for k in 0..=@count {
    var mount = if k < @count { @stops[k] } else { end }
    while space.outer_mount(mount) is some(outer) {
      decreases space.serial_of(mount)

      volume = space.volume_id(mount)
      if volume != 0 and not volumes.has(volume) {
        if count == max_volumes { return none }
        volumes[count] = volume
        count += 1
      }

      mount = outer
    }
  }

  volumes
}
