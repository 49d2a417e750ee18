// Groups mounts by a folder's or a mount's number, so that those with one number can be listed
// without looking at the rest. Each group is a linked list, so a change takes a few steps.

// The base mount is never in a group, so its number can end a list.
const end = 0

data Neighbors { previous: u32 = end, next: u32 = end }

pub type Groups {
  // The first mount of each group.
  firsts: List<u32> = [],
  // Those of each mount, in the one group that it's in.
  neighbors: List<Neighbors> = [],
}

pub fn Groups.new() -> Groups { Groups {} }

// The mount can't be in any group yet.
pub fn Groups.add(edit self, group: u32, mount: u32) {
  require mount != end

  @firsts.grow_to(Int(group) + 1, end)
  @neighbors.grow_to(Int(mount) + 1, Neighbors {})
  next = replace(edit @firsts[group], mount)
  @neighbors[mount] = Neighbors { next }
  if next != end { @neighbors[next].previous = mount }
}

// The mount has to be in this group.
pub fn Groups.remove(edit self, group: u32, mount: u32) {
  Neighbors { previous, next } = @neighbors[mount]
  if previous == end { @firsts[group] = next } else { @neighbors[previous].next = next }
  if next != end { @neighbors[next].previous = previous }
}

pub fn Groups.each(self, group: u32, visit: fn(u32)) {
  var mount = @firsts.get(group) else end
  while mount != end {
    visit(mount)
    mount = @neighbors[mount].next
  }
}
