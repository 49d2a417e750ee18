// Groups mounts or folders by another's number, so that those with one number can be listed without
// looking at the rest. Each group is a linked list, so a change takes a few steps.

// Neither the base mount nor its top is ever in a group, so their number can end a list.
const end = 0

data Neighbors { previous: u32 = end, next: u32 = end }

pub type Groups {
  // The first member of each group.
  firsts: List<u32> = [],
  // Those of each member, in the one group that it's in.
  neighbors: List<Neighbors> = [],
}

pub fn Groups.new() -> Groups { Groups {} }

// The member can't be in any group yet.
pub fn Groups.add(edit self, group: u32, member: u32) {
  require member != end

  @firsts.grow_to(Int(group) + 1, end)
  @neighbors.grow_to(Int(member) + 1, Neighbors {})
  next = replace(edit @firsts[group], member)
  @neighbors[member] = Neighbors { next }
  if next != end { @neighbors[next].previous = member }
}

// The member has to be in this group.
pub fn Groups.remove(edit self, group: u32, member: u32) {
  Neighbors { previous, next } = @neighbors[member]
  if previous == end { @firsts[group] = next } else { @neighbors[previous].next = next }
  if next != end { @neighbors[next].previous = previous }
}

pub fn Groups.each(self, group: u32, visit: fn(u32)) {
  var member = @firsts.get(group) else end
  while member != end {
    visit(member)
    member = @neighbors[member].next
  }
}
