type Group = u32 where it < 4
type Mount = u32 where 1 <= it <= 8

// Each step puts a mount in a group, or takes it out of the one that it's in.
test "each group lists its own mounts once, however they come and go" (
  steps: List<(Group, Mount)>,
) {
  var groups = Groups(), homes = Map<u32, u32>()
  for (group, mount) in steps {
    if homes.swap_remove(mount) is some(home) {
      groups.remove(home, mount)
    } else {
      groups.add(group, mount)
      homes[mount] = group
    }

    for asked in 0..u32(5) {
      var listed = List<u32>()
      groups.each(asked, member => listed.push(member))
      expect listed.sorted() == homes.keys().filter(member => homes[member] == asked).sorted()
    }
  }
}
