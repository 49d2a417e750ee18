type Group = u32 where it < 4
type Member = u32 where 1 <= it <= 8

// Each step puts a member in a group, or takes it out of the one that it's in.
test "each group lists its own members once, however they come and go" (
  steps: List<(Group, Member)>,
) {
  var groups = Groups(), homes = Map<u32, u32>()
  for (group, member) in steps {
    if homes.swap_remove(member) is some(home) {
      groups.remove(home, member)
    } else {
      groups.add(group, member)
      homes[member] = group
    }

    for asked in 0..u32(5) {
      var listed = List<u32>()
      groups.each(asked, found => listed.push(found))
      expect listed.sorted() == homes.keys().filter(other => homes[other] == asked).sorted()
    }
  }
}
