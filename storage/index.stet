// One node of a large folder's index. It divides a range of names among its children, which are
// blocks or other nodes.
//
// A separator is where a child's range begins, and the first child has none. A search mostly
// compares keys, which are eight bytes of each separator, taken after the prefix that all share.

import ./name { sort_key }

// With this many, a node takes eight of the processor's cache lines.
const max_children = 30

const group_size = 6

// A prefix that's any shorter leaves enough of a key, and isn't worth the time to compare it.
const min_prefix_size = 4

pub type Index<Child: Plain + Copy> {
  // Those past the last separator have the largest value.
  keys: [u64; max_children] = [u64.max_value(); max_children],
  children: [Child; max_children],
  // Each separator is its size in one byte, and then its bytes.
  separators: List<u8> = [],
  pub readonly count: u8 = 1,
  prefix_size: u8 = 0,
}

pub fn Index.new(only_child: Child) -> Index<Child> {
  Index { children: [only_child; max_children] }
}

pub fn Index.child(self, at: Size) -> edit Child { @children[at] }

pub fn Index.is_full(self) -> Bool { @count == max_children }

// Returns the position of the child whose range has a name.
pub inline fn Index.position_for(self, name: [u8]) -> Size {
  if @prefix_size > 0 and not name.starts_with(@separator_at(0)[..@prefix_size]) {
    return @compare_from(0, name)
  }

  // First whole groups of keys are passed, and then single ones. Neither loop has to branch.
  key = sort_key(name[@prefix_size..])
  var groups: Size = 0
  for group in 1..max_children / group_size { groups += Int(@keys[group * group_size - 1] < key) }

  var at = groups * group_size
  for k in 0..group_size - 1 { at += Int(@keys[groups * group_size + k] < key) }
  if @keys[at] == key { @compare_from(at, name) } else { at }
}

// Gives the names from `separator` on to a new child, after the one at `at` that had them.
pub fn Index.insert_after(edit self, at: Size, separator: [u8], child: Child) {
  require at < @count < max_children

  offset = @offset_of(at)
  after = @separators.size - offset
  @separators.grow_by(1 + separator.size, 0)
  @separators.copy_items(offset, @separators.size - after, after)
  @separators[offset] = u8(separator.size)
  @separators[offset + 1..offset + 1 + separator.size].copy_from(separator)

  @children.copy_items(at + 1, at + 2, Int(@count) - at - 1)
  @children[at + 1] = child
  @count += 1
  @make_keys()
}

// Removes a child. Its range goes to one of its neighbors.
pub fn Index.remove(edit self, at: Size) {
  require at < @count, @count > 1

  offset = @offset_of(max(at - 1, 0))
  @separators.remove_range(offset, offset + 1 + @separator_at(offset).size)
  @children.copy_items(at + 1, at, Int(@count) - at - 1)
  @count -= 1
  @make_keys()
}

// Moves the later half of the children to a new node, and returns that with its separator.
pub fn Index.split(edit self) -> (List<u8>, Index<Child>) {
  kept = @count / 2
  offset = @offset_of(kept - 1)
  separator = copy @separator_at(offset)

  var upper = Index<Child> { children: @children, count: @count - kept }
  upper.children.copy_items(kept, 0, upper.count)
  upper.separators = @separators.split_off(offset + 1 + separator.size)
  upper.make_keys()

  @separators.truncate(offset)
  @count = kept
  @make_keys()
  (separator, upper)
}

fn Index.separator_at(self, offset: Size) -> [u8] {
  @separators[offset + 1..offset + 1 + Int(@separators[offset])]
}

fn Index.offset_of(self, separator: Size) -> Size {
  var offset: Size = 0
  for _ in 0..separator { offset += 1 + Int(@separators[offset]) }
  offset
}

// Finishes a search by comparing whole separators, from a child that isn't past the right one.
fn Index.compare_from(self, first: Size, name: [u8]) -> Size {
  var offset = @offset_of(first)
  for at in first..Int(@count) - 1 {
    separator = @separator_at(offset)
    if name.less(separator) { return at }
    offset += 1 + separator.size
  }

  Int(@count) - 1
}

fn Index.make_keys(edit self) {
  @keys.fill(u64.max_value())
  @prefix_size = 0
  if @count == 1 { return }

  common = @separator_at(0).common_prefix(@separator_at(@offset_of(@count - 2))).size
  if common >= min_prefix_size { @prefix_size = u8(common) }

  var offset: Size = 0
  for at in 0..@count - 1 {
    @keys[at] = sort_key(@separator_at(offset)[@prefix_size..])
    offset += 1 + Int(@separators[offset])
  }
}
