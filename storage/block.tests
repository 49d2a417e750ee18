fn Block.entries(self) -> List<(List<u8>, NodeId)> {
  List.filled_by(@count(), entry => (copy @name(entry), @node(entry)))
}

test "a block's bytes are laid out as its comment says" {
  var block = Block()
  block.insert("lib", 7)
  block.insert("bin", 0x0102_0304)
  expect block.bytes[..14] == [2, 0, 4, 3, 2, 1, 0xfd, 3, 7, 0, 0, 0, 0xfa, 3]
  expect block.bytes[block_size - 6..] == "libbin".bytes
}

test "a block can be filled to its last byte" {
  var block = Block()
  for letter in "abc".bytes { block.insert(List.filled(max_name_size, letter), 1) }
  expect not block.has_room_for("d".repeat(234))
  block.insert("d".repeat(233), 2)
  expect block.find("d".repeat(233)) == 2 and block.find("c".repeat(255)) == 1
}

type Letter = u8 where 'a' <= it <= 'c'
type NameSize = Int where 1 <= it <= max_name_size

test "a block agrees with a Map" (steps: List<(Letter, NameSize, NodeId)>) {
  var block = Block(), model = Map<List<u8>, NodeId>()
  for (letter, size, node) in steps {
    name = List.filled(size, u8(letter))
    expect block.find(name) == model.get(name)
    if model.swap_remove(name) is not none {
      block.remove(name)
    } else if block.has_room_for(name) {
      block.insert(name, node)
      model[name] = node
    }

    expect block.entries() == model.map((key, value) => (copy key, value)).sorted()
  }
}

test "a split loses nothing, and leaves room in both halves" (sizes: List<NameSize>) {
  check_split(sizes)
}

test "a long name that straddles the middle goes to the emptier half" {
  check_split([245, 255, 249, 249])
  check_split([249, 249, 255, 245])
}

// Fills a block with names of these sizes, and then with short ones, and splits it.
fn check_split(sizes: [NameSize]) {
  var block = Block()
  for n in 0..block_size {
    name = List.filled(sizes.get(n) else 9, u8(n))
    if not block.has_room_for(name) { break }
    block.insert(name, u32(n))
  }

  before = block.entries()
  upper = block.split()
  expect block.entries() + upper.entries() == before
  for half in [block, upper] {
    expect half.count() > 0 and half.has_room_for("x".repeat(max_name_size))
  }
}
