import ./name { max_name_size }

fn file(id: u32) -> Node { Node { kind: :file, id } }

fn empty_block() -> List<u8> {
  var block = List.filled(block_size, u8(0xee))
  clear(edit block)
  block
}

fn entries_of(block: List<u8>) -> List<(List<u8>, Node)> {
  if Block { bytes: block }.count() == 0 { return [] }
  Block { bytes: block }.sorted_entries().map(
    entry => (copy Block { bytes: block }.name_of(entry), Block { bytes: block }.node_of(entry))
  )
}

fn node_named(block: List<u8>, name: [u8]) -> Node? {
  Block { bytes: block }.node_of(try Block { bytes: block }.find(Name(name)))
}

fn has_room(block: List<u8>, name: [u8]) -> Bool {
  Block { bytes: block }.size_with(Name(name)) <= block_size
}

test "a block's bytes are laid out as its comment says" {
  var block = empty_block()
  insert(edit block, Name("lib"), file(7))
  insert(edit block, Name("sbin"), Node { kind: :link, id: 0x0102_0304 })
  expect block[8..12] == [2, 8, tag_of(Name("lib")), tag_of(Name("sbin"))]
  expect block[18..24] == [0, 0, 7 * 4, 0, 15 * 4 + 2, 0]
  expect block[36..Block { bytes: block }.size()]
    == concat([[7, 0, 0, 0], "lib", [4, 3, 2, 1], "sbin"])
}

test "a block can be filled to its last byte" {
  var block = empty_block()
  for letter in "abc".bytes {
    insert(edit block, Name(List.filled(max_name_size, letter)), file(1))
  }

  expect not has_room(block, "d".repeat(208))
  insert(edit block, Name("d".repeat(207)), file(2))
  expect node_named(block, "d".repeat(207)) == file(2)
    and node_named(block, "c".repeat(255)) == file(1)
}

test "a block of the shortest names finds each of them, and no others" {
  var block = empty_block()
  for n in 0..120 { insert(edit block, Name([u8(n)]), file(u32(n))) }
  for n in 0..256 {
    expect node_named(block, [u8(n)]) == if n < 120 { some(file(u32(n))) } else { none }
  }
}

type Letter = u8 where 'a' <= it <= 'c'
type NameSize = Int where 1 <= it <= max_name_size

test "a block agrees with a Map" (steps: List<(Letter, NameSize, Node)>) {
  var block = empty_block(), model = Map<List<u8>, Node>()
  for (letter, name_size, node) in steps {
    name = List.filled(name_size, u8(letter))
    expect node_named(block, name) == model.get(name)
    if model.swap_remove(name) is not none {
      remove(edit block, Block { bytes: block }.find(Name(name)) else panic("it was just found"))
    } else if has_room(block, name) {
      insert(edit block, Name(name), node)
      model[name] = node
    }

    expect entries_of(block)
      == model.map((key, value) => (copy key, value)).sorted_by(pair => pair.0[..])
  }
}

test "a split loses nothing, and leaves room in both halves" (sizes: List<NameSize>) {
  check_split(sizes)
}

test "a long name that straddles the middle goes to the emptier half" {
  check_split([225, 255, 243, 243])
  check_split([243, 243, 255, 225])
}

// Fills a block with names of these sizes, and then with short ones, and splits it.
fn check_split(sizes: [NameSize]) {
  var block = empty_block()
  for n in 0..block_size {
    name = List.filled(sizes.get(n) else 9, u8(n))
    if not has_room(block, name) { break }
    insert(edit block, Name(name), Node { kind: Kind.all[n % 3], id: u32(n) })
  }

  entries = Block { bytes: block }.sorted_entries()
  half = Block { bytes: block }.half_of(entries)
  (lower, upper) = (part_of(block, entries[..half]), part_of(block, entries[half..]))
  expect entries_of(lower) + entries_of(upper) == entries_of(block)
  for part in [lower, upper] {
    expect Block { bytes: part }.count() > 0 and has_room(part, "x".repeat(max_name_size))
    expect entries_of(part).all(((name, node)) => node_named(part, name) == node)
  }
}

fn part_of(block: List<u8>, entries: [Entry]) -> List<u8> {
  var part = empty_block()
  Block { bytes: block }.copy_part(entries, edit part)
  expect Block { bytes: part }.size() == Block { bytes: block }.size_of_part(entries)
  part
}
