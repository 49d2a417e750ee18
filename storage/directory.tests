import random

fn file(id: Size) -> Node { Node { kind: :file, id: u32(id) } }

fn Directories.add(edit self, edit directory: Directory, name: Name, node: Node) {
  :free(opening) = @placement(directory, name) else panic("the name is taken")
  @insert(edit directory, opening, name, node)
}

test "an empty folder is searched without a read" {
  var store = Directories(0)
  expect store.find(Directory(), Name("a")) is none and store.block_reads() == 0
}

test "each lookup in a large folder reads one block" {
  var directory = Directory(), store = Directories(0)
  for n in 0..2000 { store.add(edit directory, Name("file-{n}"), file(n)) }

  expect store.indexes.size > 2

  before = store.block_reads()
  for n in 0..2000 {
    expect store.find(directory, Name("file-{n}")) == file(n)
    expect store.find(directory, Name("file-{n}x")) is none
  }

  expect store.block_reads() - before == 4000
}

test "a folder agrees with a Map as its blocks split and empty" (seed: u32) {
  _ = check_against_map(seed, name_count: 40, steps: 200)
}

test "a folder agrees with a Map as an index of three levels grows and shrinks" {
  expect check_against_map(1, name_count: 8000, steps: 12_000) > 32
}

// Returns the most nodes that the index had.
fn check_against_map(seed: u32, name_count: Size, steps: Size) -> Size {
  var rng = random.new(seed), model = Map<List<u8>, Node>()
  var directory = Directory(), store = Directories(rng.below(3))
  names = List.filled_by(name_count, n => List.filled(rng.between(1, 255), u8.wrap(n * 7)))
  for node in 0..steps {
    name = names[rng.below(names.size)]
    expect store.find(directory, Name(name)) == model.get(name)
    if model.swap_remove(name) is some(owner) {
      expect store.placement(directory, Name(name)) is :taken(found) and found == owner
      store.remove(edit directory, Name(name))
    } else {
      store.add(edit directory, Name(name), file(node))
      model[name] = file(node)
    }
  }

  var listed = List<List<u8>>()
  store.list(directory, edit listed)
  expect listed == model.keys().sorted()
  for name in model.keys() { store.remove(edit directory, Name(name)) }
  expect directory.is_empty() and store.vacant.size == store.indexes.size
  store.indexes.size
}

// The most nodes of the index that a search passes through.
fn Directories.depth(self, directory: Directory) -> Int {
  if not directory.is_index() { return 0 }
  node = @indexes[directory.index()]
  var deepest = 0

  // allow(may-not-terminate): each call is a level further down a B-tree.
  for at in 0..node.count { deepest = max(deepest, @depth(node.child(at))) }
  deepest + 1
}

// Only three of these fit in a block.
fn long_name(n: Int) -> Text { n.zero_pad(5).pad_end(255) }

test "a spool folder's index stays shallow, though each batch of jobs leaves one behind" {
  var directory = Directory(), store = Directories(0)
  for batch in 0..150 {
    names = List.filled_by(90, n => long_name(batch * 90 + n))
    for name in names { store.add(edit directory, Name(name), file(0)) }
    for name in names[1..] { store.remove(edit directory, Name(name)) }
  }

  // This is as deep as it would be if no job had been removed.
  expect store.depth(directory) <= 4
}

// A node splits only after it has gained 15 children, so each level takes 15 times as many names.
test "an index gains a level only as the names ever added multiply, in any order" (seed: u32) {
  var rng = random.new(seed), directory = Directory(), store = Directories(0), added = 0
  (batch_size, is_rising) = (rng.between(20, 100), rng.chance(0.5))
  while added < 3000 {
    var names = List.filled_by(batch_size, n => {
      long_name(if is_rising { added + n } else { 9999 - added - n })
    })

    for name in names { store.add(edit directory, Name(name), file(0)) }
    added += batch_size
    expect 15.pow(max(store.depth(directory) - 1, 0)) <= added

    if rng.chance(0.3) { rng.shuffle(edit names) }
    for name in names[rng.below(3)..] { store.remove(edit directory, Name(name)) }
  }
}
