import random

test "an empty folder is searched without a read" {
  var disk = Disk(0)
  expect Directory().find(edit disk, Name("a")) is none and disk.reads == 0
}

test "each lookup in a large folder reads one block" {
  var directory = Directory(), disk = Disk(0)
  for n in 0..2000 { directory.insert(edit disk, Name("file-{n}"), u32(n)) }
  expect directory.spans.size > 20

  before = disk.reads
  for n in 0..2000 {
    expect directory.find(edit disk, Name("file-{n}")) == u32(n)
    expect directory.find(edit disk, Name("file-{n}x")) is none
  }

  expect disk.reads - before == 4000
}

test "a folder agrees with a Map as its blocks split and empty" (seed: u32) {
  var rng = random.new(seed), model = Map<List<u8>, NodeId>()
  var directory = Directory(), disk = Disk(rng.below(3))
  names = List.filled_by(40, n => List.filled(rng.between(1, 255), u8(n * 6)))
  for node in 0..200 {
    name = names[rng.below(names.size)]
    expect directory.find(edit disk, Name(name)) == model.get(name)
    if model.swap_remove(name) is not none {
      directory.remove(edit disk, Name(name))
    } else {
      directory.insert(edit disk, Name(name), u32(node))
      model[name] = u32(node)
    }
  }

  expect directory.names(edit disk) == model.keys().sorted()
  for name in model.keys() { directory.remove(edit disk, Name(name)) }
  expect directory.is_empty()
}
