import random

test "an empty folder is searched without a read" {
  var cache = BlockCache(0)
  expect Directory().find(Disk(0), edit cache, "a") is none and cache.reads == 0
}

test "each lookup in a large folder reads one block" {
  var directory = Directory(), disk = Disk(0), cache = BlockCache(0)
  for n in 0..2000 { directory.insert(edit disk, edit cache, "file-{n}", u32(n)) }
  expect directory.spans.size > 20

  before = cache.reads
  for n in 0..2000 {
    expect directory.find(disk, edit cache, "file-{n}") == u32(n)
    expect directory.find(disk, edit cache, "file-{n}x") is none
  }

  expect cache.reads - before == 4000
}

test "a folder agrees with a Map as its blocks split and empty" (seed: u32) {
  var rng = random.new(seed), model = Map<List<u8>, NodeId>()
  var directory = Directory(), disk = Disk(0), cache = BlockCache(rng.below(3))
  names = List.filled_by(40, n => List.filled(rng.between(1, 255), u8(n * 6)))
  for node in 0..200 {
    name = names[rng.below(names.size)]
    expect directory.find(disk, edit cache, name) == model.get(name)
    if model.swap_remove(name) is not none {
      directory.remove(edit disk, edit cache, name)
    } else {
      directory.insert(edit disk, edit cache, name, u32(node))
      model[name] = u32(node)
    }
  }

  expect directory.names(disk, edit cache) == model.keys().sorted()
  for name in model.keys() { directory.remove(edit disk, edit cache, name) }
  expect directory.is_empty()
}
