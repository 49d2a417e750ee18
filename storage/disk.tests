fn block_of(node: u32) -> Block {
  var block = Block()
  block.insert("name", node)
  block
}

fn node_in(block: Block) -> u32? { block.find("name") }

test "a cached block is read from the disk once" {
  var disk = Disk(0), cache = BlockCache(1)
  id = disk.add(edit cache, block_of(7))
  cache.clear()
  for _ in 0..3 { expect disk.read(edit cache, id, node_in) == 7 }
  expect cache.reads == 1
}

test "without a cache, every read counts" {
  var disk = Disk(0), cache = BlockCache(0)
  id = disk.add(edit cache, block_of(7))
  for _ in 0..3 { expect disk.read(edit cache, id, node_in) == 7 }
  expect cache.reads == 3
}

test "a released block is reused, and shows its new contents" {
  var disk = Disk(0), cache = BlockCache(4)
  id = disk.add(edit cache, block_of(1))
  disk.release(id)
  expect disk.add(edit cache, block_of(2)) == id
  expect disk.read(edit cache, id, node_in) == 2
}

type Few = u32 where it < 3
type Step = read(Few, Few) | write(Few, Few, u32)

test "disks that share a cache read what was last written" (steps: List<Step>, capacity: Few) {
  var disks = List.filled_by(3, volume => Disk(u32(volume))), cache = BlockCache(capacity)
  var model = [[u32(0); 3]; 3]
  for edit disk in disks {
    for _ in 0..3 { _ = disk.add(edit cache, block_of(0)) }
  }

  for step in steps {
    match step {
      :read(volume, id) => expect disks[volume].read(edit cache, id, node_in) == model[volume][id]
      :write(volume, id, node) => {
        disks[volume].write(edit cache, id, block_of(node))
        model[volume][id] = node
      }
    }
  }
}
