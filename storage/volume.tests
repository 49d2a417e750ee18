fn small_cache() -> Cache { Cache { names: NameCache(4), directories: Directories(4) } }

test "a name is found in its own folder only" {
  var volume = Volume(0), cache = small_cache()
  etc = volume.create(edit cache, root_node, "etc", :folder(Directory()))
  hosts = volume.create(edit cache, etc, "hosts", :file)
  expect volume.lookup(edit cache, etc, "hosts") == hosts and volume.node(hosts).parent == etc
  expect volume.lookup(edit cache, root_node, "hosts") is none
  expect volume.create(edit cache, etc, "hosts", :file) fails :exists
}

test "a name is any 1 to 255 bytes that a path could spell" {
  var volume = Volume(0), cache = small_cache()
  for name in ["", ".", "..", "a/b", "/"] {
    expect volume.create(edit cache, root_node, name, :file) fails :bad_name
  }

  expect volume.create(edit cache, root_node, "x".repeat(256), :file) fails :name_too_long

  names: List<List<u8>> = [[0], copy "...".bytes, List.filled(255, u8('x')), [0xff, 0xfe]]
  for name in names { _ = volume.create(edit cache, root_node, name, :file) }
  expect volume.names(edit cache, root_node) == names
}
