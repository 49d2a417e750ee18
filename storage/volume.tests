fn small_cache() -> Cache { Cache(4, 4) }

test "a name is found in its own folder only" {
  var volumes = Volumes(), cache = small_cache()
  volume = volumes.add()
  root = volumes.root(volume)
  etc = volumes.create(edit cache, volume, root, "etc", :folder).id
  hosts = volumes.create(edit cache, volume, etc, "hosts", :file)
  expect volumes.lookup(edit cache, volume, etc, Name("hosts")) == hosts
  expect volumes.nearest_folder(volume, hosts) == etc
  expect volumes.lookup(edit cache, volume, root, Name("hosts")) is none
  expect volumes.create(edit cache, volume, etc, "hosts", :file) fails :exists
}

test "a name is any 1 to 255 bytes that a path could spell" {
  var volumes = Volumes(), cache = small_cache()
  volume = volumes.add()
  root = volumes.root(volume)
  for name in ["", ".", "..", "a/b", "/"] {
    expect volumes.create(edit cache, volume, root, name, :file) fails :bad_name
  }

  expect volumes.create(edit cache, volume, root, "x".repeat(256), :file) fails :name_too_long

  names: List<List<u8>> = [[0], copy "...".bytes, List.filled(255, u8('x')), [0xff, 0xfe]]
  for name in names { _ = volumes.create(edit cache, volume, root, name, :file) }
  expect volumes.names(edit cache, root) == names
}

test "volumes that come and go leave no table larger than one of them needs" {
  var volumes = Volumes(), cache = small_cache()
  for _ in 0..5 {
    volume = volumes.add()
    folder = volumes.create(edit cache, volume, volumes.root(volume), "folder", :folder).id
    _ = volumes.create(edit cache, volume, folder, "link", :link("file"))
    _ = volumes.create(edit cache, volume, folder, "file", :file)
    expect volumes.drop(edit cache, volume).size == 4
    expect volumes.volumes[volume].files == Files()
    expect (volumes.volumes.size, volumes.folders.size, volumes.links.size) == (1, 2, 1)
  }
}
