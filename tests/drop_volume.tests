import pathwalk { FileId, Place, Tree, Volume }
import ./checks { in_order }
import ./helpers { add, at, error_at, id_at, mount_new, names_at, tree_of }

// Makes a folder, a file and a link in a mounted volume, and returns their ids and its top's.
fn fill(edit tree: Tree, top: Str) -> List<FileId> {
  for line in ["a/", "a/b", "l -> /view"] { add(edit tree, "{top}/{line}") }
  paths: List<Str> = ["", "/a", "/a/b", "/l"]
  paths.map(path => id_at(edit tree, "{top}{path}"))
}

test "a volume is busy while any mount shows it, and once it's dropped it's stale for good" {
  var tree = tree_of(["box/", "box/tmp/", "view/"])
  volume = tree.add_volume()
  _ = tree.mount(volume, at(edit tree, "/box/tmp"))
  ids = fill(edit tree, "box/tmp")
  view = tree.bind(at(edit tree, "/box/tmp/a"), at(edit tree, "/view"))
  expect tree.drop_volume(volume) fails :busy

  expect tree.remove_all_at(none, tree.root(), "/box", :unmount).size == 2
  expect tree.drop_volume(volume) fails :busy
  expect id_at(edit tree, "/view/b") == ids[2]

  tree.unmount(view)
  expect in_order(tree.drop_volume(volume)) == ids
  expect tree.mount(volume, tree.root()) fails :stale
  expect tree.drop_volume(volume) fails :stale

  next = tree.add_volume()
  _ = tree.mount(next, at(edit tree, "/view"))
  expect next != volume and names_at(edit tree, "/view") == ""
  expect not fill(edit tree, "view").any(id => ids.has(id))
  expect tree.mount(volume, tree.root()) fails :stale
  expect tree.drop_volume(volume) fails :stale
  expect tree.drop_volume(id_at(edit tree, "/").volume) fails :busy
}

test "the first volume is busy even when it's empty or covered" {
  var tree = Tree()
  first = id_at(edit tree, "/").volume
  if each(true, false) { _ = mount_new(edit tree, "/") }
  expect tree.drop_volume(first) fails :busy
}

test "a volume that was never mounted has just its top, and later volumes all differ" {
  var tree = Tree(), dropped = List<Volume>()
  for _ in 0..3 {
    pair: List<Volume> = [tree.add_volume(), tree.add_volume()]
    for volume in pair {
      expect not dropped.has(volume)
      expect tree.drop_volume(volume).map(id => id.volume) == [volume]
      dropped.push(volume)
    }
  }
}

test "the next volume gets none of a dropped one's places, or what was remembered of it" {
  var tree = tree_of(["view/"])
  volume = tree.add_volume()
  top = tree.mount(volume, at(edit tree, "/view"))
  _ = fill(edit tree, "view")
  var places: List<Place> = [top]
  for _ in 0..3 {
    places += [at(edit tree, "/view/a"), at(edit tree, "/view/a/b")]
  }

  tree.unmount(top)
  _ = tree.drop_volume(volume)

  _ = mount_new(edit tree, "/view")
  expect "{error_at(edit tree, "/view/a/b")}" == `"a" at byte 6: no such name`
  _ = fill(edit tree, "view")
  for place in places { expect tree.kind(place) fails :stale }
}
