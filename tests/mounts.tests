import pathwalk { Place, Tree, WalkError }
import ./helpers { add, at, error_at, mount_new, tree_of }

test "a mount hides a folder's names until it's unmounted, and keeps its own" {
  var tree = tree_of(["mnt/", "mnt/old"])
  (old_file, usb) = (at(edit tree, "mnt/old"), tree.add_volume())
  top = tree.mount(usb, at(edit tree, "mnt"))
  add(edit tree, "mnt/new")
  expect at(edit tree, "mnt") == top and error_at(edit tree, "mnt/old").problem == :missing

  tree.unmount(top)
  expect at(edit tree, "mnt/old") == old_file and error_at(edit tree, "mnt/new").problem == :missing

  _ = tree.mount(usb, at(edit tree, "mnt"))
  expect tree.kind(at(edit tree, "mnt/new")) == :file
}

test "parent steps and links cross a mount" {
  var tree = tree_of(["f", "media/", "media/usb/"])
  top = mount_new(edit tree, "media/usb")
  add(edit tree, "media/usb/relative -> ../../f")
  add(edit tree, "media/usb/absolute -> /f")
  expect tree.resolve(top, "..") == at(edit tree, "media")
  expect tree.resolve(top, each("relative", "absolute")) == at(edit tree, "f")
}

test "mounts stack, and come off from the top" {
  var tree = tree_of(["mnt/"])
  lower = mount_new(edit tree, "mnt")
  upper = mount_new(edit tree, "mnt")
  expect at(edit tree, "mnt") == upper and at(edit tree, "mnt/..") == tree.root()
  expect tree.unmount(lower) fails :busy
  tree.unmount(upper)
  expect at(edit tree, "mnt") == lower
}

test "a mount on the root becomes the root" {
  var tree = tree_of(["f"])
  top = mount_new(edit tree, "/")
  expect tree.root() == top and at(edit tree, "/..") == top
  tree.unmount(top)
  expect tree.kind(at(edit tree, "f")) == :file
}

test "a covered folder stands for what's on it, and a folder below it still works" {
  var tree = tree_of(["mnt/", "mnt/sub/", "mnt/sub/f"])
  (mnt, sub, f) = (at(edit tree, "mnt"), at(edit tree, "mnt/sub"), at(edit tree, "mnt/sub/f"))
  top = mount_new(edit tree, "mnt")
  expect tree.resolve(mnt, ".") == top and tree.list(mnt).is_empty()
  expect tree.resolve(sub, "f") == f and tree.resolve(sub, "..") == top
}

test "an unmounted place stays stale, even if its volume comes back" {
  var tree = tree_of(["mnt/"])
  usb = tree.add_volume()
  top = tree.mount(usb, at(edit tree, "mnt"))
  tree.unmount(top)
  expect tree.mount(usb, at(edit tree, "mnt")) != top
  expect tree.resolve(top, ".") fails WalkError { problem: :stale, component: none }
  expect tree.unmount(top) fails :stale
}

test "only a mount's top can be unmounted, and only a folder mounted on" {
  var tree = tree_of(["mnt/", "f"])
  expect tree.unmount(at(edit tree, each("/", "mnt", "f"))) fails :not_mounted
  expect mount_new(edit tree, "f") fails :not_folder
}

test "a mount point stays put, but the folders above it can move" {
  var tree = tree_of(["a/", "a/mnt/", "a/empty/"])
  a = at(edit tree, "a")
  top = mount_new(edit tree, "a/mnt")
  expect tree.remove(a, "mnt") fails :busy
  expect tree.rename(a, "mnt", a, "other") fails :busy
  expect tree.rename(a, "empty", a, "mnt") fails :busy
  expect tree.rename(a, "empty", top, "empty") fails :crosses_mounts

  tree.rename(tree.root(), "a", tree.root(), "b")
  expect at(edit tree, "b/mnt") == top
  tree.unmount(top)
  expect tree.remove(a, "mnt") succeeds
}
