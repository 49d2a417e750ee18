import pathwalk { Tree, WalkError }
import ./helpers { add, at, error_at, mount_new, tree_of }

// The folder /srv/www also shows at /site.
fn sample() -> Tree {
  var tree = tree_of(["srv/", "srv/www/", "srv/www/img/", "srv/www/img/mnt/", "site/"])
  _ = tree.bind(at(edit tree, "srv/www"), at(edit tree, "site"))
  tree
}

test "a bound folder has the same files in both places, and its own parent in each" {
  var tree = sample()
  add(edit tree, "site/index")
  (bound, original) = (at(edit tree, "site/index"), at(edit tree, "srv/www/index"))
  expect bound != original and tree.file_id(bound) == tree.file_id(original)
  expect at(edit tree, "site/img/../..") == tree.root()
  expect at(edit tree, "srv/www/img/../..") == at(edit tree, "srv")
}

test "files of different volumes have different ids" {
  var tree = sample()
  usb = tree.add_volume()
  id = tree.file_id(tree.mount(usb, at(edit tree, "srv")))
  expect id.volume == usb and id != tree.file_id(tree.root())
}

test "a folder bound inside itself shows once, and not forever" {
  var tree = tree_of(["a/"])
  _ = tree.bind(tree.root(), at(edit tree, "a"))
  expect tree.list(at(edit tree, "a/a")).is_empty()
  expect at(edit tree, "a/a/../..") == tree.root()
}

test "a bound folder can be renamed, but not removed" {
  var tree = tree_of(["a/", "b/"])
  top = tree.bind(at(edit tree, "a"), at(edit tree, "b"))
  tree.rename(tree.root(), "a", tree.root(), "c")
  expect tree.file_id(top) == tree.file_id(at(edit tree, "c"))
  expect tree.remove(tree.root(), "c") fails :busy
  tree.unmount(top)
  expect tree.remove(tree.root(), "c") succeeds
}

test "a folder that's moved out of a bound one is no way into the rest of its volume" {
  var tree = sample()
  img = at(edit tree, "site/img")
  tree.rename(at(edit tree, "srv/www"), "img", at(edit tree, "srv"), "img")
  expect tree.resolve(img, "..") fails WalkError { problem: :stale, component: none }
  expect error_at(edit tree, "site/img").problem == :missing
}

test "a rename can't take a mount out of reach" {
  var tree = sample()
  top = mount_new(edit tree, "site/img/mnt")
  (srv, www) = (at(edit tree, "srv"), at(edit tree, "srv/www"))
  expect tree.rename(www, "img", srv, "img") fails :busy

  tree.rename(www, "img", www, "pictures")
  tree.rename(srv, "www", tree.root(), "www")
  expect at(edit tree, "site/pictures/mnt") == top
}
