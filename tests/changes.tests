import pathwalk { Tree, WalkError }
import ./helpers { at, error_at, mount_new, tree_of }

test "a folder lists what was made in it, in order" {
  var tree = Tree()
  etc = tree.make_folder(tree.root(), "etc")
  passwd = tree.make_file(etc, "passwd")
  _ = tree.make_file(etc, "hosts")
  expect tree.list(etc).join(" ") == "hosts passwd".bytes
  expect tree.kind(etc) == :folder and tree.kind(passwd) == :file
}

test "a name can't be made twice, or inside a file" {
  var tree = Tree()
  file = tree.make_file(tree.root(), "a")
  expect tree.make_folder(tree.root(), "a") fails :exists
  expect tree.make_file(file, "b") fails :not_folder
  expect tree.list(file) fails :not_folder
}

test "every change refuses a name that's too long for a block" {
  var tree = tree_of(["f"])
  (root, long) = (tree.root(), "x".repeat(256))
  expect tree.make_file(root, long) fails :name_too_long
  expect tree.remove(root, long) fails :name_too_long
  expect tree.rename(root, long, root, "f") fails :name_too_long
}

test "a removed place isn't mistaken for the one that takes its node" {
  var tree = Tree()
  root = tree.root()
  first = tree.make_folder(root, "a")
  tree.remove(root, "a")
  expect error_at(edit tree, "a").problem == :missing
  expect tree.make_folder(root, "a") != first
  expect tree.kind(first) fails :stale
  expect tree.make_file(first, "b") fails :stale
  expect tree.resolve(first, ".") fails WalkError { problem: :stale, component: none }
}

test "removing a link leaves its target, and a folder has to be empty" {
  var tree = tree_of(["a/", "a/f", "link -> a"])
  tree.remove(tree.root(), "link")
  expect tree.remove(tree.root(), "link") fails :missing
  expect tree.remove(tree.root(), "a") fails :not_empty
  expect tree.remove(at(edit tree, "a"), "..") fails :bad_name
}

test "a renamed folder keeps its place, and gets a new parent" {
  var tree = tree_of(["a/", "a/b/", "a/b/f", "c/"])
  (a, b, f, c) =
    (at(edit tree, "a"), at(edit tree, "a/b"), at(edit tree, "a/b/f"), at(edit tree, "c"))
  tree.rename(a, "b", c, "d")
  expect at(edit tree, "c/d/f") == f and tree.resolve(b, "..") == c
  expect error_at(edit tree, "a/b").problem == :missing
}

test "a rename replaces a file or an empty folder" {
  var tree = tree_of(["a", "b -> a", "c/", "d/"])
  (root, b, d) = (tree.root(), tree.resolve(tree.root(), "b", :keep), at(edit tree, "d"))
  tree.rename(root, "a", root, "b")
  tree.rename(root, "c", root, "d")
  tree.rename(root, "d", root, "d")
  expect tree.list(root).join(" ") == "b d".bytes
  expect tree.kind(b) fails :stale
  expect tree.kind(d) fails :stale
}

test "a rename that's refused changes nothing" {
  var tree = tree_of(["a/", "a/b/", "empty/", "f"])
  root = tree.root()
  expect tree.rename(root, "a", at(edit tree, "a/b"), "x") fails :into_itself
  expect tree.rename(root, "a", at(edit tree, "a"), "b") fails :into_itself
  expect tree.rename(root, "empty", root, "a") fails :not_empty
  expect tree.rename(root, "a", root, "f") fails :not_folder
  expect tree.rename(root, "f", root, "empty") fails :is_folder
  expect tree.rename(root, "f", root, "x".repeat(256)) fails :name_too_long
  expect tree.rename(root, "gone", root, "f") fails :missing
  expect tree.list(root).join(" ") == "a empty f".bytes
  expect tree.list(at(edit tree, "a")).join(" ") == "b".bytes
}

test "serial numbers count all that has been made in a volume, from 0 for its top" {
  var tree = tree_of(["mnt/"])
  (root, top) = (tree.root(), mount_new(edit tree, "mnt"))
  expect tree.file_id(root).serial == 0 and tree.file_id(top).serial == 0

  for n in 1..=3000 {
    place = match n % 7 {
      0 => tree.make_folder(top, "{n}")
      1 => tree.make_link(top, "{n}", "target")
      else => tree.make_file(top, "{n}")
    }

    // A refusal, a rename and a removal neither take a number nor give one back.
    expect tree.make_file(top, "{n}") fails :exists
    tree.rename(top, "{n}", top, "moved-{n}")
    expect tree.file_id(place).serial == n
    if n > 1500 and n % 3 == 0 { tree.remove(top, "moved-{n}") }
  }

  expect tree.file_id(tree.make_file(root, "f")).serial == 2
}
