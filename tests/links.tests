import pathwalk { Component, InLink, Tree }
import ./helpers { add, at, error_at, tree_of }

fn sample() -> Tree {
  tree_of([
    "usr/",
    "usr/lib/",
    "usr/lib/libc",
    "usr/lib/libc.so -> libc",
    "usr/lib/top -> /",
    "lib -> usr/lib",
    "broken -> usr/gone/x",
    "slashed -> usr/lib/libc/",
  ])
}

test "a link is walked from its own folder, or from the root" {
  var tree = sample()
  path = each("lib/libc", "lib/libc.so", "lib/top/lib/top/usr/lib/libc.so")
  expect at(edit tree, path) == at(edit tree, "usr/lib/libc")
}

test "a parent step leaves the folder that a link led to" {
  var tree = sample()
  expect at(edit tree, "lib/..") == at(edit tree, "usr")
}

test "only the last link can be kept, and not before a slash" {
  var tree = sample()
  link = tree.resolve(tree.root(), "lib/libc.so", :keep)
  expect tree.kind(link) == :link and tree.link_target(link) == "libc"
  expect tree.kind(tree.resolve(tree.root(), "broken", :keep)) == :link
  expect tree.resolve(tree.root(), "lib/", :keep) == at(edit tree, "usr/lib")
  expect tree.link_target(tree.root()) fails :not_link
}

test "an error inside a link says where in its target, and where in the path" {
  var tree = sample()
  error = error_at(edit tree, "usr/../broken/y")
  in_link = InLink { link: tree.resolve(tree.root(), "broken", :keep), offset: 4 }
  folder = at(edit tree, "usr")
  expect error.component == Component { name: "gone".bytes, folder, offset: 7, in_link }
  expect "{error}" == `"gone" through the link at byte 7: no such name`
}

test "an error after a link is in the caller's path again" {
  var tree = sample()
  expect "{error_at(edit tree, "lib/nope")}" == `"nope" at byte 4: no such name`
}

test "a slash after a link, or at the end of its target, asks for a folder" {
  var tree = sample()
  expect "{error_at(edit tree, "lib/libc.so/")}"
    == `"libc" through the link at byte 4: not a folder`
  expect "{error_at(edit tree, "slashed")}" == `"libc" through the link at byte 0: not a folder`
}

test "a target of any size is kept whole" {
  var tree = tree_of(["f"])
  target = "/".repeat(each(0..40)) + "f"
  expect tree.link_target(tree.make_link(tree.root(), "a", target)) == target
  expect at(edit tree, "a") == at(edit tree, "f")
}

test "a link needs a target" {
  var tree = Tree()
  expect tree.make_link(tree.root(), "a", "") fails :empty_path
}

test "a loop ends in an error" {
  var tree = tree_of(["me -> me", "a -> b", "b -> /a", "grows -> grows/grows", "up -> ../up/"])
  expect error_at(edit tree, each("me", "a", "a/x", "grows", "up")).problem == :too_many_links
}

test "40 links are followed and 41 aren't, whether they nest or not" {
  var tree = tree_of(["0/"])
  suffix = each("", "/.")
  for n in 1..=41 { add(edit tree, "{n} -> {n - 1}{suffix}") }
  expect at(edit tree, "40{suffix}") == at(edit tree, "0")
  error = error_at(edit tree, "41{suffix}")
  expect error.problem == :too_many_links and error.component?.name == "1".bytes
}

test "passing through one link many times isn't a loop" {
  var tree = tree_of(["here -> ."])
  expect at(edit tree, "here/".repeat(40)) == tree.root()
  expect error_at(edit tree, "here/".repeat(41)).component?.offset == 200
}

test "links that each name the next one twice don't take forever" {
  var tree = tree_of(["0 -> ."])
  for n in 1..40 { add(edit tree, "{n} -> {n - 1}/{n - 1}") }
  expect error_at(edit tree, "39").problem == :too_many_links
}
