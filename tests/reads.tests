// Counts the blocks that walks read.

import pathwalk { Options, Tree }
import random
import ./helpers { add, at, error_at, reads_by_round, tree_of }

const names_only = Options { cached_blocks: 0 }
const remembers_nothing = Options { cached_names: 0, cached_blocks: 0 }

fn sample(options: Options) -> Tree {
  var tree = tree_of(["usr/", "usr/lib/", "usr/lib/libc", "lib -> usr/lib", "mnt/"], options)
  tree.forget()
  tree
}

fn reads_for(edit tree: Tree, path: Str) -> Int {
  before = tree.block_reads()
  _ = at(edit tree, path) catch _ {}
  tree.block_reads() - before
}

test "a fresh walk reads one block for each name, and none for dots or an empty folder" {
  var tree = sample(remembers_nothing)
  for (path, reads) in [
    ("usr/lib/libc", 3),
    ("lib/libc", 4),
    ("usr/nope/x", 2),
    ("./..//.", 0),
    ("mnt/x", 1),
  ] {
    for _ in 0..2 { expect reads_for(edit tree, path) == reads }
  }
}

test "found and missing names are both remembered, until they're forgotten" {
  var tree = sample(names_only)
  path = each("usr/lib/libc", "usr/lib/nope", "usr/lib/" + "x".repeat(255))
  expect reads_for(edit tree, path) == 3 and reads_for(edit tree, path) == 0
  tree.forget()
  expect reads_for(edit tree, path) == 3
}

test "one read answers for all the names in a block" {
  var tree = Tree()
  for n in 0..50 { add(edit tree, "file-{n}") }
  tree.forget()
  expect List.filled_by(100, n => n).sum(n => reads_for(edit tree, "file-{n}")) == 1
}

test "no name is forgotten while there's room" {
  var tree = tree_of(["f"], Options { cached_names: 500, cached_blocks: 0 })
  tree.forget()
  for reads in [1, 0] {
    for n in 0..500 { expect reads_for(edit tree, "name-{n}") == reads }
  }
}

test "a change corrects what was remembered, and costs later walks nothing" {
  var tree = sample(names_only)
  libc = at(edit tree, "usr/lib/libc")
  expect error_at(edit tree, "opt").problem == :missing
  tree.rename(tree.root(), "usr", tree.root(), "opt")

  before = tree.block_reads()
  expect at(edit tree, "opt/lib/libc") == libc
    and error_at(edit tree, "usr/lib").problem == :missing
  expect tree.block_reads() == before
}

test "what's remembered of a volume outlasts its mount, and isn't taken for another's" {
  var tree = sample(names_only)
  usb = tree.add_volume()
  top = tree.mount(usb, at(edit tree, "mnt"))
  add(edit tree, "mnt/photo")
  expect error_at(edit tree, "mnt/usr").problem == :missing
  tree.unmount(top)
  expect error_at(edit tree, "mnt/photo").problem == :missing
  expect error_at(edit tree, "photo").problem == :missing

  _ = tree.mount(usb, at(edit tree, "usr"))
  expect reads_for(edit tree, "usr/photo") == 0 and tree.kind(at(edit tree, "usr/photo")) == :file
}

test "a folder doesn't inherit the names of the one whose node it took" {
  var tree = tree_of(["a/", "a/f", "b/"], names_only)
  tree.rename(at(edit tree, "a"), "f", at(edit tree, "b"), "f")
  tree.remove(tree.root(), "a")
  add(edit tree, "a/")
  add(edit tree, "a/g")
  expect error_at(edit tree, "a/f").problem == :missing
}

test "names that are walked in the same order each time get into a full cache" {
  var tree = tree_of(["f"], Options { cached_names: 100, cached_blocks: 0 })
  for n in 0..2000 { _ = reads_for(edit tree, "old-{n}") }

  names = List.filled_by(400, n => "new-{n}")
  for name in names + names { _ = reads_for(edit tree, name) }
  expect names.sum(name => reads_for(edit tree, name)) == 0
}

// Walks some paths again and again, in one order or in many, and returns the most that one cost.
fn most_reads(edit tree: Tree, edit rng: random.Rng, paths: [Text]) -> Int {
  var order = List.filled_by(paths.size, at => at), reads = List.filled(paths.size, 0)
  reorder_chance = rng.below(3)
  for _ in 0..12 {
    if rng.below(2) < reorder_chance { rng.shuffle(edit order) }
    for at in order { reads[at] += reads_for(edit tree, paths[at]) }
  }

  reads.max() else 0
}

test "names that fit in the cache are read twice at most, whatever came before" (seed: u32) {
  var rng = random.new(seed)
  capacity = rng.between(1, 60)
  var tree = tree_of(["f"], Options { cached_names: capacity, cached_blocks: 0 })
  for _ in 0..rng.below(5 * capacity) {
    _ = reads_for(edit tree, "old-{rng.below(2 * capacity)}".pad_end(255))
  }

  size = if rng.chance(0.5) { 255 } else { rng.between(1, 255) }
  names = List.filled_by(capacity, n => "{seed}-{n}".pad_end(size))
  expect most_reads(edit tree, edit rng, names) <= 2
}

test "200 busy blocks stay in a cache of 256" {
  var rng = random.new(1), tree = Tree(Options { cached_names: 0, cached_blocks: 256 })
  for n in 0..600 {
    add(edit tree, "{n}/")
    add(edit tree, "{n}/f")
  }

  paths = List.filled_by(7000, _ => "{rng.below(200)}/f")
  for path in paths[..5000] { _ = reads_for(edit tree, path) }
  expect paths[5000..].sum(path => reads_for(edit tree, path)) == 0
}

test "100 of the longest names stay in a cache of 100 that has been full" {
  var rng = random.new(1), tree = tree_of(["f"], Options { cached_names: 100, cached_blocks: 0 })
  for n in 0..200 { _ = reads_for(edit tree, "old-{n}".pad_end(255)) }

  // The slash makes each path too long to be remembered whole.
  paths = List.filled_by(5000, _ => "/" + "{rng.below(100)}".pad_end(255))
  for path in paths[..4000] { _ = reads_for(edit tree, path) }
  expect paths[4000..].sum(path => reads_for(edit tree, path)) == 0
}

test "2,000 names that share their first 208 bytes soon cost no reads" {
  var tree = Tree()
  folder = tree.make_folder(tree.root(), "folder")
  prefix: List<u8> = [0x15, 0x7c, 0x4a, 0x7f, 0xb9, 0x79, 0x37, 0x9e]
  names = List.filled_by(2000, n => concat([prefix, "x".repeat(200), "{n}"]))
  for name in names { _ = tree.make_file(folder, name) }
  tree.forget()

  reads = reads_by_round(edit tree, 7, (edit own) => {
    for name in names { _ = own.resolve(folder, name) }
  })

  expect reads[4..] == [0, 0, 0]
}

test "20,000 short names soon cost no reads with the default options" {
  var tree = Tree()
  names = List.filled_by(20_000, n => "file-{n}.txt")
  for name in names { _ = tree.make_file(tree.root(), name) }
  tree.forget()

  reads = reads_by_round(edit tree, 4, (edit own) => {
    for name in names { _ = own.resolve(own.root(), name) }
  })

  expect reads[2..] == [0, 0]
}

test "one name in 200 projects of 2,584 folders soon costs no reads" {
  set_time_limit(120s)
  var tree = Tree(Options { cached_names: 256, cached_blocks: 16 })
  names = List.filled_by(2583, n => "{n}")
  projects = List.filled_by(200, n => {
    project = tree.make_folder(tree.root(), "project-{n}")
    _ = tree.make_file(project, "Makefile")
    for name in names { _ = tree.make_folder(project, name) }
    project
  })

  tree.forget()
  reads = reads_by_round(edit tree, 7, (edit own) => {
    for project in projects {
      expect not own.open_or_make_at(none, project, "Makefile").is_new
    }
  })

  expect reads[4..] == [0, 0, 0]
}
