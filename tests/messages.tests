// Checks the text that callers show to people.

import pathwalk { Kind, Problem }
import ./helpers { failure, tree_of }

table text_of(problem: Problem) -> Str {
  :missing        => "no such name"
  :not_folder     => "not a folder"
  :name_too_long  => "a name can have at most 255 bytes"
  :bad_name       => "a name can't be empty, . or .., or have a slash"
  :exists         => "that name is taken"
  :empty_path     => "the path is empty"
  :too_many_links => "a loop of links, or more than 40 in one walk"
  :not_link       => "not a link"
  :not_empty      => "the folder isn't empty"
  :is_folder      => "that is a folder"
  :into_itself    => "a folder can't be moved into itself"
  :busy           => "a mount is in the way"
  :crosses_mounts => "a rename can't leave its mount"
  :not_mounted    => "not the top of a mount"
  :outside_root   => "the starting folder is outside the root"
  :stale          => "that place is no longer in the tree"
}

test "each problem has its own text" {
  for problem in Problem.all { expect "{problem}" == text_of(problem) }
}

test "a kind is shown by its name" {
  expect Kind.all.map(kind => "{kind}") == ["file", "folder", "link"]
}

test "a folder where a file is wanted has one message, for opening and for renaming" {
  var tree = tree_of(["usr/", "usr/lib/", "box/", "box/etc/", "box/etc/conf"])
  root = tree.root()
  opening = failure(() => tree.open_or_make_at(none, root, "/usr"))
  expect "{opening}" == `"usr" at byte 1: that is a folder`
  renaming = failure(() => tree.rename_at(none, root, "/box/etc/conf", "/usr/lib"))
  expect "{renaming}" == `in the new path, "lib" at byte 5: that is a folder`
}
