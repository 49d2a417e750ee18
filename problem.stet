// Why a walk failed, or why a change was refused.
pub table Problem | message: Str {
  missing         | "no such name"
  not_folder      | "not a folder"
  name_too_long   | "a name can have at most 255 bytes"
  bad_name        | "a name can't be empty, . or .., or have a slash"
  exists          | "that name is taken"
  empty_path      | "the path is empty"
  too_many_links  | "a loop of links, or more than 40 in one walk"
  not_link        | "not a link"
  not_empty       | "the folder isn't empty"
  is_folder       | "that is a folder"
  into_itself     | "a folder can't be moved into itself"
  busy            | "a mount is in the way"
  crosses_mounts  | "a rename can't leave its mount"
  not_mounted     | "not the top of a mount"
  outside_root    | "the starting folder is outside the root"
  stale           | "that place is no longer in the tree"
}

Problem is Shown {
  fn text(self) -> Text { @message }
}
