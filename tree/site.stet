// Finds where a change by path is to be made. Nothing here changes the tree, so a call can check
// all that might refuse it before it begins.

import ../storage/cache { Cache }
import ./namespace { Namespace, Spot }
import ./trail { Trail }
import ./walk { Found, Stack, Stop }

// A path, with its root and the folder that its walk begins in.
pub data Route { root: Spot, first: Spot, path: [u8] }

// A path's last name, and the folder that the rest of the path leads to.
pub data Site {
  folder: Spot,
  // This hasn't been checked, and is empty if the path is only slashes.
  name: [u8],
  offset: Size,
  has_slash: Bool,
}

// Walks all but the last name.
pub fn Route.site(self, space: Namespace, edit cache: Cache, edit stack: Stack) -> Site fails Stop {
  from self

  trimmed = @path.trim_end_chars("/")
  offset = if trimmed.find_last('/') is some(slash) { slash + 1 } else { 0 }

  // What's walked is empty or ends in a slash, so it can only lead to a folder.
  found = @walk_to(offset, space, edit cache, edit stack)
  Site {
    folder: found.folder,
    name: trimmed[offset..],
    offset,
    has_slash: trimmed.size < @path.size,
  }
}

fn Route.walk_to(self, end: Size, space: Namespace, edit cache: Cache, edit stack: Stack) -> Found
    fails Stop {
  var trail = Trail()
  walk.walk(space, edit cache, edit stack, edit trail, @root, @first, @path[..end], :follow)
}
