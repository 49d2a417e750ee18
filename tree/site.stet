// Finds where a change by path is to be made. Nothing here changes the tree, so a call can check
// all that might refuse it before it begins.

part site_proofs

import ../storage/cache { Cache }
import ../storage/name { max_name_size }
import ./namespace { Namespace, Spot }
import ./trail { Trail }
import ./walk { Cursor, Found, Stack, Stop }

// A path, with its root and the folder that its walk begins in.
pub data Route { root: Spot, first: Spot, path: [u8] }

// What to do about folders that a path names, and that aren't there.
pub type MissingFolders = refuse | make

// A path's last name, and the way to it.
pub data Site {
  // The last folder on the way that exists.
  folder: Spot,
  // The part of the path from there to the name. It has no `..`, and no name that's too long.
  unmade: [u8] = [],
  // This hasn't been checked, and is empty if the path is only slashes.
  name: [u8],
  offset: Size,
  has_slash: Bool,
}

// Walks all but the last name.
pub fn Route.site(
  self,
  space: Namespace,
  edit cache: Cache,
  edit stack: Stack,
  missing_folders: MissingFolders,
) -> Site fails Stop {
  from self
  proved require @is_real(space)
  claim cache.ledger().has_names_of(old cache.ledger())
  claim if succeeds { @reaches(space, result.folder) }
  claim if fails Stop(stop) { @reaches_stop(space, stop) }

  trimmed = @path.trim_end_chars("/")
  offset = if trimmed.find_last('/') is some(slash) { slash + 1 } else { 0 }
  (name, has_slash) = (trimmed[offset..], trimmed.size < @path.size)

  // What's walked is empty or ends in a slash, so it can only lead to a folder.
  found = @walk_to(offset, space, edit cache, edit stack) catch stop {
    if missing_folders == :refuse or not @could_make(stop) { fail stop }
    @check_sizes(stop, offset)
    unmade = @path[stop.path_offset..offset]
    return Site { folder: stop.folder, unmade, name, offset, has_slash }
  }

  Site { folder: found.folder, name, offset, has_slash }
}

// Returns the folder that the whole path leads to, if it leads to one.
pub fn Route.folder(self, space: Namespace, edit cache: Cache, edit stack: Stack) -> Spot? {
  proved require @is_real(space)
  claim cache.ledger().has_names_of(old cache.ledger())
  claim if result is some(folder) { @reaches(space, folder) }

  found = @walk_to(@path.size, space, edit cache, edit stack) catch _ { return none }
  if found.node.kind == :folder { found.folder } else { none }
}

// Where a path leads, if it gets as far as its final name.
pub type Destination = found(Found) | free(Spot, List<u8>) | lacks_folder

// Walks the whole path. It ends in `:lacks_folder` if a slash demands one of the final name, which
// is a file or is missing.
pub fn Route.follow(self, space: Namespace, edit cache: Cache, edit stack: Stack) -> Destination
    fails Stop {
  proved require @is_real(space)
  claim cache.ledger().has_names_of(old cache.ledger())
  claim if succeeds and result is :found(found) {
    found.is_real(space) and @reaches(space, found.folder)
  }

  claim if succeeds and result is :free(folder, _) { @reaches(space, folder) }
  claim if fails Stop(stop) { @reaches_stop(space, stop) }

  found = @walk_to(@path.size, space, edit cache, edit stack) catch stop {
    rest = @text_from(stop.component, space)
    name = walk.first_component(rest)
    is_final = has_no_name(rest[name.size..])
      and stack[..stop.depth].all(cursor => has_no_name(@text_from(cursor, space)))
    if not is_final or stop.problem is not :missing | :not_folder { fail stop }

    // A text is only set aside if a slash follows its link.
    return if name.size < rest.size or stop.depth > 0 {
      :lacks_folder
    } else {
      :free(stop.folder, name)
    }
  }

  :found(found)
}

fn Route.text_from(self, cursor: Cursor, space: Namespace) -> [u8] {
  walk.text_of(space, cursor, @path)[cursor.at..]
}

fn has_no_name(text: [u8]) -> Bool { text.all(byte => byte == '/') }

// Whether a walk stopped for a folder that the caller named, and that the path stays below.
fn Route.could_make(self, stop: Stop) -> Bool {
  stop.problem == :missing
    and stop.component.link is none
    and not @path[stop.path_offset..].split('/').any(name => name == "..")
}

// Fails as the walk would have, if a name between its stop and `end` is too long.
fn Route.check_sizes(self, stop: Stop, end: Size) fails Stop {
  claim if fails Stop { folder, component, .. } { folder == stop.folder and component.link is none }

  var at = stop.path_offset
  for name in @path[at..end].split('/') {
    if name.size > max_name_size {
      fail Stop { ..stop, problem: :name_too_long, component: Cursor { at }, path_offset: at }
    }

    at += name.size + 1
  }
}

fn Route.walk_to(self, end: Size, space: Namespace, edit cache: Cache, edit stack: Stack) -> Found
    fails Stop {
  proved require @is_real(space)
  claim cache.ledger().has_names_of(old cache.ledger())
  claim if succeeds { result.is_real(space) and @reaches(space, result.folder) }
  claim if fails Stop(stop) { @reaches_stop(space, stop) }

  var trail = Trail()
  walk.walk(space, edit cache, edit stack, edit trail, @root, @first, @path[..end], :follow)
}
