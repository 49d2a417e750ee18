// Turns a path into a position in the tree.

import ../problem { Problem }
import ../storage/block { max_name_size }
import ../storage/disk { BlockCache }
import ./namespace { Namespace, Spot }

// The component at which a walk failed, and the folder that the walk had reached.
pub data Stop { problem: Problem, folder: Spot, path_offset: Size }

// Walks a path from `start`, which is a folder.
pub fn walk(space: Namespace, edit cache: BlockCache, start: Spot, path: [u8]) -> Spot fails Stop {
  var here = start, next: Size = 0
  loop {
    at = path.skip(next, "/")
    if at == path.size { return here }

    name = first_component(path[at..])
    next = at + name.size
    if name == "." { continue }
    if name == ".." {
      here = space.parent(here)
      continue
    }

    stop = Stop { problem: :missing, folder: here, path_offset: at }
    if name.size > max_name_size { fail Stop { ..stop, problem: :name_too_long } }
    node = space.volume(here).lookup(edit cache, here.node, name) else fail stop
    found = Spot { ..here, node }

    needs_folder = next < path.size
    if needs_folder and space.node(found).contents is not :folder(_) {
      fail Stop { ..stop, problem: :not_folder }
    }

    here = found
  }
}

pub fn first_component(text: [u8]) -> [u8] { text[..text.find_or_end('/')] }
