// A path resolver that walks several simulated volumes through symbolic links, mount points and
// confined roots, reading as few directory blocks as it can.
//
// Names and paths are bytes, and text can be passed for them. A call that fails changes nothing.

pub module

import ./problem
import ./storage/directory { Directory }
import ./storage/disk { BlockCache }
import ./storage/slots
import ./storage/volume { Contents }
import ./tree/namespace { Namespace, Spot }

// A file, folder or link. Use it only with the tree that it came from.
pub type Place = namespace.Place
pub type Problem = problem.Problem
pub type Capacity = slots.Capacity

pub type Kind = file | folder | link

// How much a tree remembers. All of the memory is allocated when the tree is made.
pub data Options {
  // Directory blocks, at about 1 KB each.
  cached_blocks: Capacity = 256,
}

pub type Tree { namespace: Namespace, cache: BlockCache }

// Makes a tree with one empty volume at its root.
pub fn Tree.new(options: Options = Options {}) -> Tree {
  Tree { namespace: Namespace(), cache: BlockCache(options.cached_blocks) }
}

pub fn Tree.root(self) -> Place { @namespace.place(@namespace.root()) }

pub fn Tree.kind(self, place: Place) -> Kind fails Problem {
  match @namespace.node(@namespace.spot(place)).contents {
    :file => :file
    :folder(_) => :folder
    :link(_) => :link
  }
}

// Returns a folder's names, in the order of their bytes.
pub fn Tree.list(edit self, folder: Place) -> List<List<u8>> fails Problem {
  spot = @namespace.folder(folder)
  @namespace.volume(spot).names(edit @cache, spot.node)
}

pub fn Tree.make_file(edit self, folder: Place, name: [u8]) -> Place fails Problem {
  @make(folder, name, :file)
}

pub fn Tree.make_folder(edit self, folder: Place, name: [u8]) -> Place fails Problem {
  @make(folder, name, :folder(Directory()))
}

// How many directory blocks have been read from all the volumes so far.
pub fn Tree.block_reads(self) -> Int { @cache.reads }

// Drops all that's remembered, so that the next walk is a fresh one. No answer depends on this.
pub fn Tree.forget(edit self) { @cache.clear() }

fn Tree.make(edit self, folder: Place, name: [u8], take contents: Contents) -> Place fails Problem {
  spot = @namespace.folder(folder)
  node = @namespace.volume(spot).create(edit @cache, spot.node, name, contents)
  @namespace.place(Spot { ..spot, node })
}
