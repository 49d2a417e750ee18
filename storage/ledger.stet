// Which names have been written to the disk, for proofs. None of this is compiled.

import ./node { FolderId, Node }

pub spec type Names { nodes: SpecMap<(FolderId, List<u8>), Node> }

pub spec fn Names.new() -> Names { Names { nodes: SpecMap() } }

pub spec fn Names.get(self, folder: FolderId, name: [u8]) -> Node? { @nodes.get((folder, name)) }

pub spec fn Names.with_name(self, folder: FolderId, name: [u8], node: Node?) -> Names {
  key = (folder, name)
  Names { nodes: if node is some(own) { @nodes.with_entry(key, own) } else { @nodes.without(key) } }
}

// The directory blocks are only tested, so no proof assumes that they work. Instead `is_honored`
// says whether every search of them so far has found what was last written for its name.
pub spec data Ledger { names: Names, is_honored: Bool }

pub spec fn Ledger.new() -> Ledger { Ledger { names: Names.new(), is_honored: true } }

// Whether it came from `before` by searches alone.
pub spec fn Ledger.has_names_of(self, before: Ledger) -> Bool {
  identical(@names, before.names) and (before.is_honored or not @is_honored)
}

pub spec fn Ledger.after_writing(self, folder: FolderId, name: [u8], node: Node?) -> Ledger {
  Ledger { ..self, names: @names.with_name(folder, name, node) }
}

pub spec fn Ledger.after_search(self, was_right: Bool) -> Ledger {
  Ledger { ..self, is_honored: @is_honored and was_right }
}

// A tree, or a layer of one, with the ledger of its names at the same moment.
pub spec data Stage<T> { tree: T, ledger: Ledger }

// Whether nothing has changed since `before`, though names may have been looked up.
pub spec fn Stage.only_looked(self, before: Stage<T>) -> Bool {
  identical(@tree, before.tree) and @ledger.has_names_of(before.ledger)
}
