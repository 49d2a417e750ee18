// The only way to the directory blocks, which enters each write and each search in a ledger. The
// proofs stop here.

import ./directory { Directories, Directory, Opening, Placement }
import ./disk { Capacity }
import ./ledger { Ledger }
import ./name { Name }
import ./node { FolderId, Node }

pub type Catalog {
  directories: Directories,
  pub readonly ledger: ProofOnly<Ledger> = proof_only(Ledger.new()),
}

pub fn Catalog.new(cached_blocks: Capacity) -> Catalog {
  claim result.ledger.is_honored

  Catalog { directories: Directories(cached_blocks) }
}

pub inline fn Catalog.find(edit self, directory: Directory, folder: FolderId, name: Name) -> Node? {
  spec written = old @ledger.names.get(folder, name.bytes)
  claim identical(@ledger, (old @ledger).after_search(result == written))

  found = @directories.find(directory, name)
  @ledger = proof_only(@ledger.after_search(found == written))
  found
}

pub inline fn Catalog.placement(
  edit self,
  directory: Directory,
  folder: FolderId,
  name: Name,
) -> Placement {
  spec written = old @ledger.names.get(folder, name.bytes)
  claim identical(@ledger, (old @ledger).after_search(occupant(result) == written))

  found = @directories.placement(directory, name)
  @ledger = proof_only(@ledger.after_search(occupant(found) == written))
  found
}

spec fn occupant(placement: Placement) -> Node? {
  if placement is :taken(node) { node } else { none }
}

pub inline fn Catalog.insert(
  edit self,
  edit directory: Directory,
  opening: Opening,
  folder: FolderId,
  name: Name,
  node: Node,
) {
  claim identical(@ledger, (old @ledger).after_writing(folder, name.bytes, node))

  @directories.insert(edit directory, opening, name, node)
  @ledger = proof_only(@ledger.after_writing(folder, name.bytes, node))
}

pub fn Catalog.remove(edit self, edit directory: Directory, folder: FolderId, name: Name) {
  claim identical(@ledger, (old @ledger).after_writing(folder, name.bytes, none))

  @directories.remove(edit directory, name)
  @ledger = proof_only(@ledger.after_writing(folder, name.bytes, none))
}

pub fn Catalog.list(edit self, directory: Directory, edit names: List<List<u8>>) {
  @directories.list(directory, edit names)
}

pub fn Catalog.block_reads(self) -> Int { @directories.block_reads() }

pub fn Catalog.forget(edit self) { @directories.forget() }
