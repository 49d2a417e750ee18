// Drops a volume, so that a later one can have its position and its memory.

part of volume

// Empties a volume that no mount needs, and keeps its position and its root for `add`. Returns the
// serial numbers of all that was in it, and of the root.
pub fn Volumes.drop(edit self, edit cache: Cache, volume: VolumeId) -> List<Int> {
  claim @keeps_mounts(old self) and @keeps_lines(old self)
  claim @marks_names(old self, cache.ledger(), old cache.ledger())
  claim if fails { cache.stage(self).only_looked(old cache.stage(self)) }
  claim @keeps_others(old self, volume)
  claim if succeeds {
    @generation_of(volume) > (old self).generation_of(volume) and every folder: FolderId {
      if @is_folder(volume, folder) { @mounts_of(folder) == 0 }
    }
  }

  root = Node { kind: :folder, id: @root(volume) }
  emptied = @folders_to_empty(volume, root, mounts: :refuse)
  var serials = @empty_folders(edit cache, volume, root.id, emptied)
  serials.push(@serial(volume, root))
  @retire(volume)
  serials
}

fn Volumes.retire(edit self, volume: VolumeId) {
  claim @has_nodes_of(old self) and @keeps_mounts(old self) and @keeps_lines(old self)
  claim @clock == old @clock and @histories == old @histories and @details == old @details
  claim @generation_of(volume) > (old self).generation_of(volume)
  claim every folder: FolderId {
    if @is_folder(volume, folder) { @mounts_of(folder) == 0 }
  }

  root = @root(volume)
  if @details[root].subfolders > 0 or @has_mounts(root) { panic("a volume wasn't ready to go") }
  prove every folder: FolderId {
    if @is_folder(volume, folder) { folder == root }
  } by {
    root_has_all(self, folder, root)
    if folder != root { lineage.needs_a_child(@lineage, folder, root) }
  }

  // allow(slow-guard): it looks once at each slot of a table that's about to be freed.
  @volumes[volume].files.release()
  @volumes[volume].generation += 1
  @vacant_volumes.push(volume)
}
