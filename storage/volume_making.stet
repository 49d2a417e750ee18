// Makes a file, a folder or a link.

part of volume

pub type Contents = file | folder | link([u8])

pub inline fn Volumes.create(
  edit self,
  edit cache: Cache,
  volume: VolumeId,
  folder: FolderId,
  bytes: [u8],
  contents: Contents,
) -> Node {
  proved require @is_folder(volume, folder)
  claim @keeps_mounts(old self) and @keeps_lines(old self)
  claim if fails { cache.stage(self).only_looked(old cache.stage(self)) }
  claim @marks_names(old self, cache.ledger(), old cache.ledger())
  claim if succeeds {
    @has_added(old self, volume, folder, result)
      and (result.kind == :folder) == (contents is :folder)
      and cache.ledger().has_names_of((old cache.ledger()).after_writing(folder, bytes, result))
  }

  name = checked_name(bytes)
  vacancy = cache.vacancy_for(@folders[folder].directory, folder, name) else fail Problem.exists
  node = @add_node(volume, folder, contents)
  cache.insert(edit @folders[folder].directory, vacancy, folder, name, node)
  node
}

inline fn Volumes.add_node(
  edit self,
  volume: VolumeId,
  folder: FolderId,
  contents: Contents,
) -> Node {
  proved require @is_folder(volume, folder)
  claim @keeps_mounts(old self) and @keeps_lines(old self)
  claim @is_changed(volume, folder, since: old @clock)
  claim @has_added(old self, volume, folder, result)
  claim (result.kind == :folder) == (contents is :folder)

  @note_change(volume, folder)
  match contents {
    :file => {
      serial = @take_serial(volume)
      Node { kind: :file, id: @volumes[volume].files.add(folder, serial) }
    }
    :folder => Node { kind: :folder, id: @add_folder(volume, folder) }
    :link(target) => {
      serial = @take_serial(volume)
      id = @vacant_links.pop() else { @grow_links() }
      @links[id] = Link { serial, volume, folder, target: stored_target(target) }
      Node { kind: :link, id }
    }
  }
}

inline fn Volumes.take_serial(edit self, volume: VolumeId) -> Int {
  @volumes[volume].last_serial += 1
  @volumes[volume].last_serial
}

fn Volumes.add_folder(edit self, volume: VolumeId, parent: FolderId) -> FolderId {
  proved require @is_folder(volume, parent)
  claim @keeps_mounts(old self) and @keeps_lines(old self)
  claim @has_added(old self, volume, parent, Node { kind: :folder, id: result })

  serial = @take_serial(volume)
  id = @vacant_folders.pop() else { @grow_folders() }
  spec before = @lineage
  proof removed_has_no_children(self, id)
  proof lineage.needs_a_child(before, parent, id)
  @folders[id].parent = parent
  (@details[id].serial, @details[id].volume) = (serial, volume)
  @details[parent].subfolders += 1
  @by_parent.add(parent, id)
  @lineage = proof_only(@lineage.with_parent(id, parent))
  proof leaf_changes_nothing(before, @lineage, id)
  id
}

// Adds a position for a folder, as if one had been removed from it.
fn Volumes.grow_folders(edit self) -> FolderId {
  claim result == old @folders.size
    and @details.size == result + 1
    and @details[result].serial == removed
  claim @keeps_mounts(old self) and @keeps_lines(old self) and @has_nodes_of(old self)
  claim @vacant_folders == old @vacant_folders and @volumes == old @volumes

  if @folders.size == no_folder { panic("there are too many folders") }
  id = FolderId(@folders.size)
  @folders.push(Folder { parent: id })
  @details.push(FolderDetails { serial: removed, volume: 0 })
  @lineage = proof_only(@lineage.grown())
  proof leaf_changes_nothing(old @lineage, @lineage, id)
  id
}

fn Volumes.grow_links(edit self) -> LinkId {
  @links.push(removed_link())
  LinkId(@links.size - 1)
}

fn stored_target(text: [u8]) -> Target {
  if text.size > short_target_size { return :long(text) }
  var bytes = [u8(0); short_target_size]
  bytes[..text.size].copy_from(text)
  :short(u8(text.size), bytes)
}
