// The terms that the claims about volumes are written in, and their lemmas.

part of volume

// A node that hasn't been removed. A root's folder is itself, and only a link has a target.
pub spec data Standing { serial: Int, folder: FolderId, target: List<u8> = [] }

pub spec fn Volumes.standing(self, volume: VolumeId, node: Node) -> Standing? {
  match node.kind {
    :file => {
      file = try (try @volumes.get(volume)).files.file(node.id)
      Standing { serial: file.serial, folder: file.folder }
    }
    :folder => {
      if not @is_folder(volume, node.id) { return none }
      Standing { serial: @details[node.id].serial, folder: @folders[node.id].parent }
    }
    :link => {
      link = try @links.get(node.id)
      if link.serial == removed or link.volume != volume { return none }
      Standing { serial: link.serial, folder: link.folder, target: text_of(link.target) }
    }
  }
}

pub spec fn Volumes.target_of(self, link: LinkId) -> [u8] {
  own = @links.get(link) else return []
  text_of(own.target)
}

spec fn text_of(target: Target) -> [u8] {
  match target {
    :short(size, bytes) => bytes[..min(size, short_target_size)]
    :long(bytes) => bytes
  }
}

pub spec fn Volumes.is_folder(self, volume: Int, folder: FolderId) -> Bool {
  is_live(@details, volume, folder)
}

spec fn is_live(details: [FolderDetails], volume: Int, folder: FolderId) -> Bool {
  folder < details.size and details[folder].serial != removed and details[folder].volume == volume
}

pub spec fn Volumes.are_in_one_volume(self, folder: FolderId, other: FolderId) -> Bool {
  @details.get(folder) is some(own) and own.serial != removed and @is_folder(own.volume, other)
}

pub spec fn Volumes.are_within(self, folders: [FolderId], volume: VolumeId, top: Node) -> Bool {
  every folder in folders {
    top.kind == :folder and @is_folder(volume, folder) and @lineage.is_within(folder, top.id)
  }
}

// Whether a map rightly says which of its folders are within `top`.
pub spec fn Volumes.are_answers(self, known: Map<FolderId, Bool>, top: FolderId) -> Bool {
  every folder, answer in known { answer == @lineage.is_within(folder, top) }
}

pub spec fn Volumes.is_child(self, volume: VolumeId, node: Node, folder: FolderId) -> Bool {
  @standing(volume, node)?.folder == folder and (node.kind != :folder or node.id != folder)
}

pub spec fn Volumes.mounts_on(self, folder: FolderId) -> Int {
  @details.get(folder)?.mounts_on else 0
}

pub spec fn Volumes.mounts_of(self, folder: FolderId) -> Int {
  @details.get(folder)?.mounts_of else 0
}

// Whether a mount could have a folder as its top. The first mount isn't counted, and has a root.
pub spec fn Volumes.is_top(self, folder: FolderId) -> Bool {
  @mounts_of(folder) > 0 or @parent_of(folder) == folder
}

pub spec fn Volumes.root_of(self, volume: VolumeId) -> FolderId? { @volumes.get(volume)?.root }

pub spec fn Volumes.cover_of(self, folder: FolderId) -> u32 { @folders.get(folder)?.cover else 0 }

pub spec fn Volumes.last_serial(self, volume: VolumeId) -> Int {
  @volumes.get(volume)?.last_serial else -1
}

pub spec fn Volumes.generation_of(self, volume: VolumeId) -> Int {
  @volumes.get(volume)?.generation else 0
}

spec fn Volumes.history(self, volume: VolumeId) -> History {
  @histories.get(volume) else History {}
}

spec fn Volumes.changed_at(self, folder: FolderId) -> Time {
  @details.get(folder)?.changed_at else 0
}

pub spec fn Volumes.is_reshaped(self, volume: VolumeId, since: Time) -> Bool {
  @history(volume).reshaped_at > since
}

pub spec fn Volumes.is_changed(self, volume: VolumeId, folder: FolderId, since: Time) -> Bool {
  @history(volume).changed_at > since and @changed_at(folder) > since
}

// The rest of these compare the volumes with how they were before a change.

// Each node is one that was there, with its serial number and its target, or has a new number.
pub spec fn Volumes.keeps_identities(self, before: Volumes) -> Bool {
  @keeps_dropped(before)
    and (every volume: VolumeId { @last_serial(volume) >= before.last_serial(volume) })
    and every volume: VolumeId, node: Node {
      if @standing(volume, node) is some(now) and now.serial <= before.last_serial(volume) {
        before.standing(volume, node) is some(was)
          and was.serial == now.serial
          and was.target == now.target
      }
    }
}

// No position goes back to a volume that had it before.
pub spec fn Volumes.keeps_dropped(self, before: Volumes) -> Bool {
  every volume: VolumeId { @generation_of(volume) >= before.generation_of(volume) }
}

// A file is where it was unless its folder is marked as changed, and a folder or a link is unless
// its volume is marked as reshaped.
pub spec fn Volumes.follows(self, before: Volumes) -> Bool {
  @has_later_marks(before) and every volume: VolumeId, node: Node {
    if before.standing(volume, node) is some(was) {
      @standing(volume, node) == was
        or if node.kind == :file {
          @is_changed(volume, was.folder, since: before.clock)
        } else {
          @is_reshaped(volume, since: before.clock)
        }
    }
  }
}

// A name means what it did unless its folder is marked as changed. If it was a folder's or a
// link's, the volume is marked as reshaped too.
pub spec fn Volumes.marks_names(self, before: Volumes, ledger: Ledger, earlier: Ledger) -> Bool {
  if ledger.is_honored {
    earlier.is_honored and every volume: VolumeId, folder: FolderId, name: List<u8> {
      was = earlier.names.get(folder, name)
      if before.is_folder(volume, folder) and ledger.names.get(folder, name) != was {
        @marks(before, volume, folder, was)
      }
    }
  }
}

spec fn Volumes.marks(
  self,
  before: Volumes,
  volume: VolumeId,
  folder: FolderId,
  node: Node?,
) -> Bool {
  @is_changed(volume, folder, since: before.clock)
    and if node is some(own) and own.kind != :file { @is_reshaped(volume, since: before.clock) }
}

// No mark is ever taken back.
pub spec fn Volumes.has_later_marks(self, before: Volumes) -> Bool {
  @clock >= before.clock
    and (every volume: VolumeId {
      is_later(@history(volume).reshaped_at, before.history(volume).reshaped_at, before.clock)
        and is_later(@history(volume).changed_at, before.history(volume).changed_at, before.clock)
    })
    and every folder: FolderId {
      is_later(@changed_at(folder), before.changed_at(folder), before.clock)
    }
}

spec fn is_later(mark: Time, earlier: Time, clock: Time) -> Bool { mark == earlier or mark > clock }

// Each folder has the same mounts, and is still there if it has any or is a root.
pub spec fn Volumes.keeps_mounts(self, before: Volumes) -> Bool {
  @keeps_mounted_folders(before) and every folder: FolderId {
    @mounts_on(folder) == before.mounts_on(folder)
      and @mounts_of(folder) == before.mounts_of(folder)
      and @cover_of(folder) == before.cover_of(folder)
  }
}

spec fn Volumes.keeps_mounted_folders(self, before: Volumes) -> Bool {
  (every volume: VolumeId {
    before.root_of(volume) is none or @root_of(volume) == before.root_of(volume)
  })
    and every volume: VolumeId, folder: FolderId {
      if before.is_folder(volume, folder)
          and before.mounts_on(folder) + before.mounts_of(folder) > 0 {
        @is_folder(volume, folder)
      }
    }
}

// No node has come, gone or moved.
pub spec fn Volumes.has_tree_of(self, before: Volumes) -> Bool {
  @has_nodes_of(before) and identical(@lineage, before.lineage) and @volumes == before.volumes
}

// The nodes are as they were, but a mount of `top` on `point` has been counted, or taken off.
pub spec fn Volumes.has_counted(
  self,
  before: Volumes,
  top: FolderId,
  point: FolderId,
  step: Int,
) -> Bool {
  @has_tree_of(before) and every folder: FolderId {
    @mounts_on(folder) == before.mounts_on(folder) + (if folder == point { step } else { 0 })
      and @mounts_of(folder) == before.mounts_of(folder) + (if folder == top { step } else { 0 })
      and (folder == point or @cover_of(folder) == before.cover_of(folder))
  }
}

// Each folder that's still there is within just the folders that it was.
pub spec fn Volumes.keeps_lines(self, before: Volumes) -> Bool {
  every folder: FolderId, top: FolderId {
    if before.is_there(folder) and @is_there(folder) {
      @lineage.is_within(folder, top) == before.lineage.is_within(folder, top)
    }
  }
}

// Each folder that's still there is within all that it was, unless the move took it out.
pub spec fn Volumes.keeps_lines_but_for(self, before: Volumes, moved: Node, to: FolderId) -> Bool {
  every folder: FolderId, top: FolderId {
    if before.is_there(folder)
        and @is_there(folder)
        and before.is_there(top)
        and @is_there(top)
        and before.lineage.is_within(folder, top) {
      @lineage.is_within(folder, top)
        or (moved.kind == :folder and before.lineage.would_part(folder, top, moved.id, to))
    }
  }
}

pub spec fn Volumes.is_there(self, folder: FolderId) -> Bool {
  folder < @details.size and @details[folder].serial != removed
}

pub spec fn Volumes.differs_only_at(self, before: Volumes, volume: VolumeId, node: Node) -> Bool {
  every other_volume: VolumeId, other: Node {
    (other_volume == volume and other == node)
      or @standing(other_volume, other) == before.standing(other_volume, other)
  }
}

pub spec fn Volumes.has_nodes_of(self, before: Volumes) -> Bool {
  every volume: VolumeId, node: Node { @standing(volume, node) == before.standing(volume, node) }
}

// A folder has the names that it had, and the same nodes are in it.
pub spec fn Volumes.keeps_folder(
  self,
  before: Volumes,
  ledger: Ledger,
  earlier: Ledger,
  folder: FolderId,
) -> Bool {
  (every name: List<u8> {
    ledger.names.get(folder, name) == earlier.names.get(folder, name)
  })
    and every volume: VolumeId, node: Node {
      @is_child(volume, node, folder) == before.is_child(volume, node, folder)
    }
}

pub spec fn Volumes.has_added(
  self,
  before: Volumes,
  volume: VolumeId,
  folder: FolderId,
  node: Node,
) -> Bool {
  @differs_only_at(before, volume, node)
    and before.standing(volume, node) is none
    and (node.kind != :folder or not before.is_there(node.id))
    and @is_child(volume, node, folder)
}

// Nodes have gone, and none has come or moved.
spec fn Volumes.has_only_lost(self, before: Volumes) -> Bool {
  every volume: VolumeId, node: Node {
    @standing(volume, node) is none or @standing(volume, node) == before.standing(volume, node)
  }
}

// Each node is as it was, in every volume, unless it's `top` or was below it in its own volume.
pub spec fn Volumes.loses_only(self, before: Volumes, own: VolumeId, top: Node) -> Bool {
  every volume: VolumeId, node: Node {
    @standing(volume, node) == before.standing(volume, node)
      or (volume == own and (node == top or before.is_below(volume, node, top)))
  }
}

// Each node of every other volume is as it was.
pub spec fn Volumes.keeps_others(self, before: Volumes, own: VolumeId) -> Bool {
  every volume: VolumeId, node: Node {
    volume == own or @standing(volume, node) == before.standing(volume, node)
  }
}

spec fn Volumes.is_below(self, volume: VolumeId, node: Node, top: Node) -> Bool {
  top.kind == :folder
    and @standing(volume, node) is some(own)
    and @lineage.is_within(own.folder, top.id)
}

// What one removal from `folder` keeps.
spec fn Volumes.has_removed(
  self,
  before: Volumes,
  ledger: Ledger,
  earlier: Ledger,
  folder: FolderId,
) -> Bool {
  @has_shrunk(before, ledger, earlier) and every other: FolderId {
    other == folder or @keeps_folder(before, ledger, earlier, other)
  }
}

// What any number of removals from `top` and the folders below it keep.
pub spec fn Volumes.is_pruned(
  self,
  before: Volumes,
  ledger: Ledger,
  earlier: Ledger,
  top: FolderId,
) -> Bool {
  @has_shrunk(before, ledger, earlier) and every other: FolderId {
    before.lineage.is_within(other, top) or @keeps_folder(before, ledger, earlier, other)
  }
}

spec fn Volumes.has_shrunk(self, before: Volumes, ledger: Ledger, earlier: Ledger) -> Bool {
  @has_only_lost(before)
    and @keeps_mounts(before)
    and @keeps_lines(before)
    and @keeps_identities(before)
    and @follows(before)
    and @marks_names(before, ledger, earlier)
}

// Only times and names differ.
spec fn Volumes.has_tables_of(self, before: Volumes) -> Bool {
  @volumes == before.volumes
    and @links == before.links
    and identical(@lineage, before.lineage)
    and @details.size == before.details.size
    and (every id, own in @details {
      own == FolderDetails { ..before.details[id], changed_at: own.changed_at }
    })
    and every id, own in @folders {
      own.parent == before.folders[id].parent and own.cover == before.folders[id].cover
    }
}

// Every folder of a volume is within the one that has no parent.
pub proof fn root_has_all(volumes: Volumes, folder: FolderId, top: FolderId) {
  decreases volumes.lineage.rank(folder)
  claim if volumes.are_in_one_volume(folder, top) and volumes.parent_of(top) == top {
    volumes.lineage.is_within(folder, top)
  }

  if volumes.lineage.parent(folder) is some(up) { root_has_all(volumes, up, top) }
}

pub proof fn within_one_volume(
  volumes: Volumes,
  volume: VolumeId,
  folder: FolderId,
  top: FolderId,
) {
  decreases volumes.lineage.rank(folder)
  claim if volumes.is_folder(volume, folder) and volumes.lineage.is_within(folder, top) {
    volumes.is_folder(volume, top)
  }

  if volumes.lineage.parent(folder) is some(up) { within_one_volume(volumes, volume, up, top) }
}

proof fn removed_has_no_children(volumes: Volumes, folder: FolderId) {
  require not volumes.is_there(folder)
  claim volumes.lineage.parents.count_of(folder) == 0
}

proof fn pruning_goes_on(
  first: Stage<Volumes>,
  before: Stage<Volumes>,
  after: Stage<Volumes>,
  top: FolderId,
  folder: FolderId,
) {
  require before.tree.is_pruned(first.tree, before.ledger, first.ledger, top)
  require after.tree.has_removed(before.tree, after.ledger, before.ledger, folder)
  require before.tree.is_there(folder), first.tree.lineage.is_within(folder, top)
  claim after.tree.is_pruned(first.tree, after.ledger, first.ledger, top)

  prove every other: FolderId {
    if after.tree.is_there(other) { before.tree.is_there(other) }
  } by {
    if after.tree.details.get(other) is some(own) {
      prove if after.tree.is_there(other) {
        before.tree.standing(own.volume, Node { kind: :folder, id: other }) is not none
      }
    }
  }

  prove every volume: VolumeId {
    if first.tree.is_folder(volume, folder) { before.tree.is_folder(volume, folder) }
  } by {
    prove first.tree.standing(before.tree.details[folder].volume, Node {
      kind: :folder,
      id: folder,
    }) is not none
  }
}
