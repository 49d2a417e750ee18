// Which folder is in which, for proofs. None of this is compiled.

import ./node { FolderId }

// Each folder's parent, unless it's a volume's root or was removed. A folder ranks above its
// parent, so no folder is inside itself, and every climb ends.
pub spec type Lineage {
  pub readonly parents: List<FolderId?> = [],
  pub readonly ranks: List<Int> = [],
}
  claim @ranks.size == @parents.size
  claim every rank in @ranks { rank >= 0 }
  claim every folder, parent in @parents {
    if parent is some(up) { up < @parents.size and @ranks[up] < @ranks[folder] }
  }

pub spec fn Lineage.new() -> Lineage { Lineage {} }

pub spec fn Lineage.parent(self, folder: Int) -> FolderId? { try @parents.get(folder) }

pub spec fn Lineage.rank(self, folder: Int) -> Int { @ranks.get(folder) else 0 }

// Whether a folder is `top` or is somewhere below it.
pub spec fn Lineage.is_within(self, folder: Int, top: Int) -> Bool {
  decreases @rank(folder)

  folder == top or (@parent(folder) is some(up) and @is_within(up, top))
}

// Adds a folder that has no parent.
pub spec fn Lineage.grown(self) -> Lineage {
  opaque

  claim result.parents == @parents + [none]

  Lineage { parents: @parents + [none], ranks: @ranks + [0] }
}

// Moves a folder, with all that's in it, anywhere but into itself.
pub spec fn Lineage.with_parent(self, moved: FolderId, parent: FolderId?) -> Lineage {
  opaque

  require moved < @parents.size
  require if parent is some(up) { up < @parents.size and not @is_within(up, moved) }
  claim result.parents == @parents.with_item_at(moved, parent)

  lift = if parent is some(up) { @rank(up) + 1 } else { 0 }
  ranks = range_list(0, @ranks.size).map(folder => {
    @rank(folder) + if @is_within(folder, moved) { lift } else { 0 }
  })

  Lineage { parents: @parents.with_item_at(moved, parent), ranks }
}

// Whether at most one folder's parent differs.
pub spec fn Lineage.differs_only_at(self, before: Lineage, moved: Int) -> Bool {
  every folder: FolderId { folder == moved or @parent(folder) == before.parent(folder) }
}

// A climb that doesn't pass through the moved folder is as it was.
proof fn stays_within(before: Lineage, after: Lineage, moved: Int, folder: FolderId, top: Int) {
  require after.differs_only_at(before, moved), before.is_within(folder, top)
  require not before.is_within(folder, moved) or before.is_within(top, moved)
  decreases before.rank(folder)
  claim after.is_within(folder, top)

  if folder != top and before.parent(folder) is some(up) {
    ranks_fall(before, up, top)
    if before.is_within(top, moved) { ranks_fall(before, top, moved) }
    stays_within(before, after, moved, up, top)
  }
}

pub proof fn ranks_fall(lineage: Lineage, folder: Int, top: Int) {
  require lineage.is_within(folder, top)
  decreases lineage.rank(folder)
  claim lineage.rank(top) <= lineage.rank(folder)

  if folder != top and lineage.parent(folder) is some(up) { ranks_fall(lineage, up, top) }
}

proof fn within_is_transitive(lineage: Lineage, folder: Int, middle: Int, top: Int) {
  require lineage.is_within(folder, middle), lineage.is_within(middle, top)
  decreases lineage.rank(folder)
  claim lineage.is_within(folder, top)

  if folder != middle and lineage.parent(folder) is some(up) {
    within_is_transitive(lineage, up, middle, top)
  }
}

pub proof fn within_all_above(lineage: Lineage, folder: Int, middle: Int) {
  claim every top: FolderId {
    if lineage.is_within(folder, middle) and lineage.is_within(middle, top) {
      lineage.is_within(folder, top)
    }
  }
}

// Of two folders that a third is within, one is within the other.
pub proof fn ancestors_nest(lineage: Lineage, folder: Int, one: Int, other: Int) {
  decreases lineage.rank(folder)
  claim if lineage.is_within(folder, one) and lineage.is_within(folder, other) {
    lineage.is_within(one, other) or lineage.is_within(other, one)
  }

  if lineage.parent(folder) is some(up) { ancestors_nest(lineage, up, one, other) }
}

// Only a folder that's some folder's parent has anything else within it.
pub proof fn needs_a_child(lineage: Lineage, folder: Int, top: FolderId) {
  require lineage.parents.count_of(top) == 0, folder != top
  decreases lineage.rank(folder)
  claim not lineage.is_within(folder, top)

  if lineage.parent(folder) is some(up) { needs_a_child(lineage, up, top) }
}

// Giving a childless folder a parent, or taking that away, changes nothing for the others.
pub proof fn leaf_changes_nothing(before: Lineage, after: Lineage, leaf: FolderId) {
  require after.differs_only_at(before, leaf)
  require before.parents.count_of(leaf) == 0, after.parents.count_of(leaf) == 0
  claim every folder: FolderId, top: FolderId {
    folder == leaf or after.is_within(folder, top) == before.is_within(folder, top)
  } by {
    // No climb passes through the leaf, either before or after.
    if folder != leaf {
      needs_a_child(before, folder, leaf)
      needs_a_child(after, folder, leaf)
      if before.is_within(folder, top) { stays_within(before, after, leaf, folder, top) }
      if after.is_within(folder, top) { stays_within(after, before, leaf, folder, top) }
    }
  }
}

// Whether moving a folder to a new parent would take `folder` out from under `top`.
pub spec fn Lineage.would_part(self, folder: Int, top: Int, moved: Int, new_parent: Int) -> Bool {
  @is_within(folder, moved) and not @is_within(top, moved) and not @is_within(new_parent, top)
}

pub proof fn move_parts_no_more(before: Lineage, after: Lineage, moved: FolderId, to: FolderId) {
  require after.differs_only_at(before, moved), after.parent(moved) == to
  require not before.is_within(to, moved)
  claim every folder: FolderId, top: FolderId {
    if before.is_within(folder, top) and not before.would_part(folder, top, moved, to) {
      after.is_within(folder, top)
    }
  } by {
    // A climb that passes the moved folder goes on from its new parent. Any other is as it was.
    if before.is_within(folder, moved) and not before.is_within(top, moved) {
      stays_within(before, after, moved, folder, moved)
      stays_within(before, after, moved, to, top)
      within_is_transitive(after, folder, moved, top)
    } else {
      stays_within(before, after, moved, folder, top)
    }
  }
}
