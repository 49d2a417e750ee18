// Tells which folders are within which, by climbing their parents. None of this reads a block.

part of volume

// A climb only leaves an answer after this many steps, so a short one allocates nothing.
const steps_per_answer = 16

// Whether a folder is `top` or is somewhere below it. Both have to be in one volume.
pub inline fn Volumes.is_within(self, folder: FolderId, top: FolderId) -> Bool {
  claim terminates
  claim if @are_in_one_volume(folder, top) { result == @lineage.is_within(folder, top) }

  if @parent(top) == top {
    proof root_has_all(self, folder, top)
    return true
  }

  var at = folder
  while at != top and @parent(at) != at {
    decreases @lineage.rank(at)
    invariant @lineage.is_within(at, top) == @lineage.is_within(folder, top)

    at = @parent(at)
  }

  at == top
}

// Like `is_within`, for asking about many folders and one top. A climb ends at an answer that an
// earlier one left in `known`, or many deep folders would take quadratic time.
pub fn Volumes.is_within_cached(
  self,
  folder: FolderId,
  top: FolderId,
  edit known: Map<FolderId, Bool>,
) -> Bool {
  proved require @are_answers(known, top)
  claim result == @lineage.is_within(folder, top) and @are_answers(known, top)

  var at = folder, steps: Size = 0, passed = List<FolderId>()
  while at != top and @parent(at) != at and not known.has(at) {
    invariant @lineage.is_within(at, top) == @lineage.is_within(folder, top)
    invariant every below in passed {
      @lineage.is_within(below, top) == @lineage.is_within(folder, top)
    }

    steps += 1
    if steps % steps_per_answer == 0 { passed.push(at) }
    at = @parent(at)
  }

  answer = known.get(at) else { at == top }
  for below in passed { known[below] = answer }
  answer
}

// Whether a folder is within each of these, which takes one climb.
pub fn Volumes.is_within_all(self, folder: FolderId, take tops: Set<FolderId>) -> Bool {
  claim result == every top in old tops { @lineage.is_within(folder, top) }

  var at = folder
  while not tops.is_empty() {
    invariant @lineage.is_within(folder, at)
    invariant every top in old tops { tops.has(top) or @lineage.is_within(folder, top) }
    invariant every top in tops {
      (old tops).has(top) and @lineage.is_within(folder, top) == @lineage.is_within(at, top)
    }

    _ = tops.swap_remove(at)
    if @parent(at) == at { break }
    proof within_all_above(@lineage, folder, at)
    at = @parent(at)
  }

  tops.is_empty()
}

// Whether a move would take a folder out from under some mount's top. This is also true if it would
// take more than `max_steps` toward the root to tell.
pub fn Volumes.may_leave_a_top(self, moved: FolderId, to: FolderId, max_steps: Size) -> Bool {
  proved require @are_in_one_volume(moved, to)
  claim result or every top: FolderId {
    if @is_top(top) and top != moved and @lineage.is_within(moved, top) {
      @lineage.is_within(to, top)
    }
  }

  var at = moved
  for _ in 0..max_steps {
    invariant every top: FolderId {
      if @is_top(top) and top != moved and @lineage.is_within(moved, top) {
        @lineage.is_within(@parent(at), top)
      }
    }

    // A move that stays under the nearest top stays under all those above it.
    at = @parent(at)
    if @details[at].mounts_of > 0 or @parent(at) == at {
      proof within_all_above(@lineage, to, at)
      return not @is_within(to, at)
    }
  }

  true
}
