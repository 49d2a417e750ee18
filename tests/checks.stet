// What the tests, the twins and the scripts in test/ share. Those last two can't import a .tests
// file.

import pathwalk { FileId }

pub fn ensure(holds: Bool, rule: Str) {
  if not holds { panic("not so: {rule}") }
}

// Sorts ids that came in any order, so that they can be compared.
pub fn in_order(ids: [FileId]) -> List<FileId> { ids.sorted_by(id => id.serial) }
