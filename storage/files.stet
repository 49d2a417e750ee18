// A volume's table of files, which gives each one's folder and serial number.
//
// Files that are made one after another have consecutive serial numbers, so a page of the table
// usually only needs its first. Then a file takes four bytes, and a walk can tell its serial number
// without waiting for memory.

import ./node { FileSlot, FolderId, no_folder }
import ./positions_proofs { has_no_repeats }

const page_size = 1024

// Folders and links take serial numbers too. Up to this many slots are left empty to keep in step.
const max_skipped = 16

// `serials` is empty as long as they count up from `first_serial`.
type Page { first_serial: Int, serials: List<Int> = [] }

pub type Files {
  // A slot that has no file has `no_folder`.
  folders: List<FolderId> = [],
  pages: List<Page> = [],
  removed: List<FileSlot> = [],
}
  claim @pages.size == (@folders.size + page_size - 1) / page_size
  claim every at, page in @pages {
    page.serials.is_empty() or page.serials.size == min(@folders.size - at * page_size, page_size)
  }
  claim every slot in @removed { slot < @folders.size and @folders[slot] == no_folder }
  claim has_no_repeats(@removed)

pub spec data File { folder: FolderId, serial: Int }

// The file in a slot, if there is one.
pub spec fn Files.file(self, slot: FileSlot) -> File? {
  opaque
  if slot >= @folders.size or @folders[slot] == no_folder { return none }
  File { folder: @folders[slot], serial: serial_in(try @pages.get(slot / page_size), slot) }
}

spec fn serial_in(page: Page, slot: FileSlot) -> Int {
  page.serials.get(slot % page_size) else { page.first_serial + slot % page_size }
}

// Whether the two tables are the same but for one slot.
pub spec fn Files.differs_only_at(self, before: Files, slot: FileSlot) -> Bool {
  every other: FileSlot { other == slot or @file(other) == before.file(other) }
}

pub fn Files.new() -> Files {
  claim every slot: FileSlot { result.file(slot) is none }

  Files {}
}

pub fn Files.folder(self, slot: FileSlot) -> FolderId {
  claim result == (@file(slot)?.folder else no_folder)

  @folders[slot]
}

pub fn Files.move(edit self, slot: FileSlot, folder: FolderId) {
  require @folder(slot) != no_folder, folder != no_folder
  claim (old self).file(slot) is some(before) and @file(slot) == File { ..before, folder }
  claim @differs_only_at(old self, slot)

  @folders[slot] = folder
}

pub inline fn Files.serial(self, slot: FileSlot) -> Int {
  claim if @file(slot) is some(file) { result == file.serial }

  page = @pages[slot / page_size]
  if page.serials.is_empty() {
    page.first_serial + slot % page_size
  } else {
    page.serials[slot % page_size]
  }
}

pub fn Files.has(self, slot: FileSlot, serial: Int) -> Bool {
  claim result == (@file(slot)?.serial == serial)

  slot < @folders.size and @folders[slot] != no_folder and @serial(slot) == serial
}

// Serial numbers have to rise from one call to the next.
pub inline fn Files.add(edit self, folder: FolderId, serial: Int) -> FileSlot {
  require folder != no_folder
  claim (old self).file(result) is none and @file(result) == File { folder, serial }
  claim @differs_only_at(old self, result)

  if not @is_next(serial) { return @add_out_of_step(folder, serial) }
  @folders.push(folder)
  FileSlot(@folders.size - 1)
}

// Whether a new file would just carry on the last page's count.
inline fn Files.is_next(self, serial: Int) -> Bool {
  page = @pages.last() else return false
  used = @folders.size % page_size
  @removed.is_empty()
    and used > 0
    and page.serials.is_empty()
    and serial == page.first_serial + used
}

fn Files.add_out_of_step(edit self, folder: FolderId, serial: Int) -> FileSlot {
  require folder != no_folder
  claim (old self).file(result) is none and @file(result) == File { folder, serial }
  claim @differs_only_at(old self, result)

  slot = @removed.pop() else { @grow(serial) }
  @folders[slot] = folder
  if @serial(slot) != serial { @list_serial(slot, serial) }
  slot
}

pub fn Files.remove(edit self, slot: FileSlot) {
  require @folder(slot) != no_folder
  claim @file(slot) is none and @differs_only_at(old self, slot)

  @folders[slot] = no_folder
  @removed.push(slot)
}

// Gives back the memory of a table whose files have all been removed.
pub fn Files.release(edit self) {
  require @folders.all(folder => folder == no_folder)
  claim every slot: FileSlot { @file(slot) is none and (old self).file(slot) is none }

  self = Files()
}

fn Files.grow(edit self, serial: Int) -> FileSlot {
  claim old @folders.size <= result < @folders.size and @folders[result] == no_folder
  claim @removed == old @removed
  claim every slot: FileSlot { @file(slot) == (old self).file(slot) }

  used = @folders.size % page_size
  if used > 0 and @pages.last() is some(page) and page.serials.is_empty() {
    skipped = serial - page.first_serial - used
    if 0 < skipped <= max_skipped { @folders.grow_by(min(skipped, page_size - used), no_folder) }
  }

  if @folders.size % page_size == 0 { @pages.push(Page { first_serial: serial }) }
  if edit @pages.last() is some(page) and not page.serials.is_empty() { page.serials.push(serial) }
  @folders.push(no_folder)
  FileSlot(@folders.size - 1)
}

fn Files.list_serial(edit self, slot: FileSlot, serial: Int) {
  proved require slot < @folders.size
  claim serial_in(@pages[slot / page_size], slot) == serial
  claim @folders == old @folders and @differs_only_at(old self, slot)

  edit page = @pages[slot / page_size]
  if page.serials.is_empty() {
    used = min(@folders.size - (slot - slot % page_size), page_size)
    page.serials = List.filled_by(used, at => page.first_serial + at)
  }

  page.serials[slot % page_size] = serial
}
