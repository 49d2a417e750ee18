// A volume's table of files, which gives each one's folder and serial number.
//
// Files that are made one after another have consecutive serial numbers, so a page of the table
// usually only needs its first. Then a file takes four bytes, and a walk can tell its serial number
// without waiting for memory.

import ./node { FileSlot, FolderId }

const page_size = 1024

// The folder of a slot that has no file.
const vacant: FolderId = 0xffff_ffff

// Folders and links take serial numbers too. Up to this many slots are left empty to keep in step.
const max_skipped = 16

// `serials` is empty as long as they count up from `first_serial`.
type Page { first_serial: Int, serials: List<Int> = [] }

pub type Files {
  folders: List<FolderId> = [],
  pages: List<Page> = [],
  removed: List<FileSlot> = [],
}

pub fn Files.new() -> Files { Files {} }

pub fn Files.folder(self, slot: FileSlot) -> edit FolderId { @folders[slot] }

pub inline fn Files.serial(self, slot: FileSlot) -> Int {
  page = @pages[slot / page_size]
  if page.serials.is_empty() {
    page.first_serial + slot % page_size
  } else {
    page.serials[slot % page_size]
  }
}

pub fn Files.has(self, slot: FileSlot, serial: Int) -> Bool {
  slot < @folders.size and @folders[slot] != vacant and @serial(slot) == serial
}

// Serial numbers have to rise from one call to the next.
pub inline fn Files.add(edit self, folder: FolderId, serial: Int) -> FileSlot {
  if not @is_next(serial) { return @add_out_of_step(folder, serial) }
  @folders.push(folder)
  FileSlot(@folders.size - 1)
}

// Whether a new file would just carry on the last page's count.
inline fn Files.is_next(self, serial: Int) -> Bool {
  page = @pages.last() else return false
  used = @folders.size % page_size
  @removed.is_empty()
    and used > 0
    and page.serials.is_empty()
    and serial == page.first_serial + used
}

fn Files.add_out_of_step(edit self, folder: FolderId, serial: Int) -> FileSlot {
  slot = @removed.pop() else { @grow(serial) }
  @folders[slot] = folder
  if @serial(slot) != serial { @list_serial(slot, serial) }
  slot
}

pub fn Files.remove(edit self, slot: FileSlot) {
  @folders[slot] = vacant
  @removed.push(slot)
}

fn Files.grow(edit self, serial: Int) -> FileSlot {
  used = @folders.size % page_size
  if used > 0 and @pages.last() is some(page) and page.serials.is_empty() {
    skipped = serial - page.first_serial - used
    if 0 < skipped <= max_skipped { @folders.grow_by(min(skipped, page_size - used), vacant) }
  }

  if @folders.size % page_size == 0 { @pages.push(Page { first_serial: serial }) }
  if edit @pages.last() is some(page) and not page.serials.is_empty() { page.serials.push(serial) }
  @folders.push(vacant)
  FileSlot(@folders.size - 1)
}

fn Files.list_serial(edit self, slot: FileSlot, serial: Int) {
  edit page = @pages[slot / page_size]
  if page.serials.is_empty() {
    used = min(@folders.size - (slot - slot % page_size), page_size)
    page.serials = List.filled_by(used, at => page.first_serial + at)
  }

  page.serials[slot % page_size] = serial
}
