// A program that uses the package. It builds a small system with a USB stick and a jail, and shows
// what each walk finds and how many blocks that takes.

import pathwalk { FileId, Place, Tree }

// The tree only knows which file is which. What's in one is the caller's data.
type System { tree: Tree = Tree(), contents: Map<FileId, Text> = Map() }

fn System.write(edit self, folder: Place, name: Str, text: Str) {
  file = @tree.make_file(folder, name)
  @contents[@tree.file_id(file)] = text
}

fn System.show(edit self, root: Place, path: Str) {
  before = @tree.block_reads()
  answer = @read(root, path) catch error { "error: {error}" }
  Console.print("  {path.pad_end(20)} reads: {@tree.block_reads() - before}  {answer}")
}

fn System.read(edit self, root: Place, path: Str) -> Text {
  place = @tree.resolve_confined(root, root, path)
  @contents.get(@tree.file_id(place)) else "a folder"
}

fn main() {
  var system = System {}
  root = system.tree.root()
  system.write(root, "passwd", "the real passwords")
  _ = system.tree.make_link(root, "loop", "loop")
  _ = system.tree.make_link(root, "latest", "usb/photos/heron")

  usb = system.tree.mount(system.tree.add_volume(), system.tree.make_folder(root, "usb"))
  photos = system.tree.make_folder(usb, "photos")
  system.write(photos, "heron", "a photo of a heron")
  _ = system.tree.make_link(photos, "trap", "../../passwd")

  jail = system.tree.make_folder(root, "jail")
  system.write(jail, "passwd", "the jail's decoy")
  shared_photos = system.tree.bind(photos, system.tree.make_folder(jail, "photos"))

  system.tree.forget()
  Console.print("From the real root:")
  for path in ["/latest", "/latest", "/usb/photos/otter", "/usb/photos/trap", "/loop"] {
    system.show(root, path)
  }

  Console.print("Confined to /jail:")
  for path in ["/photos/heron", "/photos/trap", "../../usb"] { system.show(jail, path) }

  Console.print("After a rename:")
  system.tree.rename(usb, "photos", usb, "album")
  for path in ["/latest", "/usb/album/heron"] { system.show(root, path) }

  Console.print("After unmounting:")
  system.tree.unmount(shared_photos)
  system.tree.unmount(usb)
  system.show(root, "/usb/album/heron")
}
