import system { FakeLog, FakeStdout }

test "the demo's trap only reaches the real passwords from outside the jail" {
  var stdout = FakeStdout.new()
  code = with Console = edit stdout, Log = FakeLog.new() { main() }
  expect code == 0
  expect stdout.out.utf8_lossy().trim_end() == """
    From the real root:
      /latest              reads: 3  a photo of a heron
      /latest              reads: 0  a photo of a heron
      /usb/photos/otter    reads: 0  error: "otter" at byte 12: no such name
      /usb/photos/trap     reads: 0  the real passwords
      /loop                reads: 0  error: "loop" through the link at byte 1: a loop of links, or more than 40 in one walk
    Confined to /jail:
      /photos/heron        reads: 1  a photo of a heron
      /photos/trap         reads: 0  the jail's decoy
      ../../usb            reads: 0  error: "usb" at byte 6: no such name
    After a rename:
      /latest              reads: 0  error: "photos" through the link at byte 1: no such name
      /usb/album/heron     reads: 0  a photo of a heron
    After unmounting:
      /usb/album/heron     reads: 0  error: "album" at byte 5: no such name
    """
}
