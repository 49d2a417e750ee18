import random

test "files that are made in a row, among a few folders, list no serial numbers" {
  var files = Files()
  for serial in 1..5000 {
    if serial % 26 > 2 { expect files.serial(files.add(7, serial)) == serial }
  }

  expect files.pages.size == 5 and files.pages.all(page => page.serials.is_empty())
}

test "each file keeps its folder and serial number, and a removed one is gone" (seed: u32) {
  var rng = random.new(seed), files = Files(), serial = 1 << rng.below(50)
  var present = List<(FileSlot, Int)>(), gone = List<(FileSlot, Int)>()
  (gap_chance, removal_chance) = (rng.float().powi(4), rng.float().powi(8) / 2.0)
  for _ in 0..1500 {
    serial += if rng.chance(gap_chance) { rng.between(2, max_skipped + 2) } else { 1 }
    present.push((files.add(u32.wrap(serial % 1000), serial), serial))
    if rng.chance(removal_chance) {
      (slot, number) = present.swap_remove(rng.below(present.size))
      files.remove(slot)
      gone.push((slot, number))
    }
  }

  for (slot, number) in present {
    expect files.has(slot, number) and files.folder(slot) == number % 1000
  }

  for (slot, number) in gone { expect not files.has(slot, number) }
}
