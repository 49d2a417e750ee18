// A term for the lists of positions that are free to be used again. None of this is compiled.

pub spec fn has_no_repeats(positions: [u32]) -> Bool {
  every j in 0..positions.size {
    every i in 0..j { positions[i] != positions[j] }
  }
}
