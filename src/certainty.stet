// Finds the cells whose bias is 100%, from a chain's steps alone.
//
// A product's lowest bits don't depend on the bits above them, and a shift only reaches so far. So
// in most weak chains, many output bits always flip or never do, and no samples are needed to see
// it.
import ./chain { Chain }
import ./tiles { lanes, zeros }
import ./word { mask }

// Returns how many cells certainly have a bias of 100%, for the eight input bits that end at `end`.
// There may be others.
pub simd fn cells(mixer: Chain, end: Int) -> Int {
  require 1 <= end <= mixer.width

  // Each lane follows one input bit. A bit that isn't `unsure` flips just if it's in `flipped`.
  width = mixer.width
  in_word = mask(width)
  top = u64(1) << (end - 1)
  var flipped = zeros, unsure = zeros
  for lane in 0..lanes { flipped[lane] = top >> lane }
  for step in mixer.steps {
    match step {
      :xor_right(n) => for lane in 0..lanes {
        flipped[lane] ^= flipped[lane] >> n
        unsure[lane] |= unsure[lane] >> n
      }
      :xor_left(n) => for lane in 0..lanes {
        flipped[lane] ^= (flipped[lane] <<% n) & in_word
        unsure[lane] |= (unsure[lane] <<% n) & in_word
      }
      :rotate_left(n) => for lane in 0..lanes {
        flipped[lane] = ((flipped[lane] <<% n) & in_word) | (flipped[lane] >> (width - n))
        unsure[lane] = ((unsure[lane] <<% n) & in_word) | (unsure[lane] >> (width - n))
      }

      // An odd factor passes on the lowest bit that may change, and can change any above it.
      :add_left(_) | :subtract_left(_) | :multiply(_) => for lane in 0..lanes {
        changing = flipped[lane] | unsure[lane]
        unsure[lane] |= (changing ^ (0 -% changing)) & in_word
      }
    }
  }

  var unsure_cells: u64 = 0
  for lane in 0..lanes { unsure_cells +%= u64(unsure[lane].count_ones()) }
  min(end, lanes) * width - Int(unsure_cells)
}
