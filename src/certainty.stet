// Finds the cells whose bias is 100%, from a chain's steps alone.
//
// A product's lowest bits don't depend on the bits above them, and a shift only reaches so far. So
// in most weak chains, many output bits always flip or never do, and no samples are needed to see
// it.
part proofs/certainty

import ./chain { Chain, Distance, Step, after }
import ./model
import ./tiles { lanes, zeros }
import ./word { Width, mask }

// Returns how many cells certainly have a bias of 100%, for the eight input bits that end at `end`.
// There may be others.
pub simd fn cells(mixer: Chain, end: Int) -> Int {
  require 1 <= end <= mixer.width
  claim result >= 0
  claim result
    <= range_list(max(end - lanes, 0), end).sum(input => model.certain_outputs(mixer, input))

  // Each lane follows one input bit. A bit that isn't `unsure` flips just if it's in `flipped`.
  width = mixer.width
  in_word = mask(width)
  top = u64(1) << (end - 1)
  var flipped = zeros, unsure = zeros
  for lane in 0..lanes { flipped[lane] = top >> lane }
  for at, step in mixer.steps {
    invariant every lane in 0..lanes {
      traced(mixer.steps[..at], width, top >> lane)
        == Trace { flipped: flipped[lane], unsure: unsure[lane] }
    }

    match step {
      :xor_right(n) => for lane in 0..lanes {
        flipped[lane] ^= flipped[lane] >> n
        unsure[lane] |= unsure[lane] >> n
      }
      :xor_left(n) => for lane in 0..lanes {
        flipped[lane] ^= (flipped[lane] <<% n) & in_word
        unsure[lane] |= (unsure[lane] <<% n) & in_word
      }
      :rotate_left(n) => for lane in 0..lanes {
        flipped[lane] = ((flipped[lane] <<% n) & in_word) | (flipped[lane] >> (width - n))
        unsure[lane] = ((unsure[lane] <<% n) & in_word) | (unsure[lane] >> (width - n))
      }

      // An odd factor passes on the lowest bit that may change, and can change any above it.
      :add_left(_) | :subtract_left(_) | :multiply(_) => for lane in 0..lanes {
        changing = flipped[lane] | unsure[lane]
        unsure[lane] |= (changing ^ (0 -% changing)) & in_word
      }
    }
  }

  var unsure_cells: u64 = 0
  for lane in 0..lanes {
    invariant unsure_cells <= min(end, lane) * width
    invariant min(end, lane) * width - unsure_cells
      <= range_list(max(end - lane, 0), end).sum(input => model.certain_outputs(mixer, input))

    proof {
      if lane < end {
        prove top >> lane == u64(1) << (end - 1 - lane)
        sure_bits_are_certain(mixer, end - 1 - lane)
      } else {
        prove top >> lane == 0
        idle_lane_stays_empty(mixer.steps, width)
      }
    }

    unsure_cells +%= u64(unsure[lane].count_ones())
  }

  min(end, lanes) * width - Int(unsure_cells)
}
