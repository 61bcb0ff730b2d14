// The innermost loops, which make trials and count the output bits that they change.
//
// A row of trials has the same slot of samples in all of its lanes, and flips a different input bit
// in each. So every lane counts its own cells, and the lanes never have to be added up.
part proofs/trials

import ./chain { Chain, Distance, Step, after }
import ./counters { Counter, Digits }
import ./tiles { Layout, Operation, Row, Tile, lanes, rows, word_after, zeros }
import ./word { Width, mask, product }

// A chain, divided into the parts that a trial treats differently.
//
// The steps before the first multiplication are `linear`: flipping an input bit always flips the
// same bits of their result. So they're run once for a sample, and not again for each trial.
pub data Plan {
  linear: List<Operation> = [],
  factor: u64 = 1,
  middle: List<Operation> = [],
  // This is a final xor_right, which is done as the bits are counted.
  last_shift: Distance? = none,
}

// Says whether a plan's parts, one after another, do just what a chain does.
pub spec fn Plan.is_for(self, mixer: Chain) -> Bool {
  opaque

  (width, packing) = (mixer.width, tiles.packing_of(mixer.width))
  tiles.all_suit(@linear, packing)
    and tiles.all_are_linear(@linear)
    and tiles.all_suit(@middle, packing)
    and (@last_shift else 0) < width
    and every x: u64 {
      if x <= mask(width) {
        last = @word_before_last_shift(width, x)
        after(mixer.steps, width, x)
          == if @last_shift is some(n) { tiles.done(:xor_right(n), width, last) } else { last }
      }
    }
}

spec fn Plan.word_before_last_shift(self, width: Width, x: u64) -> u64 {
  word_after(@middle, width, product(word_after(@linear, width, x), @factor, width))
}

// What a slot ends up as, given how it is after the linear steps.
pub spec fn Plan.output(self, bits: Int, slot: u64) -> u64 {
  @finished(bits, tiles.slot_times(bits, slot, @factor))
}

// The same, given how it is after the first multiplication.
pub spec fn Plan.finished(self, bits: Int, slot: u64) -> u64 {
  shifted(bits, tiles.slot_after(@middle, bits, slot), @last_shift)
}

spec fn shifted(bits: Int, slot: u64, last_shift: Distance?) -> u64 {
  if last_shift is some(n) { tiles.slot_last_xor_right(bits, slot, n) } else { slot }
}

pub fn Plan.load(edit self, mixer: Chain) {
  claim @is_for(mixer)

  layout = Layout.of(mixer.width)
  @linear.clear()
  @middle.clear()
  @factor = 1
  @last_shift = none
  spec (width, packing) = (mixer.width, tiles.packing_of(mixer.width))
  prove every x: u64 {
    if x <= mask(width) { product(x, 1, width) == x }
  }

  for at, step in mixer.steps {
    invariant tiles.all_suit(@linear, packing) and tiles.all_are_linear(@linear)
    invariant tiles.all_suit(@middle, packing) and @last_shift is none
    invariant every x: u64 {
      if x <= mask(width) {
        @word_before_last_shift(width, x) == after(mixer.steps[..at], width, x)
      }
    }

    if @middle.is_empty() and tiles.factor_of(step) is some(factor) {
      prove every x: u64 {
        product(x, @factor *% factor, width) == tiles.done(step, width, product(x, @factor, width))
      } by {
        factor_grows(x, @factor, step, width)
      }

      @factor *%= factor
    } else if @middle.is_empty() and @factor == 1 {
      layout.compile(step, mixer.width, edit @linear)
    } else {
      layout.compile(step, mixer.width, edit @middle)
    }
  }

  if @middle.last() is some(:xor_right(n, _)) {
    _ = @middle.pop()
    @last_shift = n
  }
}

pub inline fn Plan.multiply<bits>(self, edit tile: Tile) {
  claim every row in 0..rows {
    every lane in 0..lanes {
      tile[row][lane] == tiles.slot_times(bits, (old tile)[row][lane], @factor)
    }
  }

  for row in 0..rows { tile[row] = tiles.times<bits>(tile[row], @factor) }
}

// Runs the steps after the first multiplication.
pub inline fn Plan.finish<bits>(self, edit tile: Tile) {
  claim every row in 0..rows {
    every lane in 0..lanes { tile[row][lane] == @finished(bits, (old tile)[row][lane]) }
  }

  tiles.run<bits, rows>(@middle, edit tile)
  if @last_shift is some(n) {
    for row in 0..rows { tile[row] = tiles.last_xor_right<bits>(tile[row], n) }
  }
}

// Says whether some counters, with the carries out of them, have counted just these rows.
pub spec fn add_up(digits: Digits, sixteens: [Row], changes: [Row]) -> Bool {
  opaque

  every counter: Counter {
    counter.reading(digits) + 16 * counter.ones(sixteens) == counter.ones(changes)
  }
}

// Counts a tile of trials for each row of `sixteens`, and leaves the tile's carries there. `inputs`
// has the slots after the linear steps, and `delta` the bits of them that each lane flips. For the
// proofs, `changes` has the output bits that change in each row of trials.
pub simd fn by_multiplying<bits>(
  plan: Plan,
  delta: Row,
  inputs: [u8],
  outputs: [u64],
  edit sixteens: [Row],
  changes: ProofOnly<List<Row>>,
) -> Digits {
  require inputs.size >= 8 * rows * sixteens.size, outputs.size >= rows * sixteens.size
  proved require changes.size == rows * sixteens.size
  proved require every at, changed in changes {
    every lane in 0..lanes {
      changed[lane] == plan.output(bits, inputs.load_le64(8 * at) ^ delta[lane]) ^ outputs[at]
    }
  }

  claim add_up(result, sixteens, changes)

  var flipped = zeros  // A local row stays in a register.
  for lane in 0..lanes { flipped[lane] = delta[lane] }
  factor = plan.factor
  count_tiles<bits>(plan, outputs, edit sixteens, changes, (index, row) => {
    flipped_times<bits>(inputs.load_le64(8 * (index * rows + row)), flipped, factor)
  })
}

inline fn flipped_times<bits>(slot: u64, flipped: Row, factor: u64) -> Row {
  claim every lane in 0..lanes {
    result[lane] == tiles.slot_times(bits, slot ^ flipped[lane], factor)
  }

  var words = copy flipped
  for lane in 0..lanes { words[lane] ^= slot }
  tiles.times<bits>(words, factor)
}

// Does the same as `by_multiplying<64>` if each lane flips its own bit of one byte, or nothing.
// That adds a constant to the first product if the bit was 0, and subtracts it if the bit was 1.
// The byte of each input is every eighth of `bytes`.
pub simd fn by_adding(
  plan: Plan,
  delta: Row,
  bytes: [u8],
  products: [u64],
  outputs: [u64],
  edit sixteens: [Row],
  changes: ProofOnly<List<Row>>,
) -> Digits {
  require bytes.size >= 8 * rows * sixteens.size - 6
  require products.size >= rows * sixteens.size, outputs.size >= rows * sixteens.size
  proved require changes.size == rows * sixteens.size
  proved require every at, changed in changes {
    every lane in 0..lanes {
      first = adjusted(products[at], delta[lane] *% plan.factor, has_bit(bytes[8 * at], lane))
      changed[lane] == plan.finished(64, first) ^ outputs[at]
    }
  }

  claim add_up(result, sixteens, changes)

  once = tiles.times<64>(delta, plan.factor)
  twice = tiles.times<64>(once, 2)
  count_tiles<64>(plan, outputs, edit sixteens, changes, (index, row) => {
    adjusted_row(bytes, products, index * rows + row, once, twice)
  })
}

pub spec fn adjusted(first: u64, difference: u64, was_set: Bool) -> u64 {
  if was_set { first -% difference } else { first +% difference }
}

inline fn adjusted_row(bytes: [u8], products: [u64], at: Int, once: Row, twice: Row) -> Row {
  require 0 <= at < products.size, 8 * at + 2 <= bytes.size
  claim every lane in 0..lanes {
    if twice[lane] == once[lane] *% 2 {
      result[lane] == adjusted(products[at], once[lane], has_bit(bytes[8 * at], lane))
    }
  }

  // The second byte isn't used, but two go straight to a mask register, and one doesn't.
  ones = bytes.load_le16(8 * at)
  var words = zeros
  for lane in 0..lanes { words[lane] = once[lane] +% products[at] }
  for lane in 0..lanes {
    words[lane] = if (ones >> lane) & 1 == 1 { words[lane] -% twice[lane] } else { words[lane] }
  }

  words
}

// Says whether some operations and a last shift take `start` to a row with these changes.
spec fn ends_with_changes(
  bits: Int,
  start: Row,
  rest: [Operation],
  last_shift: Distance?,
  unflipped: u64,
  changed: Row,
) -> Bool {
  every lane in 0..lanes {
    changed[lane]
      == shifted(bits, tiles.slot_after(rest, bits, start[lane]), last_shift) ^ unflipped
  }
}

// `multiplied` gives a row of a tile, as it is after the first multiplication.
inline fn count_tiles<bits>(
  plan: Plan,
  outputs: [u64],
  edit sixteens: [Row],
  changes: ProofOnly<List<Row>>,
  multiplied: fn(Size, Int) -> Row,
) -> Digits {
  proved require changes.size == rows * sixteens.size and outputs.size >= changes.size
  proved require every at in 0..changes.size {
    if multiplied(at / rows, at % rows) returns start {
      ends_with_changes(bits, start, plan.middle, plan.last_shift, outputs[at], changes[at])
    }
  }

  claim add_up(result, sixteens, changes)

  // The commonest middles get loops with no branches.
  middle = plan.middle[..]
  proof short_lists_unfold(middle, bits)
  if middle is [:xor_right_multiply(n, keep, factor)] {
    return count_changes<bits>(
      [],
      plan.last_shift,
      outputs,
      edit sixteens,
      changes,
      (index, row) => {
        tiles.times<bits>(tiles.xor_right(multiplied(index, row), n, keep), factor)
      },
    )
  }

  if middle is [:rotate_field(turn), :xor_right_multiply(n, keep, factor)] {
    return count_changes<bits>(
      [],
      plan.last_shift,
      outputs,
      edit sixteens,
      changes,
      (index, row) => {
        turned = tiles.rotated<bits>(multiplied(index, row), turn)
        tiles.times<bits>(tiles.xor_right(turned, n, keep), factor)
      },
    )
  }

  if middle is [:xor_right(n, keep), :rotate_field(turn), :multiply(factor)] {
    return count_changes<bits>(
      [],
      plan.last_shift,
      outputs,
      edit sixteens,
      changes,
      (index, row) => {
        mixed = tiles.xor_right(multiplied(index, row), n, keep)
        tiles.times<bits>(tiles.rotated<bits>(mixed, turn), factor)
      },
    )
  }

  count_changes<bits>(
    middle,
    plan.last_shift,
    outputs,
    edit sixteens,
    changes,
    (index, row) => multiplied(index, row),
  )
}

// `start` gives a row of a tile, as it is before the `rest` of the operations and the last shift.
inline fn count_changes<bits>(
  rest: [Operation],
  last_shift: Distance?,
  outputs: [u64],
  edit sixteens: [Row],
  changes: ProofOnly<List<Row>>,
  start: fn(Size, Int) -> Row,
) -> Digits {
  // Each case gets its own loop.
  if last_shift is some(n) {
    count_each_tile<bits>(rest, n, outputs, edit sixteens, changes, start)
  } else {
    count_each_tile<bits>(rest, none, outputs, edit sixteens, changes, start)
  }
}

inline fn count_each_tile<bits>(
  rest: [Operation],
  last_shift: Distance?,
  outputs: [u64],
  edit sixteens: [Row],
  changes: ProofOnly<List<Row>>,
  start: fn(Size, Int) -> Row,
) -> Digits {
  proved require changes.size == rows * sixteens.size and outputs.size >= changes.size
  proved require every at in 0..changes.size {
    if start(at / rows, at % rows) returns first {
      ends_with_changes(bits, first, rest, last_shift, outputs[at], changes[at])
    }
  }

  claim add_up(result, sixteens, changes)

  var digits = [zeros; 4], tile = [zeros; rows]
  for index in 0..sixteens.size {
    invariant add_up(digits, sixteens[..index], changes[..index * rows])

    unflipped = outputs[index * rows..index * rows + rows]
    spec added = changes[index * rows..index * rows + rows]
    for row in 0..rows {
      invariant every done in 0..row {
        ends_with_changes(bits, tile[done], rest, last_shift, unflipped[done], added[done])
      }

      tile[row] = start(index, row)
    }

    // The sum so far and this tile's sum make the sum for one more tile, which keeps the invariant.
    spec (before, carries) = (digits, sixteens[..index])
    sixteens[index] =
      add_tile<bits>(edit digits, edit tile, rest, last_shift, unflipped, proof_only(added))
    proof tile_adds_up(before, carries, digits, sixteens[..index + 1], changes)
  }

  digits
}

// Finishes a tile of trials, counts the bits that they change, and returns the carries.
inline fn add_tile<bits>(
  edit digits: Digits,
  edit tile: Tile,
  rest: [Operation],
  last_shift: Distance?,
  unflipped: [u64],
  changes: ProofOnly<List<Row>>,
) -> Row {
  require (last_shift else 0) < bits, unflipped.size == rows
  proved require changes.size == rows and every row in 0..rows {
    ends_with_changes(bits, tile[row], rest, last_shift, unflipped[row], changes[row])
  }

  claim every counter: Counter {
    counter.reading(digits) + 16 * counter.one(result)
      == counter.reading(old digits) + counter.ones(changes)
  }

  tiles.run<bits, rows>(rest, edit tile)

  if last_shift is some(n) {
    return counters.add_rows(
      edit digits,
      changes,
      row => last_changes<bits>(tile[row], n, unflipped[row]),
    )
  }

  proof changes_are_rows(tile, unflipped, changes)
  counters.add_changes(edit digits, tile, unflipped)
}

inline fn last_changes<bits>(row: Row, n: Distance, unflipped: u64) -> Row {
  require n < bits
  claim every lane in 0..lanes {
    result[lane] == tiles.slot_last_xor_right(bits, row[lane], n) ^ unflipped
  }

  var changed = tiles.last_xor_right<bits>(row, n)
  for lane in 0..lanes { changed[lane] ^= unflipped }
  changed
}
