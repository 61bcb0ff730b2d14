// Runs a chain on many words at once.
//
// A tile is 128 slots of 64 bits, in rows that are each a vector. A chain's steps are looked at
// once for the whole tile, which stays in registers if the processor has enough of them. If a word
// has at most 32 bits, each slot holds two.
import ./chain { Chain, Distance }
import ./word { Width, mask }

pub const lanes = 8
pub const rows = 16
const slots = rows * lanes
const low_half: u64 = 0xffff_ffff

pub type Row = [u64; lanes]
pub type Tile = [Row; rows]

pub table Layout | words_per_slot: Int {
  singles        | 1
  pairs          | 2
}

pub fn Layout.of(width: Width) -> Layout {
  if width <= 32 { :pairs } else { :singles }
}

pub fn Layout.words_per_tile(self) -> Int { slots * @words_per_slot }

// Returns a slot that holds only copies of the word.
pub fn Layout.repeat(self, word: u64) -> u64 {
  match self {
    :singles => word
    :pairs => word | (word << 32)
  }
}

// Returns the tile whose nth word is `word_at(n)`.
pub inline fn Layout.tile(self, word_at: fn(Int) -> u64) -> Tile {
  var tile = [[u64(0); lanes]; rows]
  match self {
    :singles => each_slot(edit tile, (at, _) => word_at(at))
    :pairs => each_slot(edit tile, (at, _) => word_at(at) | (word_at(slots + at) <<% 32))
  }

  tile
}

// A step as it's done to a slot. The masks drop the bits that leave their word.
pub type Operation =
  | xor_right(Distance, u64)
  | xor_left(Distance, u64)
  | rotate(Distance, u64, Distance, u64)
  | multiply_single(u64, u64)
  | multiply_pair(u32, u64)

pub fn Layout.compile(self, mixer: Chain) -> List<Operation> {
  width = mixer.width
  mixer.steps.map(step => match step {
    :xor_right(n) => Operation.xor_right(n, @right_mask(n, width))
    :xor_left(n) => Operation.xor_left(n, @left_mask(n, width))
    :add_left(n) => @multiplication(1 +% (u64(1) << n), width)
    :subtract_left(n) => @multiplication(1 -% (u64(1) << n), width)
    :rotate_left(n) => {
      Operation.rotate(n, @left_mask(n, width), width - n, @right_mask(width - n, width))
    }
    :multiply(factor) => @multiplication(factor, width)
  })
}

fn Layout.left_mask(self, n: Distance, width: Width) -> u64 {
  @repeat((mask(width) <<% n) & mask(width))
}

fn Layout.right_mask(self, n: Distance, width: Width) -> u64 { @repeat(mask(width) >> n) }

fn Layout.multiplication(self, factor: u64, width: Width) -> Operation {
  match self {
    :singles => :multiply_single(factor, mask(width))
    :pairs => :multiply_pair(u32.wrap(factor), @repeat(mask(width)))
  }
}

pub inline fn run(operations: [Operation], edit tile: Tile) {
  for operation in operations {
    match operation {
      :xor_right(n, keep) => each_slot(edit tile, (_, x) => x ^ ((x >> n) & keep))
      :xor_left(n, keep) => each_slot(edit tile, (_, x) => x ^ ((x <<% n) & keep))
      :rotate(left, keep_left, right, keep_right) => {
        each_slot(edit tile, (_, x) => ((x <<% left) & keep_left) | ((x >> right) & keep_right))
      }
      :multiply_single(factor, keep) => each_slot(edit tile, (_, x) => (x *% factor) & keep)
      :multiply_pair(factor, keep) =>
        each_slot(edit tile, (_, x) => multiply_pair(x, factor) & keep)
    }
  }
}

inline fn multiply_pair(slot: u64, factor: u32) -> u64 {
  low = (slot & low_half) *% u64(factor)
  high = (slot >> 32) *% u64(factor)
  (low & low_half) | (high <<% 32)
}

inline fn each_slot(edit tile: Tile, change: fn(Int, u64) -> u64) {
  for row in 0..rows {
    for lane in 0..lanes {
      tile[row][lane] = change(row * lanes + lane, tile[row][lane])
    }
  }
}
