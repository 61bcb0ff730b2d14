import ./chain { Chain }
import ./examples

// Returns the tile whose nth word is `word_at(n)`.
fn tile_of(width: Width, word_at: fn(Int) -> u64) -> Tile {
  layout = Layout.of(width)
  var tile = [zeros; rows]
  for n in 0..slots * layout.words_per_slot {
    slot = n / layout.words_per_slot
    top = (n % layout.words_per_slot + 1) * layout.field_bits
    tile[slot / lanes][slot % lanes] |= word_at(n) << (top - width)
  }

  tile
}

fn mixed(mixer: Chain, take tile: Tile) -> Tile {
  layout = Layout.of(mixer.width)
  var operations = List<Operation>()
  for step in mixer.steps { layout.compile(step, mixer.width, edit operations) }
  match layout {
    :singles => run<64, rows>(operations, edit tile)
    :pairs => run<32, rows>(operations, edit tile)
    :quads => run<16, rows>(operations, edit tile)
  }

  tile
}

test "a tile's words are mixed as each would be by itself" (width: Width, steps: List<Step>) {
  mixer = examples.fitted(width, steps)
  words = List.filled_by(4 * slots, n => examples.splitmix().apply(u64(n)) & mask(width))
  expect mixed(mixer, tile_of(width, n => words[n])) == tile_of(width, n => mixer.apply(words[n]))
}

test "no bit crosses from one word of a slot to another" {
  width = each(15, 16, 31, 32)
  n = each(1, width / 2, width - 1)
  step = each(
    Step.xor_right(n),
    Step.xor_left(n),
    Step.add_left(n),
    Step.subtract_left(n),
    Step.rotate_left(n),
    Step.multiply(0xffff_fff1 & mask(width)),
  )

  // Every third word is full, so each field has that between two that are empty.
  before = tile_of(width, at => if at % 3 == 0 { mask(width) } else { 0 })
  after = tile_of(width, at => if at % 3 == 0 { step.apply(width, mask(width)) } else { 0 })
  expect mixed(Chain { width, steps: [step] }, before) == after
}
