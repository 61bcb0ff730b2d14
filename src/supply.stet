// Makes samples a tile at a time, and keeps the first tiles ready.
import ./samples { Samples }
import ./tiles { Layout, Operation, Tile, lanes, rows, zeros }

pub type Supply { pub readonly source: Samples, shuffle: List<Operation>, ready: List<Tile> = [] }

pub fn Supply.new(source: Samples, ready_tiles: Size) -> Supply {
  claim result.source == source

  width = source.width
  layout = Layout.of(width)
  var shuffle = List<Operation>()
  for step in source.shuffle.steps { layout.compile(step, width - 1, edit shuffle) }

  // The shuffled number is one bit narrower than a word, so at the top of a field it's already
  // shifted left. Making its ones even then takes a shift to the right.
  shuffle.push(layout.operation(:xor_right(1), width))

  var supply = Supply { source, shuffle }
  count = min(ready_tiles, source.size.ceil_div(tiles.slots * layout.words_per_slot))
  match layout {
    :singles => supply.make_ready<64>(count)
    :pairs => supply.make_ready<32>(count)
    :quads => supply.make_ready<16>(count)
  }

  supply
}

simd fn Supply.make_ready<bits>(edit self, count: Size) {
  @ready.reserve(count)
  for index in 0..count { @ready.push(@tile<bits>(index * tiles.slots * (64 / bits))) }
}

// Returns the samples from `first` on. Any that are past the last one are meaningless.
pub inline fn Supply.tile<bits>(self, first: Int) -> Tile {
  var tile = [zeros; rows]
  words = tiles.slots * (64 / bits)
  if first % words == 0 and first / words < @ready.size {
    kept = @ready[first / words]
    for row in 0..rows {
      for lane in 0..lanes { tile[row][lane] = kept[row][lane] }
    }

    return tile
  }

  // Number the fields. Those past the last sample may wrap around.
  position = u64(@source.first_position() + first)
  one = u64(1) << (bits - @source.width + 1)
  var first_slot: u64 = 0, stride: u64 = 0
  for field in 0..64 / bits {
    first_slot +%= ((position + u64(field)) *% one) <<% (field * bits)
    stride +%= (u64(64 / bits) *% one) <<% (field * bits)
  }

  var numbers = zeros
  for lane in 0..lanes { numbers[lane] = first_slot +% stride *% u64(lane) }
  for row in 0..rows {
    tile[row] = numbers
    for lane in 0..lanes { numbers[lane] +%= stride *% lanes }
  }

  tiles.run<bits, rows>(@shuffle, edit tile)
  tile
}
