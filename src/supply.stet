// Makes samples a tile at a time, and keeps the first tiles ready.
part proofs/supply

import ./chain { Step, after }
import ./samples { SampledWidth, Samples }
import ./tiles { Layout, Operation, Packing, Tile, lanes, rows, zeros }
import ./word { mask }

pub type Supply { pub readonly source: Samples, shuffle: List<Operation>, ready: List<Tile> = [] }
  claim makes_words(@shuffle, @source)
  claim every index, tile in @ready {
    has_samples(tile, @source, index * tiles.slots * Layout.of(@source.width).words_per_slot)
  }

// Says whether a slot's fields hold the samples from `first` on, as far as there are any.
pub spec fn slot_has_samples(slot: u64, source: Samples, first: Int) -> Bool {
  packing = tiles.packing_of(source.width)
  every k in 0..64 / packing.bits {
    if first + k < source.size { packing.holds(slot, k, source.word_at(first + k)) }
  }
}

pub spec fn has_samples(tile: Tile, source: Samples, first: Int) -> Bool {
  per_slot = Layout.of(source.width).words_per_slot
  every row in 0..rows {
    every lane in 0..lanes {
      slot_has_samples(tile[row][lane], source, first + (row * lanes + lane) * per_slot)
    }
  }
}

pub fn Supply.new(source: Samples, ready_tiles: Size) -> Supply {
  claim result.source == source

  width = source.width
  layout = Layout.of(width)
  var shuffle = List<Operation>()
  for step in source.shuffle.steps {
    invariant tiles.all_suit(shuffle, layout.packing(width - 1))

    layout.compile(step, width - 1, edit shuffle)
  }

  // The shuffled number is one bit narrower than a word, so at the top of a field it's already
  // shifted left. Making its ones even then takes a shift to the right.
  shuffle.push(layout.operation(:xor_right(1), width))

  var supply = Supply { source, shuffle }
  count = min(ready_tiles, source.size.ceil_div(tiles.slots * layout.words_per_slot))
  match layout {
    :singles => supply.make_ready<64>(count)
    :pairs => supply.make_ready<32>(count)
    :quads => supply.make_ready<16>(count)
  }

  supply
}

simd fn Supply.make_ready<bits>(edit self, count: Size) {
  proved require bits == tiles.packing_of(@source.width).bits and @ready.is_empty()
  claim @source == old @source

  @ready.reserve(count)
  for index in 0..count { @ready.push(@tile<bits>(index * tiles.slots * (64 / bits))) }
}

// Returns the samples from `first` on. Any that are past the last one are meaningless.
pub inline fn Supply.tile<bits>(self, first: Int) -> Tile {
  proved require bits == tiles.packing_of(@source.width).bits and first >= 0
  claim has_samples(result, @source, first)

  var tile = [zeros; rows]
  words = tiles.slots * (64 / bits)
  if first % words == 0 and first / words < @ready.size {
    kept = @ready[first / words]
    for row in 0..rows {
      for lane in 0..lanes { tile[row][lane] = kept[row][lane] }
    }

    prove every row in 0..rows {
      every lane in 0..lanes { tile[row][lane] == kept[row][lane] }
    }

    return tile
  }

  // Number the fields. Those past the last sample may wrap around.
  position = u64(@source.first_position() + first)
  one = u64(1) << (bits - @source.width + 1)
  var first_slot: u64 = 0, stride: u64 = 0
  for field in 0..64 / bits {
    first_slot +%= ((position + u64(field)) *% one) <<% (field * bits)
    stride +%= (u64(64 / bits) *% one) <<% (field * bits)
  }

  prove first_slot == numbered(bits, one, position) and stride == stride_of(bits, one)
  var numbers = zeros
  for lane in 0..lanes { numbers[lane] = first_slot +% stride *% u64(lane) }
  for row in 0..rows {
    invariant every lane in 0..lanes {
      numbers[lane] == first_slot +% stride *% u64(row * lanes + lane)
    }

    invariant every done in 0..row {
      every lane in 0..lanes {
        tile[done][lane] == first_slot +% stride *% u64(done * lanes + lane)
      }
    }

    tile[row] = numbers
    for lane in 0..lanes { numbers[lane] +%= stride *% lanes }
  }

  spec unshuffled = tile
  tiles.run<bits, rows>(@shuffle, edit tile)
  prove every row in 0..rows {
    every lane in 0..lanes {
      slot_has_samples(tile[row][lane], @source, first + (row * lanes + lane) * (64 / bits))
    }
  } by {
    if first < @source.size {
      slot_is_made(@shuffle, @source, first, row * lanes + lane, unshuffled[row][lane])
    }
  }

  tile
}
