// Why the cells that aren't `unsure` are certain.
part of certainty

spec data Trace { flipped: u64, unsure: u64 }

// What one lane holds after some steps, if it began by flipping the bits of `start`.
spec fn traced(steps: [Step], width: Width, start: u64) -> Trace {
  last = steps.last() else return Trace { flipped: start, unsure: 0 }
  traced(steps[..steps.size - 1], width, start).then(last, width)
}

spec fn Trace.then(self, step: Step, width: Width) -> Trace {
  if not step.fits(width) { return self }
  match step {
    :xor_right(n) => Trace {
      flipped: step.apply(width, @flipped),
      unsure: @unsure | (@unsure >> n),
    }
    :xor_left(n) => Trace {
      flipped: @flipped ^ ((@flipped <<% n) & mask(width)),
      unsure: @unsure | ((@unsure <<% n) & mask(width)),
    }
    :rotate_left(_) => Trace {
      flipped: step.apply(width, @flipped),
      unsure: step.apply(width, @unsure),
    }
    else => Trace {
      flipped: @flipped,
      unsure: @unsure | (above_lowest(@flipped | @unsure) & mask(width)),
    }
  }
}

spec fn above_lowest(x: u64) -> u64 { x ^ (0 -% x) }

// Says whether two words differ in just the way that a trace says.
spec fn Trace.describes(self, a: u64, b: u64, width: Width) -> Bool {
  a <= mask(width)
    and b <= mask(width)
    and @flipped <= mask(width)
    and @unsure <= mask(width)
    and every k in 0..64 { @is_right_at(a, b, k) }
}

spec fn Trace.is_right_at(self, a: u64, b: u64, k: Int) -> Bool {
  has_bit(@unsure, k) or (has_bit(a, k) != has_bit(b, k)) == has_bit(@flipped, k)
}

proof fn trace_is_right(steps: [Step], width: Width, x: u64, start: u64) {
  require x <= mask(width), start <= mask(width)
  claim traced(steps, width, start)
    .describes(after(steps, width, x), after(steps, width, x ^ start), width)

  last = steps.last() else return
  others = steps[..steps.size - 1]
  trace_is_right(others, width, x, start)
  if last.fits(width) {
    step_keeps_trace(
      last,
      width,
      traced(others, width, start),
      after(others, width, x),
      after(others, width, x ^ start),
    )
  }
}

proof fn step_keeps_trace(step: Step, width: Width, trace: Trace, a: u64, b: u64) {
  require step.fits(width), trace.describes(a, b, width)

  spec next = trace.then(step, width)
  claim next.describes(step.apply(width, a), step.apply(width, b), width)

  chain.step_stays_in_word(step, width, a)
  trace_stays_in_word(step, width, trace)
  prove every k in 0..64 {
    next.is_right_at(step.apply(width, a), step.apply(width, b), k)
  } by {
    if tiles.factor_of(step) is none {
      shift_keeps_trace(step, width, trace, a, b, k)
    } else {
      product_keeps_trace(step, width, trace, a, b, k)
    }
  }
}

proof fn trace_stays_in_word(step: Step, width: Width, trace: Trace) {
  require step.fits(width), trace.flipped <= mask(width), trace.unsure <= mask(width)
  claim trace.then(step, width).flipped <= mask(width)
  claim trace.then(step, width).unsure <= mask(width)

  (flipped, unsure) = (trace.flipped, trace.unsure)
  chain.step_stays_in_word(step, width, flipped)
  chain.bits_stay_in_word(unsure, above_lowest(flipped | unsure) & mask(width), width)
  if step is :xor_right(n) | :xor_left(n) {
    chain.bits_stay_in_word(unsure, unsure >> n, width)
    chain.bits_stay_in_word(unsure, (unsure <<% n) & mask(width), width)
    chain.bits_stay_in_word(flipped, (flipped <<% n) & mask(width), width)
  }
}

proof fn shift_keeps_trace(step: Step, width: Width, trace: Trace, a: u64, b: u64, k: Int) {
  require step.fits(width), tiles.factor_of(step) is none, trace.describes(a, b, width), 0 <= k < 64
  claim trace.then(step, width).is_right_at(step.apply(width, a), step.apply(width, b), k)

  chain.bit_of_linear_step(step, width, a, k)
  chain.bit_of_linear_step(step, width, b, k)
  chain.bit_of_linear_step(step, width, trace.flipped, k)
  chain.bit_of_linear_step(step, width, trace.unsure, k)
  word.high_bits_are_clear(trace.flipped, width, k)
}

proof fn product_keeps_trace(step: Step, width: Width, trace: Trace, a: u64, b: u64, k: Int) {
  require step.fits(width),
    tiles.factor_of(step) is not none,
    trace.describes(a, b, width),
    0 <= k < 64
  claim trace.then(step, width).is_right_at(step.apply(width, a), step.apply(width, b), k)

  factor = tiles.factor_of(step) else 1
  changing = trace.flipped | trace.unsure
  tiles.step_is_product(step, width, a)
  tiles.step_is_product(step, width, b)
  prove every j in 0..64 { not has_bit((a ^ b) & ~changing, j) }

  low_bits_pass(a, b, factor, changing)
  word.high_bits_are_clear(trace.flipped, width, k)
}

// Up to the lowest bit in which two words may differ, their products differ just as they do.
proof fn low_bits_pass(a: u64, b: u64, factor: u64, changing: u64) {
  require factor % 2 == 1, (a ^ b) & ~changing == 0
  claim ((a *% factor) ^ (b *% factor) ^ a ^ b) & ~above_lowest(changing) == 0

  if changing == 0 { return }
  low = changing.trailing_zeros()
  high = (a -% b) >> low
  prove a == b +% (high <<% low)
  prove factor == 1 +% 2 *% (factor >> 1)
  extra = (high *% (factor >> 1)) <<% low
  prove a *% factor == b *% factor +% (a -% b) +% 2 *% extra
  sum_passes_low_bits(a, b, b *% factor, high *% (factor >> 1), changing)
}

proof fn sum_passes_low_bits(a: u64, b: u64, q: u64, extra: u64, changing: u64) {
  require changing != 0, (a ^ b) & ~changing == 0
  claim ((q +% (a -% b) +% 2 *% (extra <<% changing.trailing_zeros())) ^ q ^ a ^ b)
      & ~above_lowest(changing)
    == 0
}

proof fn sure_bits_are_certain(mixer: Chain, input: Int) {
  require 0 <= input < mixer.width

  spec unsure = traced(mixer.steps, mixer.width, u64(1) << input).unsure
  claim 0 <= mixer.width - unsure.count_ones() <= model.certain_outputs(mixer, input)

  trace_is_right(mixer.steps, mixer.width, 0, u64(1) << input)
  prove every output in 0..mixer.width {
    has_bit(unsure, output) or model.is_certain(mixer, input, output)
  } by {
    sure_bit_is_certain(mixer, input, output)
  }

  ones_are_counted(unsure, mixer.width)
}

proof fn sure_bit_is_certain(mixer: Chain, input: Int, output: Int) {
  require 0 <= input < mixer.width, 0 <= output < mixer.width

  spec trace = traced(mixer.steps, mixer.width, u64(1) << input)
  claim has_bit(trace.unsure, output) or model.is_certain(mixer, input, output)

  prove every x: u64 {
    if x <= mask(mixer.width) and not has_bit(trace.unsure, output) {
      has_bit(model.change(mixer, x, input), output) == has_bit(trace.flipped, output)
    }
  } by {
    trace_is_right(mixer.steps, mixer.width, x, u64(1) << input)
  }
}

proof fn idle_lane_stays_empty(steps: [Step], width: Width) {
  claim traced(steps, width, 0) == Trace { flipped: 0, unsure: 0 }

  if steps.size > 0 { idle_lane_stays_empty(steps[..steps.size - 1], width) }
}

proof fn ones_are_counted(x: u64, size: Int) {
  require 0 <= size <= 64
  claim range_list(0, size).count(k => has_bit(x, k)) == ones_below(x, size)

  if size == 0 { return }
  ones_are_counted(x, size - 1)
  prove ones_below(x, size) == ones_below(x, size - 1) + Int(has_bit(x, size - 1))
}

spec fn ones_below(x: u64, size: Int) -> Int {
  if size <= 0 {
    0
  } else if size >= 64 {
    x.count_ones()
  } else {
    (x & ((u64(1) << size) - 1)).count_ones()
  }
}
