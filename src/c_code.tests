import ./c_reader
import ./examples { one_of_each }

test "a word that fills its type needs no masks" {
  expect function("mix", one_of_each(32)) == """
    static inline uint32_t mix(uint32_t x) \{
        x ^= x >> 1;
        x ^= x << 2;
        x += x << 3;
        x -= x << 4;
        x = (x << 5) | (x >> 27);
        x *= 0x0000002bu;
        return x;
    }

    """
}

test "any other word is masked after each step that can outgrow it" {
  expect function("mix", one_of_each(33)) == """
    static inline uint64_t mix(uint64_t x) \{
        x ^= x >> 1;
        x = (x ^ (x << 2)) & 0x1ffffffffu;
        x = (x + (x << 3)) & 0x1ffffffffu;
        x = (x - (x << 4)) & 0x1ffffffffu;
        x = ((x << 5) | (x >> 28)) & 0x1ffffffffu;
        x = (x * 0x00000002bu) & 0x1ffffffffu;
        return x;
    }

    """
}

test "the C for each step does what the step does, at every width and distance" {
  width: Width = each(2..=64)
  var steps: List<Step> = [:multiply(1), :multiply(mask(width))]
  for n in 1..width {
    steps.extend([:xor_right(n), :xor_left(n), :add_left(n), :subtract_left(n), :rotate_left(n)])
    steps.push(:multiply((examples.splitmix().apply(u64(n)) & mask(width)) | 1))
  }

  for step in steps {
    written = c_reader.functions(function("mix", Chain { width, steps: [step] }))[0]
    for x in [1, u64(1) << (width - 1), mask(width), 0x9e37_79b9_7f4a_7c15 & mask(width)] {
      expect written.call(x) == step.apply(width, x)
    }
  }
}

test "the C for a chain mixes as it does, and the C for its inverse restores the word" (
  width: Width,
  steps: List<Step>,
  word: u64,
) {
  mixer = examples.fitted(width, steps)
  written = c_reader.functions(function("mix", mixer) + function("unmix", mixer.inverse()))
  for x in [word & mask(width), ~word & mask(width)] {
    expect written[0].call(x) == mixer.apply(x)
    expect written[1].call(written[0].call(x)) == x
  }
}
