fn one_of_each(width: Width) -> Chain {
  steps: List<Step> = [
    :xor_right(1),
    :xor_left(2),
    :add_left(3),
    :subtract_left(4),
    :rotate_left(5),
    :multiply(0x2b),
  ]
  Chain { width, steps }
}

test "a word that fills its type needs no masks" {
  expect function("mix", one_of_each(32)) == """
    static inline uint32_t mix(uint32_t x) \{
        x ^= x >> 1;
        x ^= x << 2;
        x += x << 3;
        x -= x << 4;
        x = (x << 5) | (x >> 27);
        x *= 0x0000002bu;
        return x;
    }

    """
}

test "any other word is masked after each step that can outgrow it" {
  expect function("mix", one_of_each(33)) == """
    static inline uint64_t mix(uint64_t x) \{
        x ^= x >> 1;
        x = (x ^ (x << 2)) & 0x1ffffffffu;
        x = (x + (x << 3)) & 0x1ffffffffu;
        x = (x - (x << 4)) & 0x1ffffffffu;
        x = ((x << 5) | (x >> 28)) & 0x1ffffffffu;
        x = (x * 0x00000002bu) & 0x1ffffffffu;
        return x;
    }

    """
}
