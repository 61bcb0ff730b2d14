// Arithmetic on words of any width up to 64 bits. A word is kept in the low bits of a u64.

pub type Width = Int where 2 <= it <= 64
pub type Odd = u64 where it % 2 == 1

// Returns the largest word, which has all of its bits set.
pub fn mask(width: Width) -> u64 { u64.max_value() >> (64 - width) }

// Multiplies, and keeps the bits that fit in the word.
pub fn product(a: u64, b: u64, width: Width) -> u64 { (a *% b) & mask(width) }

// Returns the number that undoes a multiplication by `factor`, at every width.
pub fn reciprocal(factor: Odd) -> Odd {
  claim factor *% result == 1

  // Each pass clears one more bit of the product, until only its lowest bit is left.
  var found: u64 = 1
  for bit in 1..64 {
    invariant (factor *% found) & (u64.max_value() >> (64 - bit)) == 1

    if ((factor *% found) >> bit) & 1 == 1 {
      prove factor *% (found +% (u64(1) << bit)) == (factor *% found) +% (factor <<% bit)
      found +%= u64(1) << bit
    }
  }

  found
}

// Two multiplications in a row are one multiplication, by the product of their factors.
pub proof fn products_combine(x: u64, a: u64, b: u64, width: Width) {
  claim product(product(x, a, width), b, width) == product(x, a *% b, width)

  cutting_early_changes_nothing(x *% a, b, width)
  prove (x *% a) *% b == x *% (a *% b)
}

// A product doesn't depend on the bits of its factors that are outside the word.
pub proof fn cutting_early_changes_nothing(a: u64, b: u64, width: Width) {
  claim product(a & mask(width), b, width) == product(a, b, width)

  mask_takes_remainder(a, width)
  product_is_remainder(a, b, width)
  remainder_of_product(a, b, 1 << width)
}

proof fn product_is_remainder(a: u64, b: u64, width: Width) {
  claim product(a, b, width) == a * b % (1 << width)

  mask_takes_remainder(a *% b, width)
  wrapping_keeps_remainder(a * b, width)
}

proof fn mask_takes_remainder(x: u64, width: Width) { claim x & mask(width) == x % (1 << width) }

proof fn wrapping_keeps_remainder(n: Int, width: Width) {
  require n >= 0
  claim n % (1 << 64) % (1 << width) == n % (1 << width)
}

proof fn remainder_of_product(a: Int, b: Int, modulus: Int) {
  require a >= 0, b >= 0, modulus > 0
  claim (a % modulus) * b % modulus == a * b % modulus
}

pub proof fn same_bits_are_equal(a: u64, b: u64) {
  require every k in 0..64 { has_bit(a, k) == has_bit(b, k) }
  claim a == b
}

pub proof fn bit_of_mask(width: Width, k: Int) { claim has_bit(mask(width), k) == (0 <= k < width) }

pub proof fn high_bits_are_clear(x: u64, width: Width, k: Int) {
  claim if x <= mask(width) and k >= width { not has_bit(x, k) }
}
