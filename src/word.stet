// Arithmetic on words of any width up to 64 bits. A word is kept in the low bits of a u64.

pub type Width = Int where 2 <= it <= 64
pub type Odd = u64 where it % 2 == 1

// Returns the largest word, which has all of its bits set.
pub fn mask(width: Width) -> u64 { u64.max_value() >> (64 - width) }

// Multiplies, and keeps the bits that fit in the word.
pub fn product(a: u64, b: u64, width: Width) -> u64 { (a *% b) & mask(width) }

// Returns the number that undoes a multiplication by `factor`, at every width.
pub fn reciprocal(factor: Odd) -> Odd {
  // Each pass clears one more bit of the product, until only its lowest bit is left.
  var found: u64 = 1
  for bit in 1..64 {
    if ((factor *% found) >> bit) & 1 == 1 { found +%= u64(1) << bit }
  }

  found
}
