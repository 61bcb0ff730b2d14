// Writes chains as C functions.
//
// A word is held in a uint32_t or a uint64_t, even if it's narrower. C would promote a smaller type
// to a signed int, whose products can overflow.
import ./chain { Chain, Step }
import ./word { Width, mask }

pub fn function(name: Str, mixer: Chain) -> Text {
  held_in = "uint{storage_bits(mixer.width)}_t"
  var code = "static inline {held_in} {name}({held_in} x) \{\n"
  for step in mixer.steps { code.add("    {statement(step, mixer.width)};\n") }
  code + "    return x;\n}\n"
}

// Writes a word with all of its hexadecimal digits.
pub fn literal(x: u64, width: Width) -> Text { "0x{x.hex(width.ceil_div(4))}" }

fn storage_bits(width: Width) -> Int {
  if width <= 32 { 32 } else { 64 }
}

fn statement(step: Step, width: Width) -> Text {
  match step {
    :xor_right(n) => "x ^= x >> {n}"
    :xor_left(n) => update("^", "x << {n}", width)
    :add_left(n) => update("+", "x << {n}", width)
    :subtract_left(n) => update("-", "x << {n}", width)
    :rotate_left(n) => assignment("(x << {n}) | (x >> {width - n})", width)
    :multiply(factor) => update("*", "{literal(factor, width)}u", width)
  }
}

fn update(operator: Str, operand: Str, width: Width) -> Text {
  if width == storage_bits(width) { return "x {operator}= {operand}" }
  grouped = if operand.has(' ') { "({operand})" } else { "{operand}" }
  assignment("x {operator} {grouped}", width)
}

fn assignment(value: Str, width: Width) -> Text {
  if width == storage_bits(width) { return "x = {value}" }
  "x = ({value}) & {literal(mask(width), width)}u"
}
