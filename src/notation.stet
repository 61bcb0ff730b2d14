// Chains as the user reads and types them, such as `^>>16 mul0x85ebca6b ^>>13`.
import ./c_code
import ./chain { Chain, Step }
import ./word { Width }

// Writes a chain in full, as `--chain` takes it.
pub fn write(mixer: Chain) -> Text {
  mixer.steps.map(step => in_full(step, mixer.width)).join(" ")
}

// Writes a step for the summary, which leaves out constants.
pub fn shorthand(step: Step) -> Text {
  match step {
    :xor_right(n) => "^>>{n}"
    :xor_left(n) => "^<<{n}"
    :add_left(n) => "+<<{n}"
    :subtract_left(n) => "-<<{n}"
    :rotate_left(n) => "rot{n}"
    :multiply(_) => "mul"
  }
}

fn in_full(step: Step, width: Width) -> Text {
  constant = if step is :multiply(factor) { c_code.literal(factor, width) } else { "" }
  shorthand(step) + constant
}
