// Chains as the user reads and types them, such as `^>>16 mul0x85ebca6b ^>>13`.
import ./c_code
import ./chain { Chain, Distance, Step }
import ./costs { Cost, Costs }
import ./word { Odd, Width }

// Why a chain is refused.
pub type Fault = bad_step(typed: Text) | no_steps | only_rotations | over_budget(cost: Int)

// Writes a chain in full, as `--chain` takes it.
pub fn write(mixer: Chain) -> Text {
  mixer.steps.map(step => in_full(step, mixer.width)).join(" ")
}

// Writes a step for the summary, which leaves out constants.
pub fn shorthand(step: Step) -> Text {
  match step {
    :xor_right(n) => "^>>{n}"
    :xor_left(n) => "^<<{n}"
    :add_left(n) => "+<<{n}"
    :subtract_left(n) => "-<<{n}"
    :rotate_left(n) => "rot{n}"
    :multiply(_) => "mul"
  }
}

fn in_full(step: Step, width: Width) -> Text {
  constant = if step is :multiply(factor) { c_code.literal(factor, width) } else { "" }
  shorthand(step) + constant
}

// Reads a chain just as it's typed, without simplifying it.
pub fn read(typed: Str, width: Width, prices: Costs, budget: Cost) -> Chain {
  claim if succeeds { result.width == width and prices.of_chain(result) <= budget }
  claim if succeeds {
    any step in result.steps { step is not :rotate_left(_) }
  }

  var steps = List<Step>()
  for word in typed.split(' ') {
    if word.is_empty() { continue }
    if read_step(word) is some(step) and step.fits(width) {
      steps.push(step)
    } else {
      fail Fault.bad_step(word)
    }
  }

  if steps.is_empty() { fail Fault.no_steps }
  if steps.all(step => step is :rotate_left(_)) { fail Fault.only_rotations }

  mixer = Chain { width, steps }
  cost = prices.of_chain(mixer)
  if cost > budget { fail Fault.over_budget(cost) }
  mixer
}

pub proof fn a_written_step_reads_back(step: Step, width: Width) {
  claim read_step(in_full(step, width)) == step
}

fn read_step(word: Str) -> Step? {
  if word.strip_prefix("mul") is some(constant) { return :multiply(try read_factor(constant)) }

  // Every kind of step has three characters.
  kind = word.first_bytes(3)
  n = try Distance.of(try word[kind.size..].parse_digits(10))
  match kind {
    "^>>" => :xor_right(n)
    "^<<" => :xor_left(n)
    "+<<" => :add_left(n)
    "-<<" => :subtract_left(n)
    "rot" => :rotate_left(n)
    else => none
  }
}

fn read_factor(constant: Str) -> Odd? {
  (digits, radix) = if constant.strip_prefix("0x") is some(hex) {
    (hex, 16)
  } else {
    (constant, 10)
  }

  Odd.of(try digits.bytes.parse_digits_u64(radix))
}
