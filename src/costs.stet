// What a chain costs on the user's machine.
import ./chain { Chain, Step }

// A free step would let a chain grow forever.
pub type Cost = u32 where it >= 1, "has to be at least 1"

// A shift's cost includes the xor, addition or subtraction that goes with it.
pub data Costs { shift: Cost, rotate: Cost, multiply: Cost }

pub fn Costs.of_step(self, step: Step) -> Int {
  match step {
    :xor_right(_) | :xor_left(_) | :add_left(_) | :subtract_left(_) => Int(@shift)
    :rotate_left(_) => Int(@rotate)
    :multiply(_) => Int(@multiply)
  }
}

pub fn Costs.of_chain(self, mixer: Chain) -> Int { mixer.steps.sum(step => @of_step(step)) }

// Every step is paid for once, at the price that the user gave for its kind.
pub proof fn every_step_is_paid_for(prices: Costs, mixer: Chain) {
  claim prices.of_chain(mixer) == bill(prices, mixer.steps)

  steps_add_up_to_bill(prices, mixer.steps)
}

spec fn bill(prices: Costs, steps: [Step]) -> Int {
  rotations = steps.count(step => step is :rotate_left(_))
  products = steps.count(step => step is :multiply(_))
  shifts = steps.size - rotations - products
  shifts * prices.shift + rotations * prices.rotate + products * prices.multiply
}

proof fn steps_add_up_to_bill(prices: Costs, steps: [Step]) {
  claim steps.sum(step => prices.of_step(step)) == bill(prices, steps)

  last = steps.last() else return
  others = steps[..steps.size - 1]
  steps_add_up_to_bill(prices, others)
  prove bill(prices, steps) == bill(prices, others) + prices.of_step(last) by { cases last }
}

// Rotations only move bits around, so the cheapest mixer is one shift or one multiplication.
pub fn Costs.of_cheapest_mixer(self) -> Int { Int(min(@shift, @multiply)) }

test "a chain costs the sum of its steps" {
  steps: List<Step> = [
    :xor_right(1),
    :xor_left(1),
    :multiply(3),
    :rotate_left(1),
    :add_left(1),
    :subtract_left(1),
  ]
  expect Costs { shift: 1, rotate: 10, multiply: 100 }.of_chain(Chain { width: 8, steps }) == 114
}
