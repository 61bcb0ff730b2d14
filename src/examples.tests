// Prices, settings and chains for the other tests to use.
import ./chain { Chain, Step }
import ./costs { Costs }
import ./leaders { Leader }
import ./notation
import ./samples { Count }
import ./settings { Settings }
import ./word { Width, mask }

// These are the command's defaults.
pub const usual_prices = Costs { shift: 2, rotate: 1, multiply: 3 }

pub type SmallCost = u32 where 1 <= it <= 9

// These run from one sample to three stages of a race, and most aren't powers of two.
pub fn some_sample_count(choice: u8) -> Count { [1, 7, 64, 300, 1500][choice % 5] }

// A search that's quick even without optimizing.
pub fn small(seed: u64) -> Settings {
  Settings { width: 12, prices: usual_prices, budget: 12, samples: 4096, seed }
}

pub fn giving(settings: Settings, typed: [Str]) -> Settings {
  given = typed.map(steps => notation.read(steps, settings.width, settings.prices, settings.budget))
  Settings { ..settings, given }
}

// MurmurHash3's 32-bit finalizer.
pub fn murmur() -> Chain {
  Chain {
    width: 32,
    steps: [
      :xor_right(16),
      :multiply(0x85eb_ca6b),
      :xor_right(13),
      :multiply(0xc2b2_ae35),
      :xor_right(16),
    ],
  }
}

// The mixer in SplitMix64.
pub fn splitmix() -> Chain {
  Chain {
    width: 64,
    steps: [
      :xor_right(30),
      :multiply(0xbf58_476d_1ce4_e5b9),
      :xor_right(27),
      :multiply(0x94d0_49bb_1331_11eb),
      :xor_right(31),
    ],
  }
}

// A chain with every kind of step.
pub fn one_of_each(width: Width) -> Chain {
  steps: List<Step> = [
    :xor_right(1),
    :xor_left(2),
    :add_left(3),
    :subtract_left(4),
    :rotate_left(5),
    :multiply(0x2b),
  ]

  Chain { width, steps }
}

// Makes a chain from generated steps, by cutting each one's number down to the width.
pub fn fitted(width: Width, steps: [Step]) -> Chain {
  Chain { width, steps: steps.map(step => fitted_step(width, step)) }
}

fn fitted_step(width: Width, step: Step) -> Step {
  match step {
    :xor_right(n) => :xor_right(1 + (n - 1) % (width - 1))
    :xor_left(n) => :xor_left(1 + (n - 1) % (width - 1))
    :add_left(n) => :add_left(1 + (n - 1) % (width - 1))
    :subtract_left(n) => :subtract_left(1 + (n - 1) % (width - 1))
    :rotate_left(n) => :rotate_left(1 + (n - 1) % (width - 1))
    :multiply(factor) => :multiply(factor & mask(width))
  }
}

pub fn written(leaders: [Leader]) -> List<Text> {
  leaders.map(leader => notation.write(leader.mixer))
}
