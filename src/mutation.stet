// Makes new chains, by small random changes to old ones or from nothing.
import random { Rng }
import ./chain { Chain, Distance, Step }
import ./costs { Costs }
import ./word { Odd, Width, mask }

// Most of the gains come from tuning the numbers of a chain whose shape is already good.
table Change | weight: F64 {
  tune       | 8.0
  replace    | 2.0
  insert     | 3.0
  remove     | 1.0
  reorder    | 1.0
}

// Most children are one change from their parent, since a good chain seldom survives more. The rest
// have several, so that the search can get past a chain that no single change improves.
const chance_of_last_change = 0.6

// Returns a different chain that's within the budget, or none if the changes didn't make one. The
// parent may be empty.
pub fn mutate(parent: Chain, prices: Costs, budget: Int, edit rng: Rng) -> Chain? {
  claim if result is some(child) {
    child.width == parent.width and prices.of_chain(child) <= budget
  }

  var steps = copy parent.steps
  loop {
    change_once(edit steps, parent.width, edit rng)
    if rng.chance(chance_of_last_change) { break }
  }

  child = Chain { width: parent.width, steps: simplified(steps, parent.width) }
  if child.steps.is_empty() or child == parent or prices.of_chain(child) > budget { return none }
  child
}

// Returns a random chain of at most `size` steps that's within the budget, or none if its steps
// didn't make one. Cheap steps come up far more often, so one dear step seldom takes the budget.
pub fn from_scratch(width: Width, size: Int, prices: Costs, budget: Int, edit rng: Rng) -> Chain? {
  claim if result is some(mixer) { mixer.width == width and prices.of_chain(mixer) <= budget }

  var steps = List<Step>(), budget_left = budget
  for _ in 0..size {
    choices = one_of_each_kind(width, edit rng).filter(step => {
      prices.of_step(step) <= budget_left
        and not (steps.last() is some(last) and combined(last, step, width) is not none)
    })

    chosen = rng.weighted(choices.map(step => F64(prices.of_step(step)).powi(-2))) else break
    budget_left -= prices.of_step(choices[chosen])
    steps.push(choices[chosen])
  }

  mixer = Chain { width, steps: simplified(steps, width) }
  if mixer.steps.is_empty() or prices.of_chain(mixer) > budget { return none }
  mixer
}

fn one_of_each_kind(width: Width, edit rng: Rng) -> [Step; 6] {
  n = rng.between(1, width - 1)
  factor = random_factor(width, edit rng)
  [:xor_right(n), :xor_left(n), :add_left(n), :subtract_left(n), :rotate_left(n), :multiply(factor)]
}

fn change_once(edit steps: List<Step>, width: Width, edit rng: Rng) {
  if steps.is_empty() { return steps.push(random_step(width, edit rng)) }

  at = rng.below(steps.size)
  chosen = rng.weighted(Change.all.map(change => change.weight)) else panic("weights are positive")
  match Change.all[chosen] {
    :tune => steps[at] = tuned(steps[at], width, edit rng)
    :replace => steps[at] = random_step(width, edit rng)
    :insert => steps.insert(rng.below(steps.size + 1), random_step(width, edit rng))
    :remove => _ = steps.remove(at)
    :reorder => {
      moved = steps.remove(at)
      steps.insert(rng.below(steps.size + 1), moved)
    }
  }
}

// Good mixers are mostly right shifts and multiplications, so those come up more often.
fn random_step(width: Width, edit rng: Rng) -> Step {
  n = rng.between(1, width - 1)
  match rng.below(10) {
    0..=2 => :xor_right(n)
    3 => :xor_left(n)
    4 => :add_left(n)
    5 => :subtract_left(n)
    6 => :rotate_left(n)
    else => :multiply(random_factor(width, edit rng))
  }
}

fn random_factor(width: Width, edit rng: Rng) -> Odd { (rng.next() & mask(width)) | 1 }

fn tuned(step: Step, width: Width, edit rng: Rng) -> Step {
  match step {
    :xor_right(n) => :xor_right(nearby(n, width, edit rng))
    :xor_left(n) => :xor_left(nearby(n, width, edit rng))
    :add_left(n) => :add_left(nearby(n, width, edit rng))
    :subtract_left(n) => :subtract_left(nearby(n, width, edit rng))
    :rotate_left(n) => :rotate_left(nearby(n, width, edit rng))
    :multiply(factor) => :multiply(factor ^ (u64(1) << rng.between(1, width - 1)))
  }
}

fn nearby(n: Distance, width: Width, edit rng: Rng) -> Distance {
  rng.between(max(n - 2, 1), min(n + 2, width - 1))
}

// Removes steps that can't improve the avalanche, so that nobody pays for them. A rotation at
// either end only renumbers the bits, and some pairs of steps are one step in disguise.
fn simplified(steps: [Step], width: Width) -> List<Step> {
  var kept = List<Step>()
  for step in steps {
    var next = step
    while kept.last() is some(last) and combined(last, next, width) is some(both) {
      _ = kept.pop()
      next = both
    }

    if not (kept.is_empty() and next is :rotate_left(_)) { kept.push(next) }
  }

  while kept.last() is some(:rotate_left(_)) { _ = kept.pop() }
  kept
}

// Returns one step that does the work of two, if it costs no more than one of them.
fn combined(first: Step, second: Step, width: Width) -> Step? {
  match (first, second) {
    (:rotate_left(a), :rotate_left(b)) if a + b != width => :rotate_left((a + b) % width)
    (:multiply(factor), :multiply(_) | :add_left(_) | :subtract_left(_)) => {
      :multiply(second.apply(width, factor))
    }
    (:add_left(_) | :subtract_left(_), :multiply(factor)) => :multiply(first.apply(width, factor))
    else => none
  }
}
