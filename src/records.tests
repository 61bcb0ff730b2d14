import ./chain { Step }
import ./examples
import ./word { Width }

with Records = empty_shelves()

fn key_of(factor: Int) -> Key {
  Key.of(Chain { width: 32, steps: [:multiply(u64(2 * factor + 1))] }) else panic("it's short")
}

test "different chains have different keys" (width: Width, first: List<Step>, second: List<Step>) {
  a = examples.fitted(width, first)
  for b in [examples.fitted(width, second), examples.fitted(width, first + second)] {
    if Key.of(a) is some(key) and a != b { expect Key.of(b)?.steps != key.steps }
  }
}

test "every bit of every factor is in the key, up to the longest chain that has one" {
  var steps = List.filled(3, Step.multiply(1)) + List.filled(6, Step.xor_left(63))
  plain = Key.of(Chain { width: 64, steps }) else panic("252 bits fit")
  expect Key.of(Chain { width: 64, steps: steps + [Step.xor_right(1)] }) is none

  steps[each(0..3)] = :multiply(1 | (u64(1) << each(1..64)))
  expect Key.of(Chain { width: 64, steps }) is some(changed) and changed.steps != plain.steps
}

test "a record is recalled for its own chain and stage alone" {
  keep(key_of(1), :at_least(0.25))
  keep(key_of(1).next_stage(), :exactly(0.75))
  expect recall(key_of(1)) == :at_least(0.25)
  keep(key_of(1), :exactly(0.5))
  expect recall(key_of(1)) == :exactly(0.5) and recall(key_of(1).next_stage()) == :exactly(0.75)
  expect recall(key_of(2)) is none and recall(key_of(1).next_stage().next_stage()) is none
}

test "a full table forgets cheap records before a costly one, and never mixes them up" {
  var costly = key_of(0)
  for _ in 0..13 { costly = costly.next_stage() }
  keep(costly, :exactly(-1.0))

  capacity = shelf_count * buckets_per_shelf * ways
  for factor in 0..3 * capacity { keep(key_of(factor), :exactly(F64(factor))) }

  var recalled = 0
  for factor in 0..3 * capacity {
    record = recall(key_of(factor)) else continue
    expect record == :exactly(F64(factor))
    recalled += 1
  }

  expect recalled > capacity * 9 / 10 and recall(costly) == :exactly(-1.0)
}
