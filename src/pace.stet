// How work is shared between the cores. This only changes how long a search takes, so tests can use
// small numbers, to have a short search take turns, wait and divide its counts as a long one does.
import ./counters
import ./samples { Count }

pub data Pace {
  // A job goes to the back of the line after this much work, which is counted in samples.
  work_per_turn: Count = 1 << 18,
  // Two jobs seldom meet in a stage of fewer samples than this. Nobody waits for a first stage.
  worth_waiting_for: Count = 1 << 15,
  // Each part of a shared count has its own buffers and counts, so it shouldn't be short. Only the
  // cores that are idle as the parts begin can take one, so it shouldn't be long either.
  slots_per_part: Count = 4 * counters.max_rows,
}
