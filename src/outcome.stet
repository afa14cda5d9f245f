// The ways that a run can end.
import io
import system
import ./handling { Refusal }
import ./store { StoreError }

// Why the reading stopped, and at which line.
pub type Stop =
  | end_of_input(after_line: Int)
  | canceled(after_line: Int)
  | bad_line(number: Int, refusal: Refusal)
  | unreadable(after_line: Int, problem: io.Error)

// A run only counts as `stopped` if all its output was written, so only that case names a line.
pub type Outcome = stopped(Stop) | output_lost(system.FsError) | store_failed(StoreError)

// A signal cancels a run even if it comes after the end of the input, while what was held goes out.
pub fn Outcome.after_signal(take self) -> Outcome {
  if self is :stopped(:end_of_input(number)) { :stopped(:canceled(number)) } else { self }
}
