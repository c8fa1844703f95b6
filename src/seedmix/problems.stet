// Each way that the command can go wrong, with its message and its exit code.
import io
import seedmix { Refusal }

pub type Problem =
  | refused(Refusal)
  | invalid_input(LogLine)
  | output_lost(io.Error)
  | not_saved(io.Error)
  | maybe_saved(io.Error)
  | saved_but_output_lost(io.Error)

// Prints the message, and returns the exit code.
pub fn report(problem: Problem) -> u8 {
  match problem {
    :refused(refusal) => log(1, "{refusal}")
    :invalid_input(message) => log(2, message)
    :output_lost(e) => log(3, "output was lost: {e}")
    :not_saved(e) => tell(3, "the sale couldn't be saved: {e}")
    :maybe_saved(e) => tell(3, "the sale may have been recorded, so check the stock: {e}")
    :saved_but_output_lost(e) => tell(3, "the sale was recorded, but output was lost: {e}")
  }
}

// This has no exit code, since the command then ends by the signal.
pub fn report_interrupted_sale() {
  io.print_error("seedmix: interrupted, but the sale was recorded")
}

fn log(exit_code: u8, message: LogLine) -> u8 { io.report(exit_code, "seedmix: {message}") }

// Says what became of a sale. It waits for a slow reader, where the log would give up after a
// signal.
fn tell(exit_code: u8, message: LogLine) -> u8 {
  io.print_error("seedmix: {message}")
  exit_code
}
