// coalesce [--window TIME] [--quiet TIME] [--state DIR [--position | --resend-after N]] [FILE]
must only panic explicitly

import cli
import io
import sockets
import ./messages { report, report_store_error }
import ./options { Options }
import ./run { run }
import ./store { Limits, saved_position }

fn print_position(folder: Path) -> u8 {
  claim never uses Stdin
  claim never uses files except [files.read, io.sync, io.sync_parent]

  position = saved_position(folder) catch e { return report_store_error(e) }
  Console.print(if position is some(seq) { "{seq}" } else { "none" })
  0
}

// Tests call this with small limits.
pub fn main_with(limits: Limits) -> u8 {
  // Rule 7. With --state, a run whose output was lost never ends without a word.
  claim after run(options, _) returned :output_lost(_) { options.state is none or io.report called }

  options = cli.read<Options>("coalesce") catch e { return cli.report(e) }
  if options.position and options.state is some(folder) { return print_position(folder.path()) }

  // A signal cancels the read, so `run` still sends what's held. The hour is for a slow reader.
  (outcome, received) = sockets.until_signal([:int, :term, :hup], 1h, () => run(options, limits))
  signal = received else return report(outcome, options)
  if signal is :pipe and options.state is none { return 141 }  // `| head` needs no message.
  exit_code = report(outcome.after_signal(), options)

  // If output was lost or saving failed, ending by the signal would look like a clean stop.
  if outcome is :stopped(_) { Signals.exit_with_signal(signal) }
  exit_code
}

pub fn main() -> u8 {
  // Ending by a signal without a word would look like being killed, with changes lost.
  claim before Signals.exit_with_signal(_) { io.report called }

  main_with(Limits {})
}
