// coalesce [--window TIME] [FILE]
must only panic explicitly

import cli
import io
import sockets
import system
import ./change { Change }
import ./coalescer { Conflict }
import ./filter { Filter }
import ./lines { Malformed }

type Window = Duration where it >= 0s, "can't be negative"

// Merges bursts of listing changes into their net effect. Reads and writes JSON lines.
data Options {
  file: cli.FileOrDash?,  // the changes, if they aren't on standard input
  window: Window = 5s,    // the longest that a change may wait, by the stream's clock
}

Options is cli.Cli { file as "FILE", window as "-w --window TIME" }

// Prints are buffered only until the next read, so nothing that has been sent waits for input.
fn print_all(take changes: List<Change>) {
  for change in take changes { Console.print(lines.format(change)) }
}

fn pass_line(edit filter: Filter, line: [u8]) {
  if line.trim().is_empty() { return }
  match lines.parse(line) {
    :tick(now) => filter.tick(now)
    :change(change) => filter.accept(change)
  }
}

// Why the run ended before its input did.
data Stop { exit_code: u8, reason: Text }

fn pass_input(file: cli.FileOrDash?, edit filter: Filter) -> Stop? {
  var number = 0
  io.reader_or_stdin(file?.path()).each_line(line => {
    number += 1
    pass_line(edit filter, line)
    print_all(filter.take_output())
  }) catch e {
    return match e {
      Malformed(problem) => Stop { exit_code: 1, reason: "line {number}: {problem.reason}" }
      Conflict(conflict) => Stop { exit_code: 1, reason: "line {number}: {conflict.message}" }
      io.Error { reason: :canceled, .. } => Stop {
        exit_code: 2,
        reason: "stopped after line {number}",
      }
      io.Error(problem) => Stop { exit_code: 2, reason: "{problem}" }
    }
  }

  none
}

fn run(options: Options) -> Stop? {
  var filter = Filter(options.window.ms())
  stop = pass_input(options.file, edit filter)

  // However the input ended, the output has to add up to all the lines that were accepted.
  print_all(filter.finish())
  stop
}

fn report(stop: Stop?) -> u8 {
  Stop { exit_code, reason } = stop else return 0
  io.report(exit_code, "coalesce: {system.unquoted_line(reason)}")
}

fn main() -> u8 {
  options = cli.read<Options>("coalesce") catch e { return cli.report(e) }

  // A signal cancels the read, so `run` still sends what's held. The hour is for a slow reader.
  (stop, received) = sockets.until_signal([:int, :term, :hup], 1h, () => run(options))
  exit_code = if received is some(:pipe) { 0 } else { report(stop) }  // `| head` isn't an error.
  if received is some(signal) { Signals.exit_with_signal(signal) }
  exit_code
}
