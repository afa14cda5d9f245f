// coalesce [--window TIME] [--quiet TIME] [--state DIR [--position | --resend-after N]] [FILE]
must only panic explicitly

import cli
import io
import sockets
import system
import ./filter { Filter }
import ./handling { Refusal, pass_line }
import ./lines
import ./messages { Notices, report, report_store_error }
import ./options { Options }
import ./outlet { Outlet }
import ./printing { OutputLost, flush_output, print_all, write_lines }
import ./sequence { Sequence }
import ./store { Limits, Store, StoreError, saved_position }

pub type Outcome =
  | end_of_input(after_line: Int)
  | canceled(after_line: Int)
  | bad_line(number: Int, refusal: Refusal)
  | unreadable(after_line: Int, problem: io.Error)
  | output_lost(system.FsError)
  | store_failed(StoreError)

fn pass_input(file: cli.FileOrDash?, edit filter: Filter, edit outlet: Outlet) -> Outcome {
  // Each line is handled once and in order, and none is read after a bad line or a loss of output.
  claim before pass_line(_, _, _, line) {
    pass_line.calls.size + 1 == io.Reader.read_line.calls.size
      and last io.Reader.read_line returned next
      and next is some(text)
      and line == text[..]
  }

  claim before io.Reader.read_line(_, _) {
    pass_line.calls.size == io.Reader.read_line.calls.size
      and pass_line never failed
      and Stdout.flush never returned :failed(_)
  }

  // Rule 12. A read can only wait once all that came before it has been delivered.
  claim before io.Reader.read_line(reader, _) {
    reader.buffered().has('\n')
      or after pass_line(_, _, _, _) returned _ { Outlet.deliver returned _ }
  }

  claim before io.Reader.read_line(_, _) { Outlet.deliver never failed }
  claim before Outlet.deliver(open, _) {
    open is :direct
      or after pass_line(_, _, _, _) returned :accepted | :dropped(_) { Store.add_input called }
  }

  // Rule 7. The line that's named is the last that was handled, so it's safe to resume after it.
  claim match result {
    :end_of_input(number) => number == pass_line.calls.size
      and pass_line never failed
      and last io.Reader.read_line returned none
    :canceled(number) | :unreadable(number, _) =>
      number == pass_line.calls.size and pass_line never failed
    :bad_line(number, _) => number == pass_line.calls.size and pass_line failed _
    :output_lost(_) | :store_failed(_) => pass_line never failed
  }

  // These are for the proof of rule 7 in `run`.
  claim (result is :output_lost(_)) == Stdout.flush returned :failed(_)
  claim (outlet is :direct) == (old outlet is :direct)
  claim if old outlet is :saved(_) { print_all never called }

  var number = 0, sequence = Sequence { last: outlet.position() }, notices = Notices()
  {
    var input = io.reader_or_stdin(file?.path())
    while input.read_line() is some(line) {
      invariant (outlet is :direct) == (old outlet is :direct)

      number += 1
      handling = pass_line(edit filter, edit sequence, outlet, line)
      notices.tell(number, handling)
      match handling {
        :accepted => outlet.add_input(line, sequence.last)

        // A recovery accepts each line that was saved, so this one is saved as a tick.
        :dropped(at) => if outlet is :saved(_) {
          outlet.add_input(lines.format_tick(at).into_bytes(), sequence.last)
        }
        :repeat(_) | :blank => {}
      }

      outlet.send(filter.take_output())

      // Before taking more input, save, and make sure that the output still goes somewhere.
      if not input.buffered().has('\n') { outlet.deliver(filter) }
    }
  } catch e {
    return match e {
      Refusal(refusal) => :bad_line(number, refusal)
      io.Error { reason: :canceled, .. } => :canceled(number)
      io.Error(problem) => :unreadable(number, problem)
      OutputLost(lost) => :output_lost(lost.reason)
      StoreError(problem) => :store_failed(problem)
    }
  }

  :end_of_input(number)
}

fn run(options: Options, limits: Limits) -> Outcome {
  // All that the filter gives out is sent, once and in order, before another line is handled.
  claim never uses Stdout except [print_all, write_lines, flush_output]
  claim never uses print_all except [Outlet.send]
  claim never uses write_lines except [Outlet.deliver, Outlet.open]
  claim if options.state is none { write_lines never called }
  claim before Outlet.send(open, changes) {
    (open is :direct) == (options.state is none)
      and Outlet.send.calls.size + 1 == Filter.take_output.calls.size
      and last Filter.take_output returned taken
      and identical(taken, changes)
  }

  claim before pass_line(_, _, _, _) { Outlet.send.calls.size == pass_line.calls.size }

  // Rule 6. However the input ends, the filter is finished, and what it held is sent. Only a run
  // with a store can leave that to the next one.
  claim if options.state is none or result is not :output_lost(_) | :store_failed(_) {
    Filter.finish returned _ and after Outlet.send(_, _) returned _ { Outlet.deliver called }
  }

  claim after Filter.finish(_) returned _ { Outlet.send called }
  claim before pass_line(_, _, _, _) { Filter.finish never called }

  // Rule 7. All that was printed is known to have been written, or else the outcome says so.
  claim after print_all(_) returned _ { Stdout.flush called }
  claim (result is :output_lost(_)) == Stdout.flush returned :failed(_)

  {
    var filter = Filter(options.window.ms(), options.quiet?.ms())
    var outlet = Outlet.open(options, limits)
    outcome = pass_input(options.file, edit filter, edit outlet)

    // Going on would skip a number or print one that isn't saved. The next run sends the rest.
    if outlet is :saved(_) and outcome is :output_lost(_) | :store_failed(_) { return outcome }
    outlet.send(filter.finish())
    outlet.deliver(filter)
    outcome
  } catch e {
    match e {
      OutputLost(lost) => :output_lost(lost.reason)
      StoreError(problem) => :store_failed(problem)
    }
  }
}

fn print_position(folder: Path) -> u8 {
  claim never uses Stdin
  claim never uses files except [files.read, io.sync, io.sync_parent]

  position = saved_position(folder) catch e { return report_store_error(e) }
  Console.print(if position is some(seq) { "{seq}" } else { "none" })
  0
}

// Tests call this with small limits.
pub fn main_with(limits: Limits) -> u8 {
  // Rule 7. With --state, a run whose output was lost never ends without a word.
  claim after run(options, _) returned :output_lost(_) { options.state is none or io.report called }

  options = cli.read<Options>("coalesce") catch e { return cli.report(e) }
  if options.position and options.state is some(folder) { return print_position(folder.path()) }

  // A signal cancels the read, so `run` still sends what's held. The hour is for a slow reader.
  (outcome, received) = sockets.until_signal([:int, :term, :hup], 1h, () => run(options, limits))
  signal = received else return report(outcome, options)
  if signal is :pipe and options.state is none { return 141 }  // `| head` needs no message.

  // A signal that comes after the end of the input still says where it stopped.
  exit_code =
    report(if outcome is :end_of_input(number) { :canceled(number) } else { outcome }, options)

  // If output was lost or saving failed, ending by the signal would look like a clean stop.
  if outcome is not :output_lost(_) | :store_failed(_) { Signals.exit_with_signal(signal) }
  exit_code
}

pub fn main() -> u8 {
  // Ending by a signal without a word would look like being killed, with changes lost.
  claim before Signals.exit_with_signal(_) { io.report called }

  main_with(Limits {})
}
