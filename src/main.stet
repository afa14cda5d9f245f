// coalesce [--window TIME] [--quiet TIME] [--state DIR [--position | --resend-after N]] [FILE]
must only panic explicitly

import cli
import io
import sockets
import system
import ./change { Time }
import ./coalescer { Conflict }
import ./filter { Filter }
import ./lines { Entry, Malformed }
import ./options { Options }
import ./outlet { Outlet }
import ./printing { OutputLost, flush_output, print_all, write_lines }
import ./sequence { Gap, Repeat, Seq, Sequence }
import ./store { Limits, Store, StoreError, saved_position }

// How far a line's number is above the last that was accepted. Without both, it's simply the next.
spec fn lead(seq: Int?, last: Int?) -> Int {
  if seq is some(number) and last is some(before) { number - before } else { 1 }
}

// What became of a line that wasn't refused.
type Handling = accepted | dropped(at: Time) | repeat(Repeat) | blank

fn pass_line(edit filter: Filter, edit sequence: Sequence, outlet: Outlet, line: [u8]) -> Handling {
  // A line is never skipped, unless it's blank or a repeat. Rule 14: one that's dropped still moves
  // the clock and uses up its number.
  claim if succeeds
      and not line.trim().is_empty()
      and lines.parse(line) returns entry
      and lead(entry.seq, (old sequence).last) > 0 {
    sequence.last == (entry.seq else (old sequence).last) and match entry.event {
      :tick(now) => filter.clock() == max((old filter).clock(), now)
      :change(change) if (old filter).is_racing(change) => result == :dropped(change.at)
        and identical(filter.accepted, (old filter).accepted)
        and filter.clock() == max((old filter).clock(), change.at)
      :change(change) =>
        result is :accepted and identical(filter.accepted, (old filter).accepted + [change])
    }
  }

  // Rule 8. No line takes the clock past fourteen nines, and a malformed one changes nothing.
  claim filter.clock() <= max((old filter).clock(), 99_999_999_999_999)
  claim if fails Malformed(_) { identical(filter, old filter) }

  // Rule 4. A well-formed takedown never stops the feed, unless its number is wrong or missing.
  claim if lines.parse(line) returns entry
      and entry.event is :change(change)
      and change.action is :takedown
      and lead(entry.seq, (old sequence).last) <= 1
      and (entry.seq is not none or outlet is :direct) {
    succeeds
  }

  // Rule 9. A repeat is skipped and a gap is refused, and neither changes anything.
  claim if not line.trim().is_empty() and lines.parse(line) returns entry {
    ahead = lead(entry.seq, (old sequence).last)
    if ahead != 1 {
      identical(filter, old filter) and sequence == old sequence and succeeds == (ahead < 1)
    }
  }

  // No refused line uses up its number.
  claim if fails { sequence == old sequence }

  // A line that's skipped leaves nothing to save.
  claim if succeeds and result is :repeat(_) | :blank {
    identical(filter, old filter) and sequence == old sequence
  }

  if line.trim().is_empty() { return :blank }
  Entry { seq, event } = lines.parse(line)
  if outlet is :saved(_) and seq is none and event is :change(_) {
    fail Malformed { reason: `with --state, a change needs its "seq"` }
  }

  if sequence.find_repeat(seq) is some(repeat) { return :repeat(repeat) }
  var handling = Handling.accepted
  match take event {
    :tick(now) => filter.tick(now)
    :change(change) => {
      at = change.at
      if not filter.accept(change) { handling = :dropped(at) }
    }
  }

  sequence.accept(seq)
  handling
}

type Outcome =
  | end_of_input(after_line: Int)
  | canceled(after_line: Int)
  | bad_line(number: Int, reason: Text)
  | unreadable(after_line: Int, problem: io.Error)
  | output_lost(system.FsError)
  | store_failed(StoreError)

fn pass_input(file: cli.FileOrDash?, edit filter: Filter, edit outlet: Outlet) -> Outcome {
  // Each line is handled once and in order, and none is read after a bad line or a loss of output.
  claim before pass_line(_, _, _, line) {
    pass_line.calls.size + 1 == io.Reader.read_line.calls.size
      and last io.Reader.read_line returned next
      and next is some(text)
      and line == text[..]
  }

  claim before io.Reader.read_line(_, _) {
    pass_line.calls.size == io.Reader.read_line.calls.size
      and pass_line never failed
      and Stdout.flush never returned :failed(_)
  }

  // Rule 12. A read can only wait once all that came before it has been delivered.
  claim before io.Reader.read_line(reader, _) {
    reader.buffered().has('\n')
      or after pass_line(_, _, _, _) returned _ { Outlet.deliver returned _ }
  }

  claim before io.Reader.read_line(_, _) { Outlet.deliver never failed }
  claim before Outlet.deliver(open, _) {
    open is :direct
      or after pass_line(_, _, _, _) returned :accepted | :dropped(_) { Store.add_input called }
  }

  // Rule 7. The line that's named is the last that was handled, so it's safe to resume after it.
  claim match result {
    :end_of_input(number) => number == pass_line.calls.size
      and pass_line never failed
      and last io.Reader.read_line returned none
    :canceled(number) | :unreadable(number, _) =>
      number == pass_line.calls.size and pass_line never failed
    :bad_line(number, _) => number == pass_line.calls.size and pass_line failed _
    :output_lost(_) | :store_failed(_) => pass_line never failed
  }

  // These are for the proof of rule 7 in `run`.
  claim (result is :output_lost(_)) == Stdout.flush returned :failed(_)
  claim (outlet is :direct) == (old outlet is :direct)
  claim if old outlet is :saved(_) { print_all never called }

  var number = 0, sequence = Sequence { last: outlet.position() }
  var announced: Seq? = none  // The last accepted number when repeats were last announced.
  {
    var input = io.reader_or_stdin(file?.path())
    while input.read_line() is some(line) {
      invariant (outlet is :direct) == (old outlet is :direct)

      number += 1
      match pass_line(edit filter, edit sequence, outlet, line) {
        :accepted => outlet.add_input(line, sequence.last)
        :dropped(at) => {
          Log.line("coalesce: line {number}: dropped, since its item was just removed")

          // A recovery accepts each line that was saved, so this one is saved as a tick.
          if outlet is :saved(_) {
            outlet.add_input(lines.format_tick(at).into_bytes(), sequence.last)
          }
        }
        :repeat(Repeat { found, last }) => if announced != last {
          Log.line(
            "coalesce: line {number}: skipping repeats: got seq {found}, but the last accepted is {last}"
          )
          announced = last
        }
        :blank => {}
      }

      outlet.send(filter.take_output())

      // Before taking more input, save, and make sure that the output still goes somewhere.
      if not input.buffered().has('\n') { outlet.deliver(filter) }
    }
  } catch e {
    return match e {
      Malformed(problem) => :bad_line(number, problem.reason)
      Gap(gap) => :bad_line(number, "expected seq {gap.expected}, but got {gap.found}")
      Conflict(conflict) => :bad_line(number, conflict.message)
      io.Error { reason: :canceled, .. } => :canceled(number)
      io.Error(problem) => :unreadable(number, problem)
      OutputLost(lost) => :output_lost(lost.reason)
      StoreError(problem) => :store_failed(problem)
    }
  }

  :end_of_input(number)
}

fn run(options: Options, limits: Limits) -> Outcome {
  // All that the filter gives out is sent, once and in order, before another line is handled.
  claim never uses Stdout except [print_all, write_lines, flush_output]
  claim never uses print_all except [Outlet.send]
  claim never uses write_lines except [Outlet.deliver, Outlet.open]
  claim if options.state is none { write_lines never called }
  claim before Outlet.send(open, changes) {
    (open is :direct) == (options.state is none)
      and Outlet.send.calls.size + 1 == Filter.take_output.calls.size
      and last Filter.take_output returned taken
      and identical(taken, changes)
  }

  claim before pass_line(_, _, _, _) { Outlet.send.calls.size == pass_line.calls.size }

  // Rule 6. However the input ends, the filter is finished, and what it held is sent. Only a run
  // with a store can leave that to the next one.
  claim if options.state is none or result is not :output_lost(_) | :store_failed(_) {
    Filter.finish returned _ and after Outlet.send(_, _) returned _ { Outlet.deliver called }
  }

  claim after Filter.finish(_) returned _ { Outlet.send called }
  claim before pass_line(_, _, _, _) { Filter.finish never called }

  // Rule 7. All that was printed is known to have been written, or else the outcome says so.
  claim after print_all(_) returned _ { Stdout.flush called }
  claim (result is :output_lost(_)) == Stdout.flush returned :failed(_)

  {
    var filter = Filter(options.window.ms(), options.quiet?.ms())
    var outlet = Outlet.open(options, limits)
    outcome = pass_input(options.file, edit filter, edit outlet)

    // Going on would skip a number or print one that isn't saved. The next run sends the rest.
    if outlet is :saved(_) and outcome is :output_lost(_) | :store_failed(_) { return outcome }
    outlet.send(filter.finish())
    outlet.deliver(filter)
    outcome
  } catch e {
    match e {
      OutputLost(lost) => :output_lost(lost.reason)
      StoreError(problem) => :store_failed(problem)
    }
  }
}

fn explain(problem: StoreError) -> LogLine {
  match problem {
    :in_use => "the state folder is in use by another filter"
    :damaged => "the state folder is damaged"
    :unusable(cause) => "the state folder is unusable: {cause}"
    :not_given_out(last) => "--resend-after is above the last seq given out, which is {last}"
    :not_kept(first) => "--resend-after is too early: output before seq {first} is no longer kept"
  }
}

// Says how the run ended, and returns the exit code.
fn report(outcome: Outcome, is_signaled: Bool, has_state: Bool) -> u8 {
  match outcome {
    :end_of_input(_) if not is_signaled => 0
    :end_of_input(number) | :canceled(number) =>
      io.report(2, "coalesce: stopped after line {number}")
    :bad_line(number, reason) =>
      io.report(1, "coalesce: line {number}: {system.unquoted_line(reason)}")
    :unreadable(0, problem) => io.report(2, "coalesce: {problem}")
    :unreadable(number, problem) => io.report(2, "coalesce: {problem}; stopped after line {number}")
    :output_lost(reason) => {
      exit_code: u8 = if reason is :closed { 141 } else { 101 }
      message: LogLine = "coalesce: output was lost: {reason}"

      // Lines that were written may never have been read, and only the index knows which.
      advice: LogLine = "restart with --resend-after and the last number that the index kept"
      io.report(exit_code, if has_state { "{message}; {advice}" } else { message })
    }
    :store_failed(problem) => io.report(2, "coalesce: {explain(problem)}")
  }
}

fn print_position(folder: Path) -> u8 {
  claim never uses Stdin
  claim never uses files except [files.read, io.sync, io.sync_parent]

  position = saved_position(folder) catch e {
    return report(:store_failed(e), is_signaled: false, has_state: true)
  }

  Console.print(if position is some(seq) { "{seq}" } else { "none" })
  0
}

// Tests call this with small limits.
pub fn main_with(limits: Limits) -> u8 {
  // Rule 7. With --state, a run whose output was lost never ends without a word.
  claim after run(options, _) returned :output_lost(_) { options.state is none or io.report called }

  options = cli.read<Options>("coalesce") catch e { return cli.report(e) }
  if options.position and options.state is some(folder) { return print_position(folder.path()) }

  // A signal cancels the read, so `run` still sends what's held. The hour is for a slow reader.
  (outcome, received) = sockets.until_signal([:int, :term, :hup], 1h, () => run(options, limits))
  has_state = options.state is not none
  if received is some(:pipe) and not has_state { return 141 }  // `| head` needs no message.
  exit_code = report(outcome, received is not none, has_state)

  // If output was lost or saving failed, ending by the signal would look like a clean stop.
  if received is some(signal) and outcome is not :output_lost(_) | :store_failed(_) {
    Signals.exit_with_signal(signal)
  }

  exit_code
}

pub fn main() -> u8 {
  // Ending by a signal without a word would look like being killed, with changes lost.
  claim before Signals.exit_with_signal(_) { io.report called }

  main_with(Limits {})
}
