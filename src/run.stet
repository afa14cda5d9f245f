// One run of the command: it reads lines until something stops it, and then sends what's held.
import cli
import io
import ./filter { Filter }
import ./handling { Refusal, pass_line }
import ./messages { Notices }
import ./options { Options }
import ./outcome { Outcome, Stop }
import ./outlet { Outlet }
import ./printing { OutputLost, flush_output, print_all, write_lines }
import ./sequence { Sequence }
import ./store { Limits, Store, StoreError }

// The reading loop. It only fails if the outlet does.
fn pass_input(file: cli.FileOrDash?, edit filter: Filter, edit outlet: Outlet) -> Stop {
  // Each line is handled once and in order, and none is read after a bad line or a loss of output.
  claim before pass_line(_, _, _, line) {
    pass_line.calls.size + 1 == io.Reader.read_line.calls.size
      and last io.Reader.read_line returned next
      and next is some(text)
      and line == text[..]
  }

  claim before io.Reader.read_line(_, _) {
    pass_line.calls.size == io.Reader.read_line.calls.size
      and pass_line never failed
      and Stdout.flush never returned :failed(_)
  }

  // Rule 12. A read can only wait once all that came before it has been delivered.
  claim before io.Reader.read_line(reader, _) {
    reader.buffered().has('\n')
      or after pass_line(_, _, _, _) returned _ { Outlet.deliver returned _ }
  }

  claim before io.Reader.read_line(_, _) { Outlet.deliver never failed }
  claim before Outlet.deliver(open, _) {
    open is :direct or after pass_line(_, _, _, _) returned :new(_) { Store.add_input called }
  }

  // Rule 7. The line that's named is the last that was handled, so it's safe to resume after it.
  claim if succeeds {
    match result {
      :end_of_input(number) => number == pass_line.calls.size
        and pass_line never failed
        and last io.Reader.read_line returned none
      :canceled(number) | :unreadable(number, _) =>
        number == pass_line.calls.size and pass_line never failed
      :bad_line(number, _) => number == pass_line.calls.size and pass_line failed _
    }
  } else {
    pass_line never failed
  }

  // These are for the proof of rule 7 in `run`.
  claim (fails OutputLost(_)) == Stdout.flush returned :failed(_)
  claim if fails StoreError(_) { outlet is :saved(_) }
  claim (outlet is :direct) == (old outlet is :direct)
  claim if old outlet is :saved(_) { print_all never called }

  var number = 0, sequence = Sequence { last: outlet.position() }, notices = Notices()
  {
    var input = io.reader_or_stdin(file?.path())
    while input.read_line() is some(line) {
      invariant (outlet is :direct) == (old outlet is :direct)

      number += 1
      handling = pass_line(edit filter, edit sequence, outlet, line)
      notices.tell(number, handling)
      if handling is :new(verdict) { outlet.add_input(line, verdict, sequence.last) }
      outlet.send(filter.take_output())

      // Before taking more input, save, and make sure that the output still goes somewhere.
      if not input.buffered().has('\n') { outlet.deliver(filter) }
    }
  } catch e {
    match e {
      Refusal(refusal) => return :bad_line(number, refusal)
      io.Error { reason: :canceled, .. } => return :canceled(number)
      io.Error(problem) => return :unreadable(number, problem)
      else => fail e
    }
  }

  :end_of_input(number)
}

pub fn run(options: Options, limits: Limits) -> Outcome {
  // All that the filter gives out is sent, once and in order, before another line is handled.
  claim never uses Stdout except [print_all, write_lines, flush_output]
  claim never uses print_all except [Outlet.send]
  claim never uses write_lines except [Outlet.deliver, Outlet.open]
  claim if options.state is none { write_lines never called }
  claim before Outlet.send(open, changes) {
    (open is :direct) == (options.state is none)
      and Outlet.send.calls.size + 1 == Filter.take_output.calls.size
      and last Filter.take_output returned taken
      and identical(taken, changes)
  }

  claim before pass_line(_, _, _, _) { Outlet.send.calls.size == pass_line.calls.size }

  // Rule 6. However the input ends, the filter is finished, and what it held is sent. Only a run
  // with a store can leave that to the next one.
  claim if options.state is none or result is :stopped(_) {
    Filter.finish returned _ and after Outlet.send(_, _) returned _ { Outlet.deliver called }
  }

  claim after Filter.finish(_) returned _ { Outlet.send called }
  claim before pass_line(_, _, _, _) { Filter.finish never called }

  // Rule 7. All that was printed is known to have been written, or else the outcome says so.
  claim after print_all(_) returned _ { Stdout.flush called }
  claim (result is :output_lost(_)) == Stdout.flush returned :failed(_)

  {
    var filter = Filter(options.window.ms(), options.quiet?.ms())
    var outlet = Outlet.open(options, limits)
    outcome = Outcome.stopped(
      pass_input(options.file, edit filter, edit outlet)
    ) catch OutputLost(lost) {
      // Going on would skip a number, so the next run sends the rest.
      if outlet is :saved(_) { fail lost }
      Outcome.output_lost(lost.reason)
    }

    outlet.send(filter.finish())
    outlet.deliver(filter)
    outcome
  } catch e {
    match e {
      OutputLost(lost) => :output_lost(lost.reason)
      StoreError(problem) => :store_failed(problem)
    }
  }
}
