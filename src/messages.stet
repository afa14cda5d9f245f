// What the command says on standard error, and the exit code that goes with each way of ending.
import io
import system
import ./handling { Handling, Refusal }
import ./options { Options }
import ./outcome { Outcome, Stop }
import ./sequence { Repeat, Seq }
import ./store { StoreError }

// Rule 15. Says which lines are left out. A row of repeats is known by the number that it follows.
pub type Notices { announced_row: Seq? = none }

pub fn Notices.new() -> Notices { Notices {} }

pub fn Notices.tell(edit self, number: Int, handling: Handling) {
  match handling {
    :new(:dropped(_)) =>
      Log.line("coalesce: line {number}: dropped, since its item was just removed")
    :repeat(Repeat { found, last }) => if @announced_row != last {
      Log.line(
        "coalesce: line {number}: skipping repeats: got seq {found}, but the last accepted is {last}"
      )
      @announced_row = last
    }
    :new(:accepted) | :blank => {}
  }
}

// Says how the run ended, and returns the exit code.
pub fn report(outcome: Outcome, options: Options) -> u8 {
  match outcome {
    :stopped(stop) => report_stop(stop)
    :output_lost(reason) => {
      exit_code: u8 = if reason is :closed { 141 } else { 101 }
      message: LogLine = "coalesce: output was lost: {reason}"

      // Lines that were written may never have been read, and only the index knows which.
      advice: LogLine = "restart with --resend-after and the last number that the index kept"
      io.report(exit_code, if options.state is none { message } else { "{message}; {advice}" })
    }
    :store_failed(problem) => report_store_error(problem)
  }
}

fn report_stop(stop: Stop) -> u8 {
  match stop {
    :end_of_input(_) => 0
    :canceled(number) => io.report(2, "coalesce: stopped after line {number}")
    :bad_line(number, refusal) =>
      io.report(1, "coalesce: line {number}: {system.unquoted_line(explain(refusal))}")
    :unreadable(0, problem) => io.report(2, "coalesce: {problem}")
    :unreadable(number, problem) => io.report(2, "coalesce: {problem}; stopped after line {number}")
  }
}

fn explain(refusal: Refusal) -> Text {
  match refusal {
    :malformed(reason) => reason
    :unnumbered => `with --state, a change needs its "seq"`
    :gap(gap) => "expected seq {gap.expected}, but got {gap.found}"
    :conflict(conflict) => conflict.message
  }
}

pub fn report_store_error(problem: StoreError) -> u8 {
  reason: LogLine = match problem {
    :in_use => "the state folder is in use by another filter"
    :damaged => "the state folder is damaged"
    :unusable(cause) => "the state folder is unusable: {cause}"
    :not_given_out(last) => "--resend-after is above the last seq given out, which is {last}"
    :not_kept(first) => "--resend-after is too early: output before seq {first} is no longer kept"
  }

  io.report(2, "coalesce: {reason}")
}
