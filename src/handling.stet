// What one line of input does to the filter.
import ./change { Verdict }
import ./coalescer { Conflict }
import ./filter { Filter }
import ./lines { Entry }
import ./outlet { Outlet }
import ./sequence { Gap, Repeat, Sequence }

// What became of a line that wasn't refused. A new tick is always accepted.
pub type Handling = new(Verdict) | repeat(Repeat) | blank

// Why a line stops the feed.
pub type Refusal = malformed(reason: Text) | unnumbered | gap(Gap) | conflict(Conflict)

// How far a line's number is above the last that was accepted. Without both, it's simply the next.
spec fn lead(seq: Int?, last: Int?) -> Int {
  if seq is some(number) and last is some(before) { number - before } else { 1 }
}

pub fn pass_line(
  edit filter: Filter,
  edit sequence: Sequence,
  outlet: Outlet,
  line: [u8],
) -> Handling {
  // A line is never skipped, unless it's blank or a repeat. Rule 14: one that's dropped still moves
  // the clock and uses up its number.
  claim if succeeds
      and not line.trim().is_empty()
      and lines.parse(line) returns entry
      and lead(entry.seq, (old sequence).last) > 0 {
    sequence.last == (entry.seq else (old sequence).last) and match entry.event {
      :tick(now) => filter.clock() == max((old filter).clock(), now)
      :change(change) if (old filter).is_racing(change) => result == :new(:dropped(change.at))
        and identical(filter.accepted, (old filter).accepted)
        and filter.clock() == max((old filter).clock(), change.at)
      :change(change) =>
        result is :new(:accepted) and identical(filter.accepted, (old filter).accepted + [change])
    }
  }

  // Rule 8. No line takes the clock past fourteen nines, and a malformed one changes nothing.
  claim filter.clock() <= max((old filter).clock(), 99_999_999_999_999)
  claim if fails :malformed(_) | :unnumbered { identical(filter, old filter) }

  // Rule 4. A well-formed takedown never stops the feed, unless its number is wrong or missing.
  claim if lines.parse(line) returns entry
      and entry.event is :change(change)
      and change.action is :takedown
      and lead(entry.seq, (old sequence).last) <= 1
      and (entry.seq is not none or outlet is :direct) {
    succeeds
  }

  // Rule 9. A repeat is skipped and a gap is refused, and neither changes anything.
  claim if not line.trim().is_empty() and lines.parse(line) returns entry {
    ahead = lead(entry.seq, (old sequence).last)
    if ahead != 1 {
      identical(filter, old filter) and sequence == old sequence and succeeds == (ahead < 1)
    }
  }

  // No refused line uses up its number.
  claim if fails { sequence == old sequence }

  // A line that's skipped leaves nothing to save.
  claim if succeeds and result is :repeat(_) | :blank {
    identical(filter, old filter) and sequence == old sequence
  }

  if line.trim().is_empty() { return :blank }
  Entry { seq, event } = lines.parse(line) catch e { fail Refusal.malformed(e.reason) }
  if outlet is :saved(_) and seq is none and event is :change(_) { fail Refusal.unnumbered }
  repeat = sequence.find_repeat(seq) catch gap { fail Refusal.gap(gap) }
  if repeat is some(numbers) { return :repeat(numbers) }

  verdict: Verdict = match take event {
    :tick(now) => {
      filter.tick(now)
      :accepted
    }
    :change(change) => filter.accept(change) catch conflict { fail Refusal.conflict(conflict) }
  }

  sequence.use_up(seq)
  :new(verdict)
}
