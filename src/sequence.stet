// The numbers on the input's lines, which tell a new line from a repeat.

pub const max_seq = 99_999_999_999_999

pub type Seq = Int where 0 <= it <= max_seq

// Lines are missing before this one.
pub data Gap { expected: Int, found: Seq }

// The line's number has been used already.
pub data Repeat { found: Seq, last: Seq }

// `last` is the latest number that a line has used up.
pub data Sequence { last: Seq? }

// Returns none if a line with this number has to be handled. Fails with a Gap.
pub fn Sequence.find_repeat(self, seq: Seq?) -> Repeat? {
  (some(last), some(found)) = (@last, seq) else return none
  if found > last + 1 { fail Gap { expected: last + 1, found } }
  if found <= last { Repeat { found, last } } else { none }
}

pub fn Sequence.use_up(edit self, seq: Seq?) { @last = seq else @last }
