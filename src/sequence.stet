// The numbers on the input's lines, which tell a new line from a repeat.

pub const max_seq = 99_999_999_999_999

pub type Seq = Int where 0 <= it <= max_seq

// Lines are missing before this one.
pub data Gap { expected: Int, found: Seq }

pub data Sequence {
  last: Seq?,         // The number of the latest numbered line that was accepted.
  is_required: Bool,  // Whether every change needs a number.
}

// Whether a line with this number has to be handled, and isn't a repeat. Fails with a Gap.
pub fn Sequence.is_new(self, seq: Seq?) -> Bool {
  (some(last), some(found)) = (@last, seq) else return true
  if found > last + 1 { fail Gap { expected: last + 1, found } }
  found > last
}

pub fn Sequence.accept(edit self, seq: Seq?) { @last = seq else @last }
