// Writes lines to standard output, and finds out whether they were lost.
import system
import ./change { Change }
import ./lines

pub data OutputLost { reason: system.FsError }

// The quick way, for output that no later run has to carry on from.
pub fn print_all(take changes: List<Change>) {
  claim Console.print.calls.size == (old changes).size
  claim before Console.print(line) {
    (old changes).get(Console.print.calls.size) is some(change) and line == lines.format(change)
  }

  for change in take changes { Console.print(lines.format(change)) }
}

// A print only fills a buffer and can't fail. This fails if any print so far has been lost.
pub fn flush_output() {
  if Stdout.flush() is :failed(reason) { fail OutputLost { reason } }
}

// A pipe takes a write of up to this many bytes whole or not at all.
const atomic_write_size = 4096

// Writes a few whole lines at a time, so that a kill leaves no half line in a pipe, and nothing is
// printed after a loss.
pub fn write_lines(texts: [Text]) {
  claim fails == Stdout.flush returned :failed(_)
  claim Stdout.flush called and after Console.print(_) returned _ { Stdout.flush called }
  claim if succeeds { Console.print.calls.size == texts.size }
  claim before Console.print(line) {
    texts.get(Console.print.calls.size) is some(text)
      and line == text
      and Stdout.flush never returned :failed(_)
  }

  var unflushed = 0
  for text in texts {
    if unflushed + text.size + 1 > atomic_write_size {
      flush_output()
      unflushed = 0
    }

    Console.print(text)
    unflushed += text.size + 1
  }

  flush_output()
}
