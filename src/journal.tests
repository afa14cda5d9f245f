import system { FakeDisk }

with Fs, Disk, FileInfo, FileControl = FakeDisk.new()

fn contents() -> (List<Text>, Mark) {
  var records = List<Text>()
  mark = read(io.open("journal"), record => records.push(record.utf8_lossy()))
  (records, mark)
}

fn sample() -> Journal {
  var journal = Journal.create("journal", 5, add => for record in ["one", ""] { add(record) })
  journal.append("three")
  journal
}

test "the records and the latest mark are read back" {
  var journal = sample()
  expect contents() == (["one", "", "three"], 5)
  journal.set_mark(9)
  expect contents() == (["one", "", "three"], 9)
  expect journal.size() == io.read("journal").size
}

test "cutting the file anywhere, or changing any bit that has no spare copy, is damage" {
  _ = sample()
  whole = io.read("journal")
  for at in 0..whole.size {
    io.save("journal", whole[..at])
    expect contents() fails Damaged {}
    for bit in 0..8 {
      var changed = copy whole
      changed[at] ^= u8(1 << bit)
      io.save("journal", changed)
      if 16 <= at < 56 {
        expect contents() == (["one", "", "three"], 5)
        changed[if at < 36 { at + 20 } else { at - 20 }] ^= u8(1 << bit)
        io.save("journal", changed)
      }

      expect contents() fails Damaged {}
    }
  }
}

test "an append that was killed at any byte isn't damage, and counts only if it's whole" {
  var journal = sample()
  before = io.read("journal")
  journal.append("four")
  after = io.read("journal")
  for end in before.size..=after.size {
    io.save("journal", concat([before, after[before.size..end]]))
    expect contents().0.join(",") == if end < after.size { "one,,three" } else { "one,,three,four" }
  }
}

test "a power cut loses no record that was appended" {
  var journal = sample(), appended = contents().0
  Disk.power_loss_after = each(0..8)
  for record in ["a".repeat(2000), "b".repeat(2000)] {
    journal.append(record) catch _ { break }
    appended.push(record)
  }

  Disk.restart(each(0..10))
  expect contents().0.starts_with(appended)
}

test "an append fails if the file was removed or cut" {
  var journal = sample()
  io.save("journal", io.read("journal")[..40])
  expect journal.append("four") fails io.Error { reason: :changed, .. }
  io.remove("journal")
  expect journal.append("four") fails io.Error { reason: :missing, .. }
}
