// A file of records that survives a kill or a power cut, and can tell those from damage.
//
// A header says how much of the file is known to be whole. A bad record before that point is
// damage, and one after it is an append that never finished. server/wal would drop a damaged last
// record, whose output numbers we would then give out again.
import crc
import file_changes
import io

pub data Damaged {}

// A number of the caller's that's kept in the header. A power cut may bring back an earlier one.
pub type Mark = Int where it >= 0

data Header { whole_size: Size, mark: Mark }

// The file has its signature, two copies of the header, and then the records.
const signature = "coalesce journal"
const header_size = 20  // Two numbers and a checksum.
const header_offsets = [signature.size, signature.size + header_size]
const records_offset = signature.size + 2 * header_size
const prefix_size = 12  // A record's size and checksum.

fn Header.encode(self) -> List<u8> {
  var encoded = concat([u64(@whole_size).le_bytes(), u64(@mark).le_bytes()])
  encoded.put_le32(crc.crc32c(0, encoded))
  encoded
}

fn Header.decode(encoded: [u8]) -> Header? {
  whole_size = try Size.of(try Int.of(try encoded.le64(0)))
  mark = try Mark.of(try Int.of(try encoded.le64(8)))
  header = Header { whole_size, mark }
  if header.encode() == encoded { header } else { none }
}

fn read_header(file: io.File) -> Header {
  start = file.read_exact(0, records_offset) else fail Damaged {}
  if not start.starts_with(signature) { fail Damaged {} }
  for at in header_offsets {
    if Header.decode(start[at..at + header_size]) is some(header) { return header }
  }

  fail Damaged {}
}

// Where the records so far end. The checksum covers them all, so a record is only good in its
// place.
data End { size: Size = records_offset, checksum: u32 = 0 }

fn End.after(self, record: [u8]) -> End {
  checksum = crc.crc32c(crc.crc32c(@checksum, u64(record.size).le_bytes()), record)
  size = Size.of(@size + prefix_size + record.size) else panic("no disk holds a file this large")
  End { size, checksum }
}

// Moves past the record, and returns it as the file has it.
fn End.frame(edit self, record: [u8]) -> List<u8> {
  self = @after(record)
  concat([u64(record.size).le_bytes(), @checksum.le_bytes(), record])
}

// Passes on each record, and returns the mark. This changes nothing, and works beside a writer.
// Damage may only show after some records have been passed on.
pub fn read<E>(file: io.File, handle: fn([u8]) fails E) -> Mark {
  header = read_header(file)
  file_size = file.size()
  var end = End {}
  while file.read_exact(end.size, prefix_size) is some(prefix) {
    size = prefix.le64(0) else panic("the whole prefix was read")
    if size > u64(file_size) { break }
    record = file.read_exact(end.size + prefix_size, Int(size)) else break
    next = end.after(record)
    if prefix.le32(8) != next.checksum { break }
    handle(record)
    end = next
  }

  if end.size < header.whole_size { fail Damaged {} }
  header.mark
}

// The writer of a journal. There can be only one, and it has to stop at its first failure.
pub type Journal { pub readonly path: Path, pub readonly mark: Mark, end: End }

// Replaces the file, all at once, with the records that `fill` adds. A writer always starts this
// way, so it never builds on a torn record or on one whose sync failed.
pub fn Journal.create<E>(
  path: Path,
  mark: Mark,
  fill: fn(fn([u8]) fails io.Error) fails E | io.Error,
) -> Journal {
  var end = End {}
  file_changes.save_by_writer(path, (edit writer) => {
    writer.add([0; records_offset])
    fill(record => writer.add(end.frame(record)))
    header = Header { whole_size: end.size, mark }.encode()
    writer.rewrite(0, concat([signature, header, header]))
  })

  Journal { path, mark, end }
}

pub fn Journal.size(self) -> Size { @end.size }

// The record is on the disk when this returns.
pub fn Journal.append(edit self, record: [u8]) {
  claim if succeeds {
    io.File.add returned _ and after io.File.add(_, _) returned _ { io.File.sync returned _ }
  }

  file = @reopen()
  synced_size = @end.size
  file.add(@end.frame(record))
  file.sync() catch e {
    // The record would read back as if it were saved. If this fails too, `e` is still the cause.
    _ = Disk.truncate_and_reopen(file.handle, synced_size)
    fail e
  }

  @write_header(file)
}

pub fn Journal.set_mark(edit self, mark: Mark) {
  @mark = mark
  @write_header(@reopen())
}

// The copies are written in turn, so one is always whole. An old one will do, so there's no sync.
fn Journal.write_header(self, file: io.File) {
  header = Header { whole_size: @end.size, mark: @mark }.encode()
  for at in header_offsets { file.write_at(at, header) }
}

// If the file were kept open, saving would seem to work after someone had removed it.
fn Journal.reopen(self) -> io.File {
  file = io.open_to_write(@path, create: false)
  if file.size() != @end.size { fail file.error(:changed) }
  file
}
