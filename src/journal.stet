// A file of records that survives a kill or a power cut, and can tell those from damage.
//
// A header says how much of the file is known to be whole. A bad record before that point is
// damage, and one after it is an append that never finished. server/wal would drop a damaged last
// record, whose output numbers we would then give out again.
import crc
import file_changes
import io

pub data Damaged {}

// A number of the caller's that's kept in the header. A power cut may bring back an earlier one.
pub type Mark = Int where it >= 0

data Header { whole_size: Size, mark: Mark }

const signature = "coalesce journal"
const header_size = 36  // The signature, two numbers and a checksum.
const prefix_size = 12  // A record's size and checksum.

fn Header.encode(self) -> List<u8> {
  var encoded = copy signature.bytes
  encoded.put_le64(u64(@whole_size))
  encoded.put_le64(u64(@mark))
  encoded.put_le32(crc.crc32c(0, encoded))
  encoded
}

fn Header.decode(encoded: [u8]) -> Header? {
  whole_size = try Size.of(try Int.of(try encoded.le64(16)))
  mark = try Mark.of(try Int.of(try encoded.le64(24)))
  header = Header { whole_size, mark }
  if header.encode() == encoded { header } else { none }
}

// A running filter may be writing the header, so it's only damaged if it reads the same twice.
fn read_header(file: io.File) -> Header {
  var previous = List<u8>()
  loop {
    encoded = file.read_exact(0, header_size) else fail Damaged {}
    if Header.decode(encoded) is some(header) { return header }
    if encoded == previous { fail Damaged {} }
    previous = encoded
  }
}

// Where the records so far end. The checksum covers them all, so a record is only good in its
// place.
data End { size: Size = header_size, checksum: u32 = 0 }

fn End.after(self, record: [u8]) -> End {
  checksum = crc.crc32c(crc.crc32c(@checksum, u64(record.size).le_bytes()), record)
  End { size: @size + prefix_size + record.size, checksum }
}

// Moves past the record, and returns it as the file has it.
fn End.frame(edit self, record: [u8]) -> List<u8> {
  self = @after(record)
  concat([u64(record.size).le_bytes(), @checksum.le_bytes(), record])
}

// Passes on each record, and returns the mark. This changes nothing, and works beside a writer.
// Damage may only show after some records have been passed on.
pub fn read<E>(file: io.File, handle: fn([u8]) fails E) -> Mark {
  header = read_header(file)
  file_size = file.size()
  var end = End {}
  while file.read_exact(end.size, prefix_size) is some(prefix) {
    size = prefix.le64(0) else panic("the whole prefix was read")
    if size > u64(file_size) { break }
    record = file.read_exact(end.size + prefix_size, Int(size)) else break
    next = end.after(record)
    if prefix.le32(8) != next.checksum { break }
    handle(record)
    end = next
  }

  if end.size < header.whole_size { fail Damaged {} }
  header.mark
}

// The writer of a journal. There can be only one, and it has to stop at its first failure.
pub type Journal { pub readonly path: Path, pub readonly mark: Mark, end: End }

// Replaces the file, all at once, with the records that `fill` adds. A writer always starts this
// way, so it never builds on a torn record or on one whose sync failed.
pub fn Journal.create<E>(
  path: Path,
  mark: Mark,
  fill: fn(fn([u8]) fails io.Error) fails E | io.Error,
) -> Journal {
  var end = End {}
  file_changes.save_by_writer(path, (edit writer) => {
    writer.add([0; header_size])
    fill(record => writer.add(end.frame(record)))
    writer.rewrite(0, Header { whole_size: end.size, mark }.encode())
  })

  Journal { path, mark, end }
}

pub fn Journal.size(self) -> Size { @end.size }

// The record is on the disk when this returns.
pub fn Journal.append(edit self, record: [u8]) {
  file = @reopen()
  file.add(@end.frame(record))
  file.sync()
  @write_header(file)
}

pub fn Journal.set_mark(edit self, mark: Mark) {
  @mark = mark
  @write_header(@reopen())
}

// The header is within one sector, so it can't be torn. An old one will do, so it needs no sync.
fn Journal.write_header(self, file: io.File) {
  file.write_at(0, Header { whole_size: @end.size, mark: @mark }.encode())
}

// If the file were kept open, saving would seem to work after someone had removed it.
fn Journal.reopen(self) -> io.File {
  file = io.open_to_write(@path, create: false)
  if file.size() != @end.size { fail file.error(:changed) }
  file
}
