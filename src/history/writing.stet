// Adds rows to samples.csv so that none is saved twice, though the disk may fail, the power may be
// cut, and someone else may change the file.
import io
import ./rows { header }

// The file as this tuner last read or wrote it. Any bytes after `end` are from a write that failed.
pub data Known { stat: io.Stat, end: Size }

pub fn look_at(file: Path) -> Known? { io.stat(file).map(stat => Known { stat, end: stat.size }) }

// A new file gets its header in a save of its own, since a power cut can spoil an append.
pub fn create(file: Path) -> Known {
  io.save_new(file, header)
  if look_at(file) is some(made) and made.end == header.size { return made }
  fail io.error(file, :changed)
}

fn write_rows(edit log: io.Appender, end: Size, rows: Str) {
  // A write that fails is normally undone, but a failing disk can refuse that too.
  if log.size > end { log.cut_to(end) }
  is_torn = end > 0 and log.file.read_exact(end - 1, 1) is not some(['\n'])
  lead = if end == 0 { header } else if is_torn { "\n" } else { "" }
  log.add("{lead}{rows}")
  log.sync()
}

// Only adds to the file as it's known, since any other may have these rows already.
fn append_if_unchanged(file: Path, known: Known, rows: Str) -> (Known, io.Error?) {
  var log = io.open_appender(file)
  if log.file.stat() != known.stat { fail io.error(file, :changed) }
  write_rows(edit log, known.end, rows) catch e {
    stat = log.file.stat()
    if e.reason is :changed or stat.size < known.end { fail e }
    return (Known { ..known, stat }, e)
  }

  stat = log.file.stat()
  if stat.size != log.size { fail io.error(file, :changed) }
  (Known { stat, end: log.size }, none)
}

// A file that's rewritten just before an append gets the rows too, and may have had them already.
fn take_back(file: Path, rows: Str) {
  var log = io.open_appender(file)
  start = Size.of(log.size - rows.size) else return
  if log.file.read_exact(start, rows.size) is some(last) and last == rows.bytes {
    log.cut_to(start)
  }
}

// Returns how it left the file even if the write failed, so that a full disk doesn't look like a
// change. Fails with `changed` if someone else has changed the file.
pub fn append(file: Path, known: Known, rows: Str) -> (Known, io.Error?) {
  append_if_unchanged(file, known, rows) catch e {
    if e.reason is :changed { take_back(file, rows) }
    fail e
  }
}
