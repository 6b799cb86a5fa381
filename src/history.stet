// The history folder, whose samples.csv has a row for each sample, in the order that they arrived.
import cores
import error
import io
import time
import ./boots { Account, Past }
import ./readings { Readings }
import ./tuner { Record }
import ./wire { Source }

// A row ends with a word, so that one which a crash cut short can't pass for a whole one.
const header = "time,reading,value,boot,number,source\n"

pub const stall_message = "the disk isn't answering"

// No cell needs quotes, since a reading's name is one word.
pub fn row(list: Readings, record: Record, taken_at: Moment) -> Text {
  id = record.sample.id
  reading = list[id.reading]
  value = reading.numbers(record.sample.value).map(number => reading.number_text(number)).join(" ")
  date = time.format(Moment.from_ms(taken_at.ms()))
  "{date},{reading.name},{value},{record.boot},{id.number},{record.source.name}\n"
}

data SavedSample { taken_at: Moment?, name: Str, boot: u32, number: u32 }

fn read_row(line: [u8]) -> SavedSample? {
  if line.has(0) { return none }  // A power cut can leave zeros in place of part of a row.
  [date, name, _, boot, number, source] = (try line.utf8()).split(',').list()[..] else return none
  _ = try Source.from_name(source)
  SavedSample {
    taken_at: time.parse(date),
    name,
    boot: try u32.of(try boot.to_int()),
    number: try u32.of(try number.to_int()),
  }
}

// `saved_size` is the file's size before the first try at writing the unsaved rows.
pub type History { file: Path, lock: io.Lock, unsaved: Text = "", saved_size: Size? = none }

// Fails with `busy` if another tuner has the folder, since each would repeat the other's rows.
pub fn History.open(folder: Path) -> History {
  io.make_folders(folder)
  lock = io.lock("{folder}/", 0s)
  History { file: "{folder}/samples.csv", lock }
}

// Finds what earlier runs saved from each boot, so that it isn't fetched again.
// A row that a crash damaged is passed over, which leaves its sample to be fetched.
// `now` and `date` are one moment by the two clocks.
pub fn History.read_past(self, list: Readings, now: MonotonicTime, date: Moment) -> Past {
  input = io.reader(@file) catch io.Error { reason: :missing, .. } { return Past {} }
  var positions = Map<Text, Size>(), past = Past {}
  for i, reading in list { positions[reading.name] = i }
  input.each_line(line => {
    saved = read_row(line) else return
    position = positions.get(saved.name) else return
    edit account = past.accounts.get_or_insert_by(saved.boot, () => Account.new(list))
    _ = account.tracks[position].receive(saved.number)
    uptime = Int(saved.number) * list[position].fresh_ms
    account.reached = max(account.reached, uptime)
    if saved.taken_at is some(taken_at) {
      account.note_start(now - (date - taken_at) - Duration.from_ms(uptime))
    }

    past.last = saved.boot
  })

  past
}

// A slow disk mustn't hold up the radio. A write that's abandoned might be done twice if it were
// tried again, so that only happens 5 s after the task is canceled, when later ones fail at once.
fn on_disk<R: Owned>(work: concurrent fn() -> R fails io.Error) -> R {
  as_cleanup(() => cores.without_blocking(work)) catch cores.Interrupted(_) {
    fail error.other(stall_message)
  }
}

// Returns the file's size. A new file gets its header in a save of its own, since a power cut can
// spoil an append.
fn prepare(file: Path) -> Size {
  if io.stat(file) is some(found) { return found.size }
  io.save(file, header)
  header.size
}

// A write that fails is normally undone, but a failing disk can refuse that too. A file that has
// grown by more than we could have written isn't ours to cut.
fn remove_failed_write(file: Path, saved_size: Size, rows: Str) {
  var log = io.open_appender(file, none)
  if 0 < log.size - saved_size <= header.size + rows.size { log.cut_to(saved_size) }
}

// Rows that can't be written are kept, and go out with the next ones.
pub fn History.add(edit self, rows: Str) {
  @unsaved.add(rows)
  if @unsaved.is_empty() { return }

  (file, unsaved) = (@file, @unsaved)
  if @saved_size is some(size) {
    on_disk(() => remove_failed_write(file, size, unsaved))
  } else {
    @saved_size = on_disk(() => prepare(file))
  }

  on_disk(() => io.append_lines(file, unsaved, header))
  (@unsaved, @saved_size) = ("", none)
}
