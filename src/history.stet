// The history folder, whose samples.csv has a row for each sample, in the order that they arrived.
import cores
import error
import io
import time
import ./boots { Account, Past }
import ./readings { Readings }
import ./review { Review }
import ./tuner { Record }
import ./watch { Observation, Watch }
import ./wire { Source }

// A row ends with a word, so that one which a crash cut short can't pass for a whole one.
const header = "time,reading,value,boot,number,source\n"

pub const stall_message = "the disk isn't answering"

// No cell needs quotes, since a reading's name is one word.
pub fn row(list: Readings, record: Record, taken_at: Moment) -> Text {
  id = record.sample.id
  reading = list[id.reading]
  value = reading.numbers(record.sample.value).map(number => reading.number_text(number)).join(" ")
  date = time.format(Moment.from_ms(taken_at.ms()))
  "{date},{reading.name},{value},{record.boot},{id.number},{record.source.name}\n"
}

// `reading` is a place in the list.
data SavedSample { taken_at: Moment?, reading: Size, value: Str, boot: u32, number: u32 }

fn read_row(line: [u8], positions: Map<Text, Size>) -> SavedSample? {
  if line.has(0) { return none }  // A power cut can leave zeros in place of part of a row.
  [date, name, value, boot, number, source] =
    (try line.utf8()).split(',').list()[..] else return none
  _ = try Source.from_name(source)
  SavedSample {
    taken_at: time.parse(date),
    reading: try positions.get(name),
    value,
    boot: try u32.of(try boot.to_int()),
    number: try u32.of(try number.to_int()),
  }
}

// Passes over a row that a crash damaged, and one whose reading isn't in the list.
fn each_sample(take input: io.Reader, list: Readings, handle: fn(SavedSample)) {
  var positions = Map<Text, Size>()
  for i, reading in list { positions[reading.name] = i }
  input.each_line(line => {
    if read_row(line, positions) is some(saved) { handle(saved) }
  })
}

// When the sample's boot began. `now` and `date` are one moment by the two clocks.
fn SavedSample.began(self, list: Readings, now: MonotonicTime, date: Moment) -> MonotonicTime? {
  uptime = Duration.from_ms(Int(@number) * list[@reading].fresh_ms)
  now - (date - try @taken_at) - uptime
}

// Returns none if the time or the value can't be read.
fn SavedSample.observation(self, list: Readings) -> Observation? {
  var numbers = List<Int>()
  for word in @value.split(' ') { numbers.push(try list[@reading].read_number(word)) }
  if numbers.size != list[@reading].count { return none }
  Observation { boot: @boot, reading: @reading, number: @number, taken_at: try @taken_at, numbers }
}

fn SavedSample.add_to(self, edit found: Review, now: MonotonicTime, date: Moment) {
  sample = @observation(found.list) else return
  if @began(found.list, now, date) is some(began) { found.add(sample, began) }
}

fn samples_file(folder: Path) -> Path { "{folder}/samples.csv" }

// This takes no lock, so a tuner may be adding to the file.
pub fn read_review(folder: Path, list: Readings, now: MonotonicTime, date: Moment) -> Review {
  var found = Review.new(list)
  each_sample(io.reader(samples_file(folder)), list, saved => saved.add_to(edit found, now, date))
  found
}

// `saved_size` is the file's size before the first try at writing the unsaved rows.
pub type History { file: Path, lock: io.Lock, unsaved: Text = "", saved_size: Size? = none }

// Fails with `busy` if another tuner has the folder, since each would repeat the other's rows.
pub fn History.open(folder: Path) -> History {
  io.make_folders(folder)
  lock = io.lock("{folder}/", 0s)
  History { file: samples_file(folder), lock }
}

// Finds what earlier runs saved from each boot, so that it isn't fetched again, and which
// limits it broke. A row that a crash damaged is passed over, which leaves its sample to be
// fetched. `now` and `date` are one moment by the two clocks.
pub fn History.read_past(self, list: Readings, now: MonotonicTime, date: Moment) -> (Past, Watch) {
  input = io.reader(@file) catch io.Error { reason: :missing, .. } {
    return (Past {}, Watch.new(list))
  }

  var past = Past {}, found = Review.new(list), received = Map<(u32, Size), List<u32>>()
  each_sample(input, list, saved => {
    edit account = past.accounts.get_or_insert_by(saved.boot, () => Account.new(list))
    account.note_sample(list[saved.reading], saved.number)
    received.get_or_insert((saved.boot, saved.reading), []).push(saved.number)
    if saved.began(list, now, date) is some(began) { account.note_start(began) }
    past.last = saved.boot
    if list[saved.reading].has_limit() { saved.add_to(edit found, now, date) }
  })

  // A track is only quick to take samples that are near its end.
  for (boot, reading), numbers in received {
    edit track = past.accounts[boot].tracks[reading]
    for number in numbers.sorted() { _ = track.receive(number) }
  }

  (past, found.watch)
}

// A slow disk mustn't hold up the radio. A write that's abandoned might be done twice if it were
// tried again, so that only happens 5 s after the task is canceled, when later ones fail at once.
fn on_disk<R: Owned>(work: concurrent fn() -> R fails io.Error) -> R {
  as_cleanup(() => cores.without_blocking(work)) catch cores.Interrupted(_) {
    fail error.other(stall_message)
  }
}

// Returns the file's size. A new file gets its header in a save of its own, since a power cut can
// spoil an append.
fn prepare(file: Path) -> Size {
  if io.stat(file) is some(found) { return found.size }
  io.save(file, header)
  header.size
}

// A write that fails is normally undone, but a failing disk can refuse that too. A file that has
// grown by more than we could have written isn't ours to cut.
fn remove_failed_write(file: Path, saved_size: Size, rows: Str) {
  var log = io.open_appender(file, none)
  if 0 < log.size - saved_size <= header.size + rows.size { log.cut_to(saved_size) }
}

// Rows that can't be written are kept, and go out with the next ones.
pub fn History.add(edit self, rows: Str) {
  @unsaved.add(rows)
  if @unsaved.is_empty() { return }

  (file, unsaved) = (@file, @unsaved)
  if @saved_size is some(size) {
    on_disk(() => remove_failed_write(file, size, unsaved))
  } else {
    @saved_size = on_disk(() => prepare(file))
  }

  on_disk(() => io.append_lines(file, unsaved, header))
  (@unsaved, @saved_size) = ("", none)
}
