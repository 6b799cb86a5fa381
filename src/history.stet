// The history folder, whose samples.csv has a row for each sample, in the order that they arrived.
import cores
import error
import io
import time
import ./boots { Account, Past }
import ./instant { Instant }
import ./readings { Readings, Side }
import ./review { Review }
import ./tuner { Record }
import ./watch { Observation, Watch }
import ./wire { Source }

// A row ends with a word, so that one which a crash cut short can't pass for a whole one.
const header = "time,reading,value,boot,number,source\n"

pub const stall_message = "the disk isn't answering"

// No cell needs quotes, since a reading's name is one word.
pub fn row(list: Readings, record: Record, taken_at: Moment) -> Text {
  id = record.sample.id
  reading = list[id.reading]
  value = reading.numbers(record.sample.value).map(number => reading.number_text(number)).join(" ")
  date = time.format(Moment.from_ms(taken_at.ms()))
  "{date},{reading.name},{value},{record.boot},{id.number},{record.source.name}\n"
}

// `reading` is a place in the list.
data SavedSample { taken_at: Moment?, reading: Size, value: Str, boot: u32, number: u32 }

fn read_row(line: [u8], positions: Map<Text, Size>) -> SavedSample? {
  if line.has(0) { return none }  // A power cut can leave zeros in place of part of a row.
  [date, name, value, boot, number, source] =
    (try line.utf8()).split(',').list()[..] else return none
  _ = try Source.from_name(source)
  SavedSample {
    taken_at: time.parse(date),
    reading: try positions.get(name),
    value,
    boot: try u32.of(try boot.to_int()),
    number: try u32.of(try number.to_int()),
  }
}

fn positions_in(list: Readings) -> Map<Text, Size> {
  var positions = Map<Text, Size>()
  for i, reading in list { positions[reading.name] = i }
  positions
}

// Passes over a row that a crash damaged, and one whose reading isn't in the list.
fn each_sample(take input: io.Reader, list: Readings, handle: fn(SavedSample)) {
  positions = positions_in(list)
  input.each_line(line => {
    if read_row(line, positions) is some(saved) { handle(saved) }
  })
}

// When the sample's boot began.
fn SavedSample.began(self, list: Readings, now: Instant) -> MonotonicTime? {
  uptime = Duration.from_ms(list[@reading].uptime_of(@number))
  now.time_of(try @taken_at) - uptime
}

// Returns none if the time or the value can't be read.
fn SavedSample.observation(self, list: Readings) -> Observation? {
  var numbers = List<Int>()
  for word in @value.split(' ') { numbers.push(try list[@reading].read_number(word)) }
  if numbers.size != list[@reading].count { return none }
  Observation { boot: @boot, reading: @reading, number: @number, taken_at: try @taken_at, numbers }
}

fn SavedSample.add_to(self, edit found: Review, now: Instant) {
  sample = @observation(found.list) else return
  if @began(found.list, now) is some(began) { found.add(sample, began) }
}

fn samples_file(folder: Path) -> Path { "{folder}/samples.csv" }

// This takes no lock, so a tuner may be adding to the file.
pub fn read_review(folder: Path, list: Readings, now: Instant) -> Review {
  var found = Review.new(list)
  each_sample(io.reader(samples_file(folder)), list, saved => saved.add_to(edit found, now))
  found
}

// Finds what the file has from each boot, so that it isn't fetched again, and passes each sample of
// a reading with a limit to `check`. A row that a crash damaged is passed over, which leaves its
// sample to be fetched.
fn read_accounts(file: Path, list: Readings, now: Instant, check: fn(SavedSample)) -> Past {
  input = io.reader(file) catch io.Error { reason: :missing, .. } { return Past {} }
  var past = Past {}, received = Map<(u32, Size), List<u32>>()
  each_sample(input, list, saved => {
    edit account = past.accounts.get_or_insert_by(saved.boot, () => Account.new(list))
    account.note_sample(list[saved.reading], saved.number)
    received.get_or_insert((saved.boot, saved.reading), []).push(saved.number)
    if saved.began(list, now) is some(began) { account.note_start(began) }
    past.last = saved.boot
    if list[saved.reading].has_limit() { check(saved) }
  })

  // A track is only quick to take samples that are near its end.
  for (boot, reading), numbers in received {
    edit track = past.accounts[boot].tracks[reading]
    for number in numbers.sorted() { _ = track.receive(number) }
  }

  past
}

// What the file holds after someone else has changed it. `breaches` has the samples that break a
// limit.
pub data Contents { past: Past, breaches: List<Observation> }

fn read_contents(file: Path, list: Readings, now: Instant) -> Contents {
  var breaches = List<Observation>()
  past = read_accounts(file, list, now, saved => {
    sample = saved.observation(list) else return
    reading = list[sample.reading]
    if Side.all.any(side => watch.worst_position(reading, side, sample.numbers) is not none) {
      breaches.push(sample)
    }
  })

  Contents { past, breaches }
}

// Takes in rows that are waiting to be saved, and returns those that the file doesn't already have.
pub fn Contents.add_waiting(edit self, list: Readings, rows: Str) -> Text {
  positions = positions_in(list)
  var lacking = ""
  for line in rows.lines() {
    waiting = read_row(line, positions) else panic("the tuner can read its own rows")
    edit account = @past.accounts.get_or_insert_by(waiting.boot, () => Account.new(list))
    if account.tracks[waiting.reading].receive(waiting.number) { lacking += "{line}\n" }
  }

  lacking
}

// The file as this tuner last read or wrote it. Any bytes after `end` are from a write that failed.
data Known { stat: io.Stat, end: Size }

fn look_at(file: Path) -> Known? { io.stat(file).map(stat => Known { stat, end: stat.size }) }

// `known` is none if there was no file.
pub type History {
  file: Path,
  lock: io.Lock,
  pub readonly unsaved: Text = "",
  known: Known? = none,
}

// Fails with `busy` if another tuner has the folder, since each would repeat the other's rows.
pub fn History.open(folder: Path) -> History {
  io.make_folders(folder)
  lock = io.lock("{folder}/", 0s)
  History { file: samples_file(folder), lock }
}

// Finds what earlier runs saved, and which limits it broke.
pub fn History.read_past(edit self, list: Readings, now: Instant) -> (Past, Watch) {
  @known = look_at(@file)
  var found = Review.new(list)
  past = read_accounts(@file, list, now, saved => saved.add_to(edit found, now))
  (past, found.watch)
}

// A slow disk mustn't hold up the radio. A write that's abandoned might be done twice if it were
// tried again, so that only happens 5 s after the task is canceled, when later ones fail at once.
fn on_disk<R: Owned>(work: concurrent fn() -> R fails io.Error) -> R {
  as_cleanup(() => cores.without_blocking(work)) catch cores.Interrupted(_) {
    fail error.other(stall_message)
  }
}

// Rows wait in memory until a save has written them.
pub fn History.add(edit self, rows: Str) { @unsaved.add(rows) }

// Reads the file again if someone else has changed it. `recount` is given what it now holds and the
// unsaved rows, and returns the rows that are still to be saved.
pub fn History.notice_change(
  edit self,
  list: Readings,
  now: Instant,
  recount: fn(take Contents, Str) -> Text,
) {
  file = @file
  found = on_disk(() => look_at(file))
  if found?.stat == @known?.stat { return }
  contents = on_disk(() => read_contents(file, list, now))
  (@unsaved, @known) = (recount(contents, @unsaved), found)
}

// A new file gets its header in a save of its own, since a power cut can spoil an append.
fn create(file: Path) -> Known {
  io.save_new(file, header)
  if look_at(file) is some(made) and made.end == header.size { return made }
  fail io.error(file, :changed)
}

fn write_rows(edit log: io.Appender, end: Size, rows: Str) {
  // A write that fails is normally undone, but a failing disk can refuse that too.
  if log.size > end { log.cut_to(end) }
  is_torn = end > 0 and log.file.read_exact(end - 1, 1) is not some(['\n'])
  lead = if end == 0 { header } else if is_torn { "\n" } else { "" }
  log.add("{lead}{rows}")
  log.sync()
}

// Only adds to the file as it's known, since any other may have these rows already. Returns how it
// left the file even if the write failed, so that a full disk doesn't look like a change.
fn append(file: Path, known: Known, rows: Str) -> (Known, io.Error?) {
  var log = io.open_appender(file)
  if log.file.stat() != known.stat { fail io.error(file, :changed) }
  write_rows(edit log, known.end, rows) catch e {
    stat = log.file.stat()
    if e.reason is :changed or stat.size < known.end { fail e }
    return (Known { ..known, stat }, e)
  }

  stat = log.file.stat()
  if stat.size != log.size { fail io.error(file, :changed) }
  (Known { stat, end: log.size }, none)
}

// A file that's rewritten just before an append gets the rows too, and may have had them already.
fn take_back(file: Path, rows: Str) {
  var log = io.open_appender(file)
  start = Size.of(log.size - rows.size) else return
  if log.file.read_exact(start, rows.size) is some(last) and last == rows.bytes {
    log.cut_to(start)
  }
}

// Rows that can't be written are kept, and go out with the next ones.
pub fn History.save(edit self) {
  if @unsaved.is_empty() { return }

  (file, unsaved) = (@file, @unsaved)
  before = @known else on_disk(() => create(file))
  @known = before
  (after, failure) = on_disk(() => append(file, before, unsaved) catch e {
    if e.reason is :changed { take_back(file, unsaved) }
    fail e
  })

  @known = after
  if failure is some(e) { fail e }
  @unsaved = ""
}
