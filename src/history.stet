// The history folder, whose samples.csv has a row for each sample, in the order that they arrived.
import cores
import error
import io
import ./boots { Account, Past }
import ./history/rows { Row }
import ./history/writing { Known, look_at }
import ./instant { Instant }
import ./readings { Readings, Side }
import ./review { Review }
import ./watch { Observation, Watch }

pub const stall_message = "the disk isn't answering"

fn add_row(edit found: Review, row: Row, now: Instant) {
  sample = row.observation(found.list) else return
  if row.began(found.list, now) is some(began) { found.add(sample, began) }
}

fn samples_file(folder: Path) -> Path { "{folder}/samples.csv" }

// This takes no lock, so a tuner may be adding to the file.
pub fn read_review(folder: Path, list: Readings, now: Instant) -> Review {
  var found = Review.new(list)
  rows.each_row(io.reader(samples_file(folder)), list, saved => add_row(edit found, saved, now))
  found
}

// Finds what the file has from each boot, so that it isn't fetched again, and passes each sample of
// a reading with a limit to `check`. A row that a crash damaged is passed over, which leaves its
// sample to be fetched.
fn read_accounts(file: Path, list: Readings, now: Instant, check: fn(Row)) -> Past {
  input = io.reader(file) catch io.Error { reason: :missing, .. } { return Past {} }
  var past = Past {}, received = Map<(u32, Size), List<u32>>()
  rows.each_row(input, list, saved => {
    edit account = past.accounts.get_or_insert_by(saved.boot, () => Account.new(list))
    account.note_sample(list[saved.reading], saved.number)
    received.get_or_insert((saved.boot, saved.reading), []).push(saved.number)
    if saved.began(list, now) is some(began) { account.note_start(began) }
    past.last = saved.boot
    if list[saved.reading].has_limit() { check(saved) }
  })

  // A track is only quick to take samples that are near its end.
  for (boot, reading), numbers in received {
    edit track = past.accounts[boot].tracks[reading]
    for number in numbers.sorted() { _ = track.receive(number) }
  }

  past
}

// What the file holds after someone else has changed it. `breaches` has the samples that break a
// limit.
pub data Contents { past: Past, breaches: List<Observation> }

fn read_contents(file: Path, list: Readings, now: Instant) -> Contents {
  var breaches = List<Observation>()
  past = read_accounts(file, list, now, saved => {
    sample = saved.observation(list) else return
    reading = list[sample.reading]
    if Side.all.any(side => watch.worst_position(reading, side, sample.numbers) is not none) {
      breaches.push(sample)
    }
  })

  Contents { past, breaches }
}

// Takes in rows that are waiting to be saved, and returns those that the file doesn't already have.
pub fn Contents.add_waiting(edit self, list: Readings, waiting_rows: Str) -> Text {
  positions = rows.positions_in(list)
  var lacking = ""
  for line in waiting_rows.lines() {
    waiting = rows.read(line, positions) else panic("the tuner can read its own rows")
    edit account = @past.accounts.get_or_insert_by(waiting.boot, () => Account.new(list))
    if account.tracks[waiting.reading].receive(waiting.number) { lacking += "{line}\n" }
  }

  lacking
}

// `known` is none if there was no file.
pub type History {
  file: Path,
  lock: io.Lock,
  pub readonly unsaved: Text = "",
  known: Known? = none,
}

// Fails with `busy` if another tuner has the folder, since each would repeat the other's rows.
pub fn History.open(folder: Path) -> History {
  io.make_folders(folder)
  lock = io.lock("{folder}/", 0s)
  History { file: samples_file(folder), lock }
}

// Finds what earlier runs saved, and which limits it broke.
pub fn History.read_past(edit self, list: Readings, now: Instant) -> (Past, Watch) {
  @known = look_at(@file)
  var found = Review.new(list)
  past = read_accounts(@file, list, now, saved => add_row(edit found, saved, now))
  (past, found.watch)
}

// A slow disk mustn't hold up the radio. A write that's abandoned might be done twice if it were
// tried again, so that only happens 5 s after the task is canceled, when later ones fail at once.
fn on_disk<R: Owned>(work: concurrent fn() -> R fails io.Error) -> R {
  as_cleanup(() => cores.without_blocking(work)) catch cores.Interrupted(_) {
    fail error.other(stall_message)
  }
}

// Rows wait in memory until a save has written them.
pub fn History.add(edit self, rows: Str) { @unsaved.add(rows) }

// Reads the file again if someone else has changed it. `recount` is given what it now holds and the
// unsaved rows, and returns the rows that are still to be saved.
pub fn History.notice_change(
  edit self,
  list: Readings,
  now: Instant,
  recount: fn(take Contents, Str) -> Text,
) {
  file = @file
  found = on_disk(() => look_at(file))
  if found?.stat == @known?.stat { return }
  contents = on_disk(() => read_contents(file, list, now))
  (@unsaved, @known) = (recount(contents, @unsaved), found)
}

// Rows that can't be written are kept, and go out with the next ones.
pub fn History.save(edit self) {
  if @unsaved.is_empty() { return }

  (file, unsaved) = (@file, @unsaved)
  before = @known else on_disk(() => writing.create(file))
  @known = before
  (after, failure) = on_disk(() => writing.append(file, before, unsaved))
  @known = after
  if failure is some(e) { fail e }
  @unsaved = ""
}
