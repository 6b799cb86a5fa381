// The history folder. A running tuner keeps it locked, adds to its samples.csv, and notices if
// anyone else changes that file.
import cores
import error
import io
import ./history/contents { Contents }
import ./history/rows
import ./history/writing { Known, look_at }
import ./instant { Instant }
import ./readings { Readings }
import ./review { Review }

pub const stall_message = "the disk isn't answering"

fn samples_file(folder: Path) -> Path { "{folder}/samples.csv" }

// Reads the file for a report. That's about what can be checked, so unlike a tuner it passes over a
// row whose time or value can't be read. It takes no lock, so a tuner may be adding to the file.
pub fn read_review(folder: Path, list: Readings, now: Instant) -> Review {
  var found = Review.new(list)
  rows.each_row(io.reader(samples_file(folder)), list, row => {
    if row.observation(list) is some(sample) and row.began(list, now) is some(began) {
      found.add(sample, began)
    }
  })

  found
}

// `known` is none if there was no file.
pub type History {
  file: Path,
  lock: io.Lock,
  pub readonly unsaved: Text = "",
  known: Known? = none,
}

// Fails with `busy` if another tuner has the folder, since each would repeat the other's rows.
pub fn History.open(folder: Path) -> History {
  io.make_folders(folder)
  lock = io.lock("{folder}/", 0s)
  History { file: samples_file(folder), lock }
}

// Finds what earlier runs saved. Repeats are passed over, so the screen agrees with the report.
pub fn History.read_at_start(edit self, list: Readings, now: Instant) -> Contents {
  @known = look_at(@file)
  contents.read(@file, list, now, :check_first)
}

// A slow disk mustn't hold up the radio. A write that's abandoned might be done twice if it were
// tried again, so that only happens 5 s after the task is canceled, when later ones fail at once.
fn on_disk<R: Owned>(work: concurrent fn() -> R fails io.Error) -> R {
  as_cleanup(() => cores.without_blocking(work)) catch cores.Interrupted(_) {
    fail error.other(stall_message)
  }
}

// Rows wait in memory until a save has written them.
pub fn History.add(edit self, rows: Str) { @unsaved.add(rows) }

// Reads the file again if someone else has changed it. `recount` is given what it now holds and the
// unsaved rows, and returns the rows that are still to be saved.
pub fn History.notice_change(
  edit self,
  list: Readings,
  now: Instant,
  recount: fn(take Contents, Str) -> Text,
) {
  file = @file
  found = on_disk(() => look_at(file))
  if found?.stat == @known?.stat { return }

  // No rule needs repeats to be checked here and not at the start. It only matters if a sample's
  // rows disagree, and can then show a breach that a restart or the report would pass over.
  held = on_disk(() => contents.read(file, list, now, :check_all))
  (@unsaved, @known) = (recount(held, @unsaved), found)
}

// Rows that can't be written are kept, and go out with the next ones.
pub fn History.save(edit self) {
  if @unsaved.is_empty() { return }

  (file, unsaved) = (@file, @unsaved)
  before = @known else on_disk(() => writing.create(file))
  @known = before
  (after, failure) = on_disk(() => writing.append(file, before, unsaved))
  @known = after
  if failure is some(e) { fail e }
  @unsaved = ""
}
