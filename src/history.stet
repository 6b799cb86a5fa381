// The history folder, whose samples.csv has a row for each sample, in the order that they arrived.
import cores
import io
import tasks
import time
import ./readings { Readings }
import ./tuner { Record }

// A row ends with a word, so that one which a crash cut short can't pass for a whole one.
const header = "time,reading,value,boot,number,source\n"

// No cell needs quotes, since a reading's name is one word.
pub fn row(list: Readings, record: Record, taken_at: Moment) -> Text {
  id = record.sample.id
  reading = list[id.reading]
  value = reading.numbers(record.sample.value).map(number => reading.number_text(number)).join(" ")
  date = time.format(Moment.from_ms(taken_at.ms()))
  "{date},{reading.name},{value},{record.boot},{id.number},{record.source.name}\n"
}

pub type History { file: Path, lock: io.Lock, unsaved: Text = "" }

// Fails with `busy` if another tuner has the folder, since each would repeat the other's rows.
pub fn History.open(folder: Path) -> History {
  io.make_folders(folder)
  lock = io.lock("{folder}/", 0s)
  History { file: "{folder}/samples.csv", lock }
}

// Rows that can't be written are kept, and go out with the next ones.
pub fn History.add(edit self, rows: Str) {
  @unsaved.add(rows)
  if @unsaved.is_empty() { return }

  // A slow disk mustn't hold up the radio, and a write that was abandoned might be done twice.
  (file, unsaved) = (@file, @unsaved)
  tasks.uncanceled(
    forever,
    () => cores.without_blocking(() => io.append_lines(file, unsaved, header)),
  )
  @unsaved = ""
}
