// Reads and edits log/samples.csv on the van's simulated disk. It shares no code with the tuner's
// own reader, which it's a check on.
import io
import server/scenarios { main_host, read_file, write_file }

pub const samples_header = "time,reading,value,boot,number,source\n"

pub data SavedRow { time: Text, reading: Text, value: Text, boot: Text, number: Int, source: Text }

pub fn SavedRow.line(self) -> Text { "{@time},{@reading},{@value},{@boot},{@number},{@source}\n" }

// Returns none for the header, and for a row that a crash cut short or left zeros in.
fn whole_row(line: Str) -> SavedRow? {
  cells = line.split(',').list()
  if cells.last() is not some("live" | "recovered") or line.contains("\0") { return none }
  [time, reading, value, boot, digits, source] = cells[..] else panic("not six cells: {line}")
  number = digits.to_int() else panic("no number: {line}")
  SavedRow { time, reading, value, boot, number, source }
}

pub fn whole_rows(text: Str) -> List<SavedRow> { text.lines().filter_map(line => whole_row(line)) }

// This is empty if there's no file.
pub fn saved_text() -> Text { read_file("log/samples.csv") else "" }

// The whole rows of a file that has to be there, with its header.
pub fn saved_rows() -> List<SavedRow> {
  text = saved_text()
  expect text.starts_with(samples_header)
  whole_rows(text)
}

// The numbers of one reading's samples, in order.
pub fn numbers_of(reading: Str, rows: [SavedRow]) -> List<Int> {
  rows.filter(row => row.reading == reading).map(row => row.number).sorted()
}

// Renames a new file over the history, as an editor does.
pub fn replace_history(text: Str) {
  write_file("log/edited", text)
  main_host().run_function(() => io.rename("log/edited", "log/samples.csv"))
}
