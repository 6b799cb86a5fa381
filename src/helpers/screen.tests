// Reads a live screen back, by its columns' names.

// A reading's row of the table, with each cell as it's shown.
pub data Row { value: Text, age: Text, rate: Text, gaps: Text, missing: Text, lost: Text }

// A cell may have one space in it, and there are at least two between cells.
fn cells(line: Str) -> List<Text> {
  line.trim_prefix("*").split_text("  ").map(cell => copy cell.trim()).filter(cell => cell != "")
}

pub fn row(screen: Str, reading: Str) -> Row {
  for line in screen.lines() {
    [name, value, age, rate, gaps, missing, lost] = cells(line)[..] else continue
    if name == reading { return Row { value, age, rate, gaps, missing, lost } }
  }

  panic("no row for {reading}")
}

pub fn Row.is_fresh(self) -> Bool { not @age.ends_with("!") }

pub fn Row.has_no_gaps(self) -> Bool { @gaps == "-" and @missing == "-" }

// A time on the screen, which may have been rounded up to a minute.
fn read_length(cell: Str) -> Duration {
  if cell == "-" { return 0s }
  if cell.strip_suffix("m") is some(minutes) { return 1m * (minutes.to_int() else panic("{cell}")) }
  seconds = cell.trim_suffix("s").to_float() else panic("{cell}")
  100ms * (seconds * 10.0).round().to_int_clamped(0, 1200)
}

pub fn Row.time_missing(self) -> Duration { read_length(@missing) }

pub fn Row.time_lost(self) -> Duration { read_length(@lost) }

// The ALARM and EARLIER lines.
pub fn limit_lines(screen: Str) -> List<Text> {
  screen.lines().filter(line => line.contains(", worst ")).map(line => copy line)
}
