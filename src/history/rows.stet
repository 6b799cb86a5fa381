// The format of samples.csv, which has a row for each sample, in the order that they arrived.
import io
import time
import ../instant { Instant }
import ../readings { Readings }
import ../tuner { Record }
import ../watch { Observation }
import ../wire { Source }

// A row ends with a word, so that one which a crash cut short can't pass for a whole one.
pub const header = "time,reading,value,boot,number,source\n"

// No cell needs quotes, since a reading's name is one word.
pub fn write(list: Readings, record: Record, taken_at: Moment) -> Text {
  id = record.sample.id
  reading = list[id.reading]
  value = reading.numbers(record.sample.value).map(number => reading.number_text(number)).join(" ")
  date = time.format(Moment.from_ms(taken_at.ms()))
  "{date},{reading.name},{value},{record.boot},{id.number},{record.source.name}\n"
}

// A whole row, whose time or value may still be unreadable. `reading` is a place in the list.
pub data Row { taken_at: Moment?, reading: Size, value: Str, boot: u32, number: u32 }

// Returns none for the header, a row that a crash damaged, and one whose reading isn't in the list.
pub fn read(line: [u8], positions: Map<Text, Size>) -> Row? {
  if line.has(0) { return none }  // A power cut can leave zeros in place of part of a row.
  [date, name, value, boot, number, source] =
    (try line.utf8()).split(',').list()[..] else return none
  _ = try Source.from_name(source)
  Row {
    taken_at: time.parse(date),
    reading: try positions.get(name),
    value,
    boot: try u32.of(try boot.to_int()),
    number: try u32.of(try number.to_int()),
  }
}

pub fn positions_in(list: Readings) -> Map<Text, Size> {
  var positions = Map<Text, Size>()
  for i, reading in list { positions[reading.name] = i }
  positions
}

// Passes over the lines that `read` does.
pub fn each_row(take input: io.Reader, list: Readings, handle: fn(Row)) {
  positions = positions_in(list)
  input.each_line(line => {
    if read(line, positions) is some(row) { handle(row) }
  })
}

// When the sample's boot began.
pub fn Row.began(self, list: Readings, now: Instant) -> MonotonicTime? {
  uptime = Duration.from_ms(list[@reading].uptime_of(@number))
  now.time_of(try @taken_at) - uptime
}

// Returns none if the time or the value can't be read.
pub fn Row.observation(self, list: Readings) -> Observation? {
  listed = list[@reading]
  var numbers = List<Int>()
  numbers.reserve(listed.count)
  for word in @value.split(' ') { numbers.push(try listed.read_number(word)) }
  if numbers.size != listed.count { return none }
  Observation { boot: @boot, reading: @reading, number: @number, taken_at: try @taken_at, numbers }
}
