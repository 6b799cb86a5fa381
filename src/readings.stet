// The list of the car's readings, which the crew writes as a CSV file.
import csv

// A rate counts samples per 1,000 seconds, so that slow rates are whole numbers too.
pub type Rate = Int where 0 <= it <= 100_000

// On the air, a sample's label has one byte for its reading and four for its number.
pub const label_bytes = 5
pub const max_readings = 256

// This lets any sample fit in one 255-byte radio packet.
const max_value_bytes = 200

pub type Name = Text where is_name(it), "must be letters, digits and underscores"
pub type Width = Int where 1 <= it <= 4
pub type Count = Int where 1 <= it <= max_value_bytes
pub type Places = Int where 0 <= it <= 9
pub type Importance = Int where 1 <= it <= 100
pub type PeriodMs = Int where 10 <= it <= 1_000_000
type Hertz = Decimal(3)

// Which of a reading's two limits is meant.
pub table Side | word: Str {
  low          | "below"
  high         | "above"
}

pub fn Side.is_beyond(self, number: Int, other: Int) -> Bool {
  if self is :low { number < other } else { number > other }
}

pub data Reading {
  name: Name,
  unit: Text = "",
  bytes: Width,      // the size of each signed number in a sample
  count: Count = 1,  // how many numbers a sample has
  decimals: Places = 0,
  importance: Importance = 1,
  fresh_ms: PeriodMs,  // the freshness target, which is also how often the car takes a sample
  min_rate: Rate = 0,  // This is above 0 just for a battery safety reading.
  low: Int? = none,    // The limits are in units of the last decimal place.
  high: Int? = none,
} where bytes * count <= max_value_bytes and min_rate <= rate_for_period(fresh_ms)

pub type Readings = List<Reading> where 1 <= it.size <= max_readings

pub data InvalidList { message: Text }

// Every column has to be there, so that a misspelled heading can't leave the battery with no
// minimums. The two limits may be left out together.
data Row is csv.Csv {
  name: Name,
  unit: Text?,
  bytes: Width,
  count: Count?,
  decimals: Places?,
  importance: Importance,
  fresh_ms: PeriodMs,
  safety_min_hz: Hertz?,
  low: Text?,
  high: Text?,
}

// The headings of a list with no limits.
const plain_headings: [Str] = [
  "name", "unit", "bytes", "count", "decimals", "importance", "fresh_ms", "safety_min_hz",
]

fn is_name(text: Str) -> Bool {
  text.size > 0 and text.bytes.all(byte => byte.is_letter() or byte.is_digit() or byte == '_')
}

fn rate_for_period(period: PeriodMs) -> Rate { 1_000_000.ceil_div(period) }

pub fn Reading.is_safety(self) -> Bool { @min_rate > 0 }

pub fn Reading.limit(self, side: Side) -> Int? {
  if side is :low { @low } else { @high }
}

pub fn Reading.has_limit(self) -> Bool { @low is not none or @high is not none }

// The rate at which every sample is sent, so that the freshness target is met.
pub fn Reading.full_rate(self) -> Rate { rate_for_period(@fresh_ms) }

// The car's uptime, in milliseconds, when it takes the sample with this number.
pub fn Reading.uptime_of(self, number: u32) -> Size { Int(number) * @fresh_ms }

// What one sample costs on the air, in bytes.
pub fn Reading.size(self) -> Int {
  claim label_bytes < result <= label_bytes + max_value_bytes

  label_bytes + @bytes * @count
}

// The numbers in a sample's value, in units of their last decimal place.
pub fn Reading.numbers(self, value: [u8]) -> List<Int> {
  value.chunks(@bytes).map(digits => {
    var number = Int(i8.wrap(digits[0]))
    for byte in digits[1..] { number = number * 256 + byte }
    number
  })
}

pub fn Reading.number_text(self, number: Int) -> Text {
  if @decimals == 0 { return "{number}" }
  scale = 10.pow(@decimals)
  sign = if number < 0 { "-" } else { "" }
  "{sign}{number.abs() / scale}.{(number.abs() % scale).zero_pad(@decimals)}"
}

// The reverse of `number_text`, except that the text may have fewer places.
pub fn Reading.read_number(self, text: [u8]) -> Int? {
  is_negative = text.starts_with("-")
  unsigned = if is_negative or text.starts_with("+") { text[1..] } else { text }
  var units = 0, has_digit = false, places: Int? = none
  for byte in unsigned {
    if byte == '.' and places is none {
      places = 0
      continue
    }

    units = try (try units.checked_mul(10)).checked_add(try byte.to_digit(10))
    (has_digit, places) = (true, places.map(so_far => so_far + 1))
  }

  spare_places = @decimals - (places else 0)
  if not has_digit or spare_places < 0 { return none }
  (if is_negative { -units } else { units }).checked_mul(10.pow(spare_places))
}

fn Reading.read_limit(self, side: Side, cell: Text?) -> Int? {
  text = try cell
  if @read_number(text.trim()) is some(limit) { return limit }
  places = @decimals.with_noun("decimal place", "decimal places")
  fail InvalidList { message: "{@name}: {side.name} must be a number with at most {places}" }
}

fn Row.reading(self) -> Reading {
  count = @count else 1
  if @bytes * count > max_value_bytes {
    fail InvalidList { message: "{@name}: a sample can have at most {max_value_bytes} bytes" }
  }

  min_rate = @safety_min_hz?.units else 0
  if @safety_min_hz is not none and min_rate <= 0 {
    fail InvalidList { message: "{@name}: safety_min_hz must be above 0, or left empty" }
  }

  if min_rate > rate_for_period(@fresh_ms) {
    fail InvalidList { message: "{@name}: safety_min_hz is faster than one sample per fresh_ms" }
  }

  reading = Reading {
    name: @name,
    unit: @unit else "",
    bytes: @bytes,
    count,
    decimals: @decimals else 0,
    importance: @importance,
    fresh_ms: @fresh_ms,
    min_rate,
  }

  (low, high) = (reading.read_limit(:low, @low), reading.read_limit(:high, @high))
  if low is some(least) and high is some(most) and least > most {
    fail InvalidList { message: "{@name}: low is above high" }
  }

  Reading { ..reading, low, high }
}

fn read_rows(text: Str) -> List<Row> {
  var headings = csv.reader(text, ',')
  _ = headings.next()
  if headings.row.has("low") or headings.row.has("high") { return csv.decode<Row>(text, ',') }

  // Any other column may be limits under another name, which would then raise no alarm.
  if headings.row.first_where(name => name != "" and not plain_headings.has(name)) is some(name) {
    fail InvalidList {
      message: "unknown heading \"{name}\": only a list with both low and high may have others",
    }
  }

  csv.decode<Row>(text, ',', csv.RecordOptions { allow_missing: ["low", "high"] })
}

pub fn parse(text: Str) -> Readings {
  rows = read_rows(text) catch e {
    fail match e {
      InvalidList(invalid) => invalid
      else => InvalidList { message: "{e}" }
    }
  }

  var list = List<Reading>(), names = Set<Text>()
  for row in rows {
    if not names.add(row.name) { fail InvalidList { message: "{row.name} is listed twice" } }
    list.push(row.reading())
  }

  Readings.of(list) else fail InvalidList { message: "expected 1 to {max_readings} readings" }
}
