const header = "name,bytes,count,importance,fresh_ms,safety_min_hz,unit,decimals\n"

fn problem(rows: Str) -> Text {
  _ = parse("{header}{rows}") catch e { return e.message }
  "accepted"
}

test "a row becomes a reading" {
  expect parse("{header}volts,2,,9,200,0.5,,\ncells,2,36,3,3000,,,\n") == [
    Reading { name: "volts", bytes: 2, importance: 9, fresh_ms: 200, min_rate: 500 },
    Reading { name: "cells", bytes: 2, count: 36, importance: 3, fresh_ms: 3000 },
  ]
}

test "a reading's size includes its label, and its full rate misses no sample" {
  cells = Reading { name: "cells", bytes: 2, count: 36, fresh_ms: 3000 }
  expect cells.size() == 77 and cells.full_rate() == 334
}

test "a sample is taken its number of targets after the boot" {
  slow = Reading { name: "slow", bytes: 1, fresh_ms: 1_000_000 }
  expect slow.uptime_of(0) == 0 and slow.uptime_of(u32.max_value()) == 4_294_967_295_000_000
}

test "a value is signed big-endian numbers" {
  amps = Reading { name: "amps", bytes: 2, count: 3, decimals: 2, fresh_ms: 100 }
  expect amps.numbers([0x7f, 0xff, 0xff, 0xfb, 0x80, 0]).map(number => amps.number_text(number))
    == ["327.67", "-0.05", "-327.68"]
}

test problem {
  ""                             => "expected 1 to 256 readings"
  "a,1,,1,10,,,\na,1,,1,10,,,\n" => "a is listed twice"
  "a,4,50,1,10,100,,\n"          => "accepted"
  "a,4,51,1,10,,,\n"             => "a: a sample can have at most 200 bytes"
  "a,1,,1,1000,0,,\n"            => "a: safety_min_hz must be above 0, or left empty"
  "a,1,,1,1000,1.001,,\n"        => "a: safety_min_hz is faster than one sample per fresh_ms"
}

test "a bad cell is named by its column" {
  expect problem("a b,1,,1,10,,,\n").contains("name")
  expect problem("a,5,,1,10,,,\n").contains("bytes")
  expect problem("a,1,,1,0,,,\n").contains("fresh_ms")
}

test "the safety column can't be left out by a typo" {
  misspelled = header.replace("safety_min_hz", "safety_hz")
  expect parse("{misspelled}a,1,,1,100,1,,\n") fails e and e.message.contains("\"safety_hz\"")
  expect parse("low,high,{misspelled},,a,1,,1,100,1,,\n") fails e
    and e.message.starts_with("safety_min_hz")
}

// The limits of a reading with one decimal place, or what's wrong with them.
fn limits(cells: Str, columns: Str = "low,high") -> Text {
  list = parse("{columns},{header}{cells},heat,2,,1,100,,,1\n") catch e { return e.message }
  [list[0].low, list[0].high].map(limit => limit.map(units => "{units}") else "none").join(" ")
}

test limits {
  ","        => "none none"
  "-10,60.5" => "-100 605"
  "-0.5,"    => "-5 none"
  ", +.5"    => "none 5"
  "60,60.0"  => "600 600"
  "60.1,60"  => "heat: low is above high"
  ",60.05"   => "heat: high must be a number with at most 1 decimal place"
}

test "a limit that isn't a number with the reading's places is refused" {
  cell = each("x", "-", ".", " ", "--1", "1-", "1.2.3", "1e3", "1.50", "1 2", "922337203685477581")
  expect limits("{cell},").starts_with("heat: low must be a number")
}

test "a list with one column of limits is refused, by the name of the other" {
  expect limits("1", "low").starts_with("high: ") and limits("1", "high").starts_with("low: ")
}

test "a number is read back as it was written" (number: i32, decimals: Places) {
  reading = Reading { name: "a", bytes: 4, decimals, fresh_ms: 100 }
  expect reading.read_number(reading.number_text(number)) == Int(number)
}

table Heading | text: Str {
  low         | "low"
  high        | "high"
  capital     | "Low"
  shouted     | "HIGH"
  space_first | " low"
  space_last  | "high "
  blank       | " "
  other       | "max"
  unnamed     | ""
}

// Each column has a limit under it, and so a list that's accepted without one has dropped it.
test "no named column is passed over, unless the list has both columns of limits" (
  before: List<Heading>,
  after: List<Heading>,
) {
  headings = before + after
  names = before.map(each => "{each.text},").join("")
    + header.trim_end()
    + after.map(each => ",{each.text}").join("")
  cells = "{"7,".repeat(before.size)}heat,2,,1,100,,,{",7".repeat(after.size)}"
  named = headings.filter(each => each is not :unnamed)
  list = parse("{names}\n{cells}\n") catch e {
    if headings.has(:low) or headings.has(:high) {
      expect not (named.has(:low) and named.has(:high)) or Set.of(named).size < named.size
    } else {
      expect named.first() is some(first) and e.message.contains("\"{first.text}\"")
    }

    return
  }

  expect named.is_empty() or (list[0].low == 7 and list[0].high == 7)
}
