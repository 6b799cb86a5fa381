// Checks samples against their readings' limits, and keeps the excursions of every boot.
import ./excursions { Breach, Excursions }
import ./readings { Reading, Readings, Side }

pub data Limit { reading: Size, side: Side }

// One sample of the reading that's at this place in the list.
pub data Observation { boot: u32, reading: Size, number: u32, taken_at: Moment, numbers: List<Int> }

// `broken` has each limit that's been broken, with its excursions in each boot that has any.
// `started` counts the samples that started an excursion, so it doesn't fall when two are joined.
pub type Watch {
  pub readonly broken: Map<Limit, Map<u32, Excursions>> = Map(),
  pub readonly started: Int = 0,
}

pub fn Watch.new() -> Watch { Watch {} }

// Returns the position of the first of the numbers that are furthest beyond the limit, if any is.
pub fn worst_position(reading: Reading, side: Side, numbers: [Int]) -> Size? {
  var furthest = try reading.limit(side), position: Size? = none
  for at, number in numbers {
    if side.is_beyond(number, furthest) { (furthest, position) = (number, at) }
  }

  position
}

fn Watch.check_limit(edit self, reading: Reading, side: Side, sample: Observation) {
  position = worst_position(reading, side, sample.numbers) else return
  edit boots = @broken.get_or_insert(Limit { reading: sample.reading, side }, Map())
  edit found = boots.get_or_insert(sample.boot, Excursions.new(side, reading.fresh_ms))
  value = sample.numbers[position]
  breach = Breach { number: sample.number, taken_at: sample.taken_at, value, position }
  if found.add(breach) { @started += 1 }
}

pub fn Watch.check(edit self, list: Readings, sample: Observation) {
  @check_limit(list[sample.reading], :low, sample)
  @check_limit(list[sample.reading], :high, sample)
}

test "the worst number is the first that's furthest beyond the limit, and equal is fine" {
  cells = Reading { name: "cells", bytes: 1, count: 4, fresh_ms: 100, low: 28, high: 42 }
  expect Side.all.map(side => worst_position(cells, side, [27, 43, 26, 26])) == [2, 1]
  expect Side.all.all(side => worst_position(cells, side, [28, 42, 42, 28]) is none)
  expect worst_position(Reading { ..cells, low: none }, :low, [0, 0, 0, 0]) is none
}
