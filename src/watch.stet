// Checks samples against their readings' limits, and keeps the excursions of every boot.
import ./excursions { Breach, Excursions, is_further }
import ./readings { Reading, Readings, Side }

pub data Limit { reading: Size, side: Side }

// One sample of the reading that's at this place in the list.
pub data Observation { boot: u32, reading: Size, number: u32, taken_at: Moment, numbers: List<Int> }

// What makes two samples the same one.
pub data SampleKey { boot: u32, reading: Size, number: u32 }

pub fn Observation.key(self) -> SampleKey {
  claim result.boot == @boot and result.reading == @reading and result.number == @number

  SampleKey { boot: @boot, reading: @reading, number: @number }
}

// A sample's breach, with the limit that it broke and its boot. It leaves out the sample's other
// numbers, so that a long history's breaches take little memory.
pub data LimitBreach { limit: Limit, boot: u32, breach: Breach }

// `broken` has each limit that's been broken, with its excursions in each boot that has any.
// `started` counts the samples that started an excursion in `check`, so it doesn't fall when two
// are joined.
pub type Watch {
  pub readonly list: Readings,
  pub readonly broken: Map<Limit, Map<u32, Excursions>> = Map(),
  pub readonly started: Int = 0,
}
  claim every limit, by_boot in @broken {
    limit.reading < @list.size and not by_boot.is_empty() and every _, found in by_boot {
      found.side == limit.side
        and found.period == @list[limit.reading].fresh_ms
        and not found.all.is_empty()
    }
  }
  claim every method { @list == old @list and keeps_all(old self, self) }

pub spec fn breaks(reading: Reading, side: Side, numbers: [Int]) -> Bool {
  any number in numbers {
    match side {
      :low => reading.low is some(least) and number < least
      :high => reading.high is some(most) and number > most
    }
  }
}

// The samples that this limit's excursions in one boot are made of.
pub spec fn Watch.breaches(self, limit: Limit, boot: u32) -> [Breach] {
  if @broken.get(limit) is some(by_boot) and by_boot.get(boot) is some(found) { return found.added }
  []
}

pub spec fn Watch.has_breach(self, limit: Limit, boot: u32, number: u32) -> Bool {
  any breach in @breaches(limit, boot) { breach.number == number }
}

pub spec fn keeps_all(before: Watch, after: Watch) -> Bool {
  every limit: Limit {
    (if before.broken.has(limit) { after.broken.has(limit) }) and every boot: u32 {
      every breach in before.breaches(limit, boot) { after.breaches(limit, boot).has(breach) }
    }
  }
}

// The sample is in an excursion of each limit that it breaks.
pub spec fn Watch.has_checked(self, boot: u32, reading: Size, number: u32, numbers: [Int]) -> Bool {
  @list.get(reading) is some(listed) and every side: Side {
    if breaks(listed, side, numbers) { @has_breach(Limit { reading, side }, boot, number) }
  }
}

pub spec fn Watch.has_all(self, found: [LimitBreach]) -> Bool {
  every each in found { @breaches(each.limit, each.boot).has(each.breach) }
}

pub spec fn adds_only(before: Watch, after: Watch, found: [LimitBreach]) -> Bool {
  every limit: Limit {
    every boot: u32 {
      every breach in after.breaches(limit, boot) {
        before.breaches(limit, boot).has(breach) or found.has(LimitBreach { limit, boot, breach })
      }
    }
  }
}

pub fn Watch.new(list: Readings) -> Watch {
  claim result.list == list and result.broken.is_empty()

  Watch { list }
}

// Returns the position of the first of the numbers that are furthest beyond the limit, if any is.
pub fn worst_position(reading: Reading, side: Side, numbers: [Int]) -> Size? {
  claim (result is not none) == breaks(reading, side, numbers)
  claim if result is some(worst) {
    worst < numbers.size and every at, number in numbers {
      is_further(side, numbers[worst], number) or (numbers[worst] == number and worst <= at)
    }
  }

  var furthest = try reading.limit(side), position: Size? = none
  for at, number in numbers {
    invariant if position is some(worst) {
      worst < at
        and numbers[worst] == furthest
        and breaks(reading, side, numbers)
        and every earlier in numbers[..worst] { earlier != furthest }
    } else {
      reading.limit(side) == furthest
    }

    if side.is_beyond(number, furthest) { (furthest, position) = (number, at) }
  }

  position
}

// Returns none if the sample keeps within this limit of its reading.
pub fn Observation.breach(self, listed: Reading, side: Side) -> LimitBreach? {
  claim (result is not none) == breaks(listed, side, @numbers)
  claim if result is some(found) {
    found.limit == Limit { reading: @reading, side }
      and found.boot == @boot
      and (found.breach.number, found.breach.taken_at) == (@number, @taken_at)
      and worst_position(listed, side, @numbers) == found.breach.position
      and @numbers.get(found.breach.position) == found.breach.value
  }

  position = try worst_position(listed, side, @numbers)
  breach = Breach { number: @number, taken_at: @taken_at, value: @numbers[position], position }
  LimitBreach { limit: Limit { reading: @reading, side }, boot: @boot, breach }
}

// Returns true if the breach starts a new excursion.
fn Watch.add(edit self, found: LimitBreach) -> Bool {
  require found.limit.reading < @list.size
  claim every limit: Limit {
    every boot: u32 {
      was = (old self).breaches(limit, boot)
      @breaches(limit, boot)
        == if limit == found.limit and boot == found.boot { was + [found.breach] } else { was }
    }
  }

  (side, period) = (found.limit.side, @list[found.limit.reading].fresh_ms)
  edit boots = @broken.get_or_insert_by(found.limit, () => Map())
  boots.get_or_insert_by(found.boot, () => Excursions.new(side, period)).add(found.breach)
}

fn Watch.check_limit(edit self, side: Side, sample: Observation) {
  require sample.reading < @list.size

  // A sample that breaks the limit is added with its worst number, and nothing else is.
  claim every limit: Limit {
    every boot: u32 {
      was = (old self).breaches(limit, boot)
      if limit == Limit { reading: sample.reading, side }
          and boot == sample.boot
          and worst_position(@list[sample.reading], side, sample.numbers) is some(position) {
        Observation { number, taken_at, numbers, .. } = sample
        @breaches(limit, boot)
          == was + [Breach { number, taken_at, value: numbers[position], position }]
      } else {
        @breaches(limit, boot) == was
      }
    }
  }

  found = sample.breach(@list[sample.reading], side) else return
  if @add(found) { @started += 1 }
}

pub fn Watch.check(edit self, sample: Observation) {
  require sample.reading < @list.size
  claim @has_checked(sample.boot, sample.reading, sample.number, sample.numbers)

  @check_limit(:low, sample)
  @check_limit(:high, sample)
}

// Adds breaches from the history file. Their excursions aren't news, so they ring no bell.
pub fn Watch.add_saved(edit self, saved: [LimitBreach]) {
  claim @has_all(saved) and adds_only(old self, self, saved) and @started == old @started

  for found in saved { _ = @add(found) }
}

test "the worst number is the first that's furthest beyond the limit, and equal is fine" {
  cells = Reading { name: "cells", bytes: 1, count: 4, fresh_ms: 100, low: 28, high: 42 }
  expect Side.all.map(side => worst_position(cells, side, [27, 43, 26, 26])) == [2, 1]
  expect Side.all.all(side => worst_position(cells, side, [28, 42, 42, 28]) is none)
  expect worst_position(Reading { ..cells, low: none }, :low, [0, 0, 0, 0]) is none
}
