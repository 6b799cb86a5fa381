// These tests give a tuner samples, and read the lines on its screen.
import ./display
import ./instant { Instant }
import ./readings { Reading }
import ./tuner { Tuner }
import ./wire { Body, Frame, Sample, SampleId, Status }

const list: Readings = [
  Reading { name: "cells", bytes: 1, count: 3, decimals: 1, fresh_ms: 1000, low: 28, high: 42 },
  Reading { name: "heat", bytes: 1, fresh_ms: 1000, min_rate: 500, low: 0, high: 60 },
  Reading { name: "tires", bytes: 1, count: 2, fresh_ms: 1000, low: 4, high: 6 },
  Reading { name: "amps", bytes: 1, count: 2, fresh_ms: 1000, min_rate: 500, low: -20, high: 40 },
]

// The first boot began at 10:00, and the car has always been up for 100 s.
type Bench { tuner: Tuner, boot: u32 = 7, now: MonotonicTime, date: Moment }

fn Bench.new(oldest: wire.Uptime = 0) -> Bench {
  now = Clock.monotonic()
  var bench = Bench { tuner: Tuner.new(list, 1, now), now, date: Moment.epoch() + 10h + 100s }
  bench.answer(oldest)
  bench
}

fn Bench.hear(edit self, take body: Body) {
  frame = Frame { boot: @boot, uptime: 100_000, sent: 0, body }
  _ = @tuner.hear(frame.encode(), Instant { time: @now, date: @date })
}

fn Bench.answer(edit self, oldest: wire.Uptime = 0) {
  ticket = @tuner.next_request(@now).ticket
  @hear(:status(Status { ticket, list_id: wire.list_id(list), oldest }))
}

// The next boot begins two minutes after the last.
fn Bench.reboot(edit self) {
  (@boot, @now, @date) = (@boot + 1, @now + 2m, @date + 2m)
  @answer()
}

fn Bench.send(edit self, reading: u8, number: u32, numbers: List<Int>) {
  value = numbers.map(each => u8.wrap(each))
  @hear(:samples(:recovered, [Sample { id: SampleId { reading, number }, value }]))
}

// What's between the budget and the table.
fn Bench.lines(self) -> List<Text> {
  lines = display.live_screen(@tuner, @now).lines()
  table_at = lines.find_where(line => line.contains("READING")) else panic("there's a table")
  lines[2..table_at].map(line => copy line)
}

test "a limit's line has the worst number, the count and the latest time of its excursions" {
  var bench = Bench.new()
  bench.send(0, 5, [28, 42, 36])
  expect bench.lines() == []
  bench.send(0, 91, [27, 36, 36])
  bench.send(0, 40, [25, 36, 36])
  bench.send(0, 20, [26, 25, 25])
  expect bench.lines() == ["ALARM: cells below 2.8, worst 2.5 #2, count 3, last 10:01:31"]
  bench.send(0, 30, [27, 36, 36])
  bench.send(0, 92, [36, 36, 36])
  expect bench.lines() == ["EARLIER: cells below 2.8, worst 2.5 #2, count 2, last 10:01:31"]
}

test "history that's older than the displayed value never raises or clears an alarm" {
  var bench = Bench.new()
  bench.send(1, 50, [20])
  bench.send(1, 49, [70])
  expect bench.lines() == ["EARLIER: heat above 60, worst 70, count 1, last 10:00:49"]
  bench.send(1, 52, [61])
  bench.send(1, 51, [20])
  bench.now += 5h
  _ = bench.tuner.next_request(bench.now)
  expect bench.lines() == ["ALARM: heat above 60, worst 70, count 1, last 10:00:52"]
}

test "a line covers every boot, and an alarm outlasts a reboot until a value replaces it" {
  var bench = Bench.new()
  bench.send(0, 99, [36, 36, 45])
  bench.reboot()
  expect bench.lines() == ["ALARM: cells above 4.2, worst 4.5 #3, count 1, last 10:01:39"]
  bench.send(0, 98, [45, 36, 36])
  bench.send(0, 99, [36, 36, 36])
  expect bench.lines() == ["EARLIER: cells above 4.2, worst 4.5 #3, count 2, last 10:03:38"]
  bench.send(0, 0, [36, 46, 36])
  expect bench.lines() == ["EARLIER: cells above 4.2, worst 4.6 #2, count 3, last 10:03:38"]
}

test "a value that's displayed raises an alarm, even if it came too late to be saved" {
  var bench = Bench.new(oldest: 90_000)
  bench.send(1, 50, [-1])
  expect bench.lines() == ["ALARM: heat below 0, worst -1, count 1, last 10:00:50"]
}

test "alarms are first, then safety readings, then the list's order, and six lines at most" {
  var bench = Bench.new()
  bench.send(3, 1, [41, -21])
  bench.send(3, 2, [0, 0])
  bench.send(2, 1, [7, 3])
  bench.send(0, 1, [43, 27, 36])
  bench.send(0, 2, [43, 36, 36])
  expect bench.lines().map(line => copy line.cut(',').0) == [
    "ALARM: cells above 4.2",
    "ALARM: tires below 4",
    "ALARM: tires above 6",
    "EARLIER: amps below -20",
    "EARLIER: amps above 40",
    "EARLIER: cells below 2.8",
  ]

  bench.send(1, 1, [61])
  expect bench.lines()[0].starts_with("ALARM: heat") and bench.lines()[6..] == ["and 1 more"]
}
