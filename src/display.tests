import ./instant { Instant }
import ./wire { Body, Frame, Sample, SampleId, Status, Uptime }

const list: Readings = [
  Reading { name: "cells", unit: "V", bytes: 1, count: 3, decimals: 1, fresh_ms: 2000 },
  Reading { name: "heat", unit: "C", bytes: 1, fresh_ms: 500, min_rate: 2000 },
]

fn frame(take body: Body) -> List<u8> { Frame { boot: 7, uptime: 10_000, sent: 0, body }.encode() }

// Nothing on these screens depends on the date.
fn at(time: MonotonicTime) -> Instant { Instant { time, date: Clock.now() } }

// The car has been up for 10 s, and has sent one sample of each reading.
fn connected(now: MonotonicTime, list_id: u32 = wire.list_id(list)) -> Tuner {
  var state = Tuner.new(list, 1, now)
  ticket = state.next_request(now).ticket
  _ = state.hear(frame(:status(Status { ticket, list_id, oldest: 1000 })), at(now))
  cells = Sample { id: SampleId { reading: 0, number: 3 }, value: [37, 35, 41] }
  heat = Sample { id: SampleId { reading: 1, number: 19 }, value: [0xfe] }
  _ = state.hear(frame(:samples(:live, [cells, heat])), at(now))
  state
}

test "the crew sees values, their ages and the gaps, with safety readings first" {
  now = Clock.monotonic()
  expect live_screen(connected(now), now + 1ms) == """
    LINK UP: measuring
    Budget 12 B/s: 12 for live values, 0 for history
      READING  VALUE        AGE   RATE  GAPS  MISSING  LOST
    * heat     -2 C        0.6s   2 Hz     1     8.0s  1.0s
      cells    3.5..4.1 V  4.1s!   off     2     6.0s  2.0s
    * battery safety   ! older than its target
    0.1s ago: connected

    """
}

test "in a dropout, the ages and the gaps keep growing" {
  now = Clock.monotonic()
  var state = connected(now)
  _ = state.next_request(now + 30s)
  screen = live_screen(state, now + 30s)
  expect screen.starts_with("NO CONTACT for 30s")
  expect screen.lines()[3].words().list()
    == ["*", "heat", "-2", "C", "31s!", "2", "Hz", "2", "38s", "1.0s"]
}

test "a car that doesn't answer, or has other readings, is pointed out" {
  now = Clock.monotonic()
  expect live_screen(connected(now), now + 11s).contains("isn't answering requests")
  screen = live_screen(connected(now, list_id: 0), now)
  expect screen.starts_with("WRONG LIST") and not screen.contains("-2 C")
}

test "a repeated boot number is warned of above the rest, and its gaps are lost" {
  now = Clock.monotonic()
  var state = connected(now)
  status = Status {
    ticket: state.next_request(now + 1s).ticket,
    list_id: wire.list_id(list),
    oldest: 0,
  }

  _ = state.hear(
    Frame { boot: 7, uptime: 300, sent: 0, body: :status(status) }.encode(),
    at(now + 1s),
  )
  expect live_screen(state, now + 1s, "WARNING: can't save history\n").lines()[..6] == [
    "WARNING: the car rebooted without a new boot number, so its samples aren't used",
    "WARNING: can't save history",
    "NO SAMPLES for 1.0s, waiting for a new boot number",
    "Budget 12 B/s: 12 for live values, 0 for history",
    "  READING  VALUE        AGE   RATE  GAPS  MISSING  LOST",
    "* heat     -2 C        1.6s!  2 Hz     -        -   10s",
  ]
}

test "a focus adds its line directly below the budget" {
  now = Clock.monotonic()
  plain = live_screen(Tuner.new(list, 1, now), now)
  expect live_screen(Tuner.new(list, 1, now, focus: 0), now)
    == plain.replace("for history\n", "for history\nFocus: cells\n")
}

test duration_text {
  0s     => "0.0s"
  9.9s   => "9.9s"
  9.901s => "10s"
  119.1s => "2m"
  125m   => "2h05m"
}

// Reads "9.9s", "45s", "7m" or "2h05m" back, and returns it with the step between such texts.
fn read_duration(text: Str) -> (Duration, Duration)? {
  if text.strip_suffix("s") is some(seconds) {
    step = if seconds.contains(".") { 100ms } else { 1s }
    return (step * (try seconds.replace(".", "").to_int()), step)
  }

  (hours, minutes) = (try text.strip_suffix("m")).cut('h')
  rest = minutes else return (1m * (try hours.to_int()), 1m)
  (1h * (try hours.to_int()) + 1m * (try rest.to_int()), 1m)
}

test "a time on the screen is never less than the true one, or a whole step more" (tenths: u32) {
  length = each(100ms * tenths, 10s, 2m, 2h) + each(-1us, 0s, 1us)
  (shown, step) = read_duration(duration_text(length)) else panic("it isn't a time")
  expect length <= shown < length + step
}

test "a value gets its mark a second after it passes its target" {
  now = Clock.monotonic()
  state = connected(now)

  // The heat was taken half a second ago, which is its target, and drift may add 2.5 ms.
  expect reading_row(state, 1, now + 997ms)[2] == "1.5s "
  expect reading_row(state, 1, now + 998ms)[2] == "1.6s!"
}

data Sender { is_other_boot: Bool, uptime: Uptime, sent: Size }

type Step =
  | wait(ms: u32)
  | ask
  | answer(Sender, has_other_list: Bool, oldest: Uptime)
  | heat(Sender, age_ms: u16, value: u8)

fn Sender.frame(self, take body: Body) -> List<u8> {
  Frame { boot: if @is_other_boot { 8 } else { 7 }, uptime: @uptime, sent: @sent, body }.encode()
}

fn Sender.heat(self, age_ms: u16, value: u8) -> List<u8> {
  id = SampleId { reading: 1, number: u32(max(0, @uptime - age_ms) / 500) }
  @frame(:samples(:live, [Sample { id, value: [value] }]))
}

// A panic in the tuner would end the program.
test "whatever a faulty car says, the screen is drawn, and a reboot brings the readings back" (
  steps: List<Step>,
) {
  var now = Clock.monotonic(), state = connected(now), ticket = state.next_request(now).ticket
  for step in steps {
    match step {
      :wait(ms) => now += 1ms * ms
      :ask => ticket = state.next_request(now).ticket
      :answer(sender, has_other_list, oldest) => {
        list_id = if has_other_list { 0 } else { wire.list_id(list) }
        status = Status { ticket, list_id, oldest: min(oldest, sender.uptime) }
        _ = state.hear(sender.frame(:status(status)), at(now))
      }
      :heat(sender, age_ms, value) => _ = state.hear(sender.heat(age_ms, value), at(now))
    }

    _ = live_screen(state, now)
  }

  status = Status { ticket: state.next_request(now).ticket, list_id: wire.list_id(list), oldest: 0 }
  heat = Sample { id: SampleId { reading: 1, number: 0 }, value: [21] }
  for body in [Body.status(status), Body.samples(:live, [heat])] {
    _ = state.hear(Frame { boot: 9, uptime: 0, sent: 0, body }.encode(), at(now))
  }

  expect reading_row(state, 1, now)[1..3] == ["21 C", "0.1s "]
}

// The lines that a terminal of this width shows, if it's tall enough.
fn drawn_lines(screen: Str, columns: Int) -> List<Text> {
  drawn = for_terminal(screen, columns, 1000).trim_prefix("\u{1b}[H").trim_suffix("\u{1b}[J")
  drawn.lines().map(line => copy line.trim_suffix("\u{1b}[K"))
}

test "a narrow terminal doesn't show an age of 31s! as 3" {
  now = Clock.monotonic()
  screen = live_screen(connected(now), now + 30s)
  expect screen.contains("* heat     -2 C        31s!")
  expect drawn_lines(screen, 25).has("* heat     -2 C        >")
}

test "at any width, a line is whole if it fits, and otherwise ends after a whole word with a mark" {
  now = Clock.monotonic()
  screen = live_screen(connected(now), now + 30s).replace(" C ", each(" C ", " °C ", " 摄氏 "))
  for columns in 2..100 {
    drawn = drawn_lines(screen, columns)
    for i, line in screen.lines() {
      expect unicode.display_width(drawn[i]) < columns
      if unicode.display_width(line) < columns {
        expect drawn[i] == line
      } else {
        expect drawn[i].strip_suffix(">") is some(kept)
          and line.starts_with(kept)
          and (kept.is_empty() or kept.ends_with(" "))
      }
    }
  }
}

test "a small terminal keeps the top of the screen" {
  expect for_terminal("one\ntwo\nthree\nfour\n", 20, 4)
    == "\u{1b}[Hone\u{1b}[K\ntwo\u{1b}[K\n(2 more lines)\u{1b}[K\n\u{1b}[J"
}
