import ./wire { Body, Frame, Sample, SampleId, Status }

const list: Readings = [
  Reading { name: "cells", unit: "V", bytes: 1, count: 3, decimals: 1, fresh_ms: 2000 },
  Reading { name: "heat", unit: "C", bytes: 1, fresh_ms: 500, min_rate: 2000 },
]

fn frame(take body: Body) -> List<u8> { Frame { boot: 7, uptime: 10_000, sent: 0, body }.encode() }

// The car has been up for 10 s, and has sent one sample of each reading.
fn connected(now: MonotonicTime, list_id: u32 = wire.list_id(list)) -> Tuner {
  var state = Tuner.new(list, 1, now)
  ticket = state.next_request(now).ticket
  _ = state.hear(frame(:status(Status { ticket, list_id, oldest: 1000 })), now)
  cells = Sample { id: SampleId { reading: 0, number: 3 }, value: [37, 35, 41] }
  heat = Sample { id: SampleId { reading: 1, number: 19 }, value: [0xfe] }
  _ = state.hear(frame(:samples(:live, [cells, heat])), now)
  state
}

test "the crew sees values, their ages and the gaps, with safety readings first" {
  now = Clock.monotonic()
  expect live_screen(connected(now), now + 1ms) == """
    LINK UP: measuring
    Budget 12 B/s: 12 for live values, 0 for history
      READING  VALUE        AGE   RATE  GAPS  MISSING  LOST
    * heat     -2 C        0.6s   2 Hz     1     8.0s  1.0s
      cells    3.5..4.1 V  4.1s!   off     2     6.0s  2.0s
    * battery safety   ! older than its target
    0.1s ago: connected

    """
}

test "in a dropout, the ages and the gaps keep growing" {
  now = Clock.monotonic()
  var state = connected(now)
  _ = state.next_request(now + 30s)
  screen = live_screen(state, now + 30s)
  expect screen.starts_with("NO CONTACT for 30s")
  expect screen.lines()[3].words().list()
    == ["*", "heat", "-2", "C", "31s!", "2", "Hz", "2", "38s", "1.0s"]
}

test "a car that doesn't answer, or has other readings, is pointed out" {
  now = Clock.monotonic()
  expect live_screen(connected(now), now + 11s).contains("isn't answering requests")
  screen = live_screen(connected(now, list_id: 0), now)
  expect screen.starts_with("WRONG LIST") and not screen.contains("-2 C")
}

test duration_text {
  0s     => "0.0s"
  9.9s   => "9.9s"
  9.901s => "10s"
  119.1s => "2m"
  125m   => "2h05m"
}

test "a small terminal keeps the top of the screen" {
  expect for_terminal("one\ntwo\nthree\nfour\n", 3, 4)
    == "\u{1b}[Hon\u{1b}[K\ntw\u{1b}[K\n(2 more lines)\u{1b}[K\n\u{1b}[J"
}
