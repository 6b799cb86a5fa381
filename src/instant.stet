// One moment by both of the van's clocks. The tuner goes by `time`, which never runs backward, and
// the history file and the crew go by `date`.
pub data Instant { time: MonotonicTime, date: Moment }

pub fn Instant.now() -> Instant { Instant { time: Clock.monotonic(), date: Clock.now() } }

pub fn Instant.date_of(self, time: MonotonicTime) -> Moment { @date - (@time - time) }

pub fn Instant.time_of(self, date: Moment) -> MonotonicTime { @time - (@date - date) }

test "a time and its date are equally far from the instant" {
  now = Instant.now()
  expect now.date_of(now.time - 5s) == now.date - 5s and now.time_of(now.date + 1h) == now.time + 1h
}
