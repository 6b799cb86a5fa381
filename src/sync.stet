// What one answer from the car tells us about its clock, which may run fast or slow.
import ./wire { Uptime }

// PROTOCOL.md lets the car's clock gain or lose this much in each of its milliseconds.
const drift_per_ms = 1us

// An uptime is rounded to a millisecond, at each end of the time between two of them.
const rounding = 2ms

// The most that the car's clock gains or loses in this long.
pub fn drift_in(length: Duration) -> Duration { length / (1ms / drift_per_ms) }

// The car's clock showed `uptime` when it answered a request that had left at `asked_at`.
pub data Sync { asked_at: MonotonicTime, uptime: Uptime }

// Over one stretch of time, the two clocks agree to within 0.1% and 2 ms.
pub spec fn keeps_time(car_ms: Int, ours: Duration) -> Bool {
  leeway = max(car_ms, -car_ms) + 2000
  car_ms * 1000 - leeway <= ours.micros() <= car_ms * 1000 + leeway
}

// A clock that keeps time could have shown `uptime` at `time`, if the request took long enough.
pub spec fn Sync.allows(self, uptime: Int, time: MonotonicTime) -> Bool {
  any answered_at: MonotonicTime {
    answered_at >= @asked_at and keeps_time(uptime - @uptime, time - answered_at)
  }
}

// A clock that keeps time, and was at 0 at `start`, could have shown `uptime` by now.
pub spec fn could_have_started(start: MonotonicTime, uptime: Int, now: MonotonicTime) -> Bool {
  any shown_at: MonotonicTime { shown_at <= now and keeps_time(uptime, shown_at - start) }
}

// Sums of times are clamped at the ends of our clock, which are thousands of years away.
spec fn is_ordinary(time: MonotonicTime) -> Bool {
  MonotonicTime.distant_past() + 10_000h < time < MonotonicTime.distant_future() - 10_000h
}

// The earliest time at which the car's clock can have shown this uptime.
pub fn Sync.earliest(self, uptime: Uptime) -> MonotonicTime {
  claim every time: MonotonicTime {
    if @allows(uptime, time) { result <= time }
  }

  // It's no earlier than it has to be.
  claim if is_ordinary(@asked_at) { keeps_time(uptime - @uptime, result - @asked_at) }

  since = uptime - @uptime
  @asked_at + (1ms * since - drift_per_ms * since.abs() - rounding)
}

// The most that the car's clock can have shown by this time.
pub fn Sync.latest_uptime(self, time: MonotonicTime) -> Uptime {
  claim every uptime: Uptime {
    every shown_at: MonotonicTime {
      if shown_at <= time and @allows(uptime, shown_at) { uptime <= result }
    }
  }

  // It's no more than the fastest clock that's allowed would show.
  claim result == @uptime or (result - @uptime) * 999 <= (time - @asked_at).micros() + 2000

  since = (time - @asked_at + rounding) / (1ms - drift_per_ms)
  (@uptime + since).clamp(@uptime, wire.max_uptime)
}

// The latest that the car can have booted, if its clock has shown this uptime by now.
pub fn latest_start(uptime: Uptime, now: MonotonicTime) -> MonotonicTime {
  claim every start: MonotonicTime {
    if could_have_started(start, uptime, now) { start <= result }
  }

  // It's no later than it has to be.
  claim if is_ordinary(now) { keeps_time(uptime, now - result) }

  now - ((1ms - drift_per_ms) * uptime - rounding)
}

test "a boot's length and its start are as late as drift can make them" {
  now = Clock.monotonic()
  expect Sync { asked_at: now, uptime: 5000 }.latest_uptime(now + 999s) == 1_005_002
  expect latest_start(1_000_000, now) == now - 999s + 2ms
}

test "the further a sample is from the answer, the more its time is in doubt" {
  now = Clock.monotonic()
  sync = Sync { asked_at: now, uptime: 3_600_000 }
  expect sync.earliest(3_600_000) == now - 2ms
  expect sync.earliest(3_601_000) == now + 997ms
  expect sync.earliest(0) == now - 1h - 3602ms
}

expect drift_in(1000s) == 1s
