// The monotonic clock stops while a laptop sleeps, which would make old values look fresh. So this
// one adds any time by which the date has jumped ahead of it.
import ../instant { Instant }

// A smaller jump isn't taken for sleep, since the two clocks are never read at quite the same time.
const max_jitter = 1s

pub type WakingClock { last: Instant, pub readonly slept: Duration = 0s }

pub fn WakingClock.new(start: Instant) -> WakingClock { WakingClock { last: start } }

pub fn WakingClock.now(edit self) -> Instant {
  system = Instant.now()
  jump = system.date - @last.date_of(system.time)
  if jump > max_jitter { @slept += jump }
  @last = system
  Instant { ..system, time: system.time + @slept }
}
