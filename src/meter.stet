// Measures what gets through the link, from the frames of one boot of the car.
import ./wire { Uptime }

const window = 1s

// The quickest trip in this many windows is taken as the link's own delay. Forgetting older ones
// allows for clocks that drift, and for a link that has become slower for good.
const baseline_windows = 30

pub type Percent = Int where 0 <= it <= 100

pub data Measurement {
  offered: Size,    // the bytes of samples that the car sent per second
  through: Size,    // the bytes of samples that arrived per second
  loss: Percent,    // the part of what the car sent that didn't arrive
  delay: Duration,  // how long even the quickest frame waited in a queue
}

type Window { opened_at: MonotonicTime, sent_before: Size, received: Size = 0 }

// The clocks differ, so a trip is timed by when the car would have booted if the frame had taken no
// time. The later that is, the slower the trip was.
pub type Meter {
  open: Window? = none,
  quickest: MonotonicTime = MonotonicTime.distant_future(),
  past_quickest: Deque<MonotonicTime> = Deque(),
}

pub fn Meter.new() -> Meter { Meter {} }

fn Meter.close_window(edit self) -> Duration {
  var baseline = @quickest
  for past in @past_quickest { baseline = min(baseline, past) }
  @past_quickest.push_back(@quickest)
  if @past_quickest.size > baseline_windows { _ = @past_quickest.pop_front() }
  replace(edit @quickest, MonotonicTime.distant_future()) - baseline
}

// Notes a frame that held `bytes` of samples, and returns a measurement about once a second.
// `sent` is the car's running total.
pub fn Meter.note(
  edit self,
  uptime: Uptime,
  sent: Size,
  bytes: Size,
  now: MonotonicTime,
) -> Measurement? {
  Window { opened_at, sent_before, received } = @open else {
    @open = Window { opened_at: now, sent_before: sent }
    return none
  }

  // A frame that was overtaken has already been counted as lost.
  if sent < sent_before { return none }

  @quickest = min(@quickest, now - Duration.from_ms(uptime))
  elapsed = now - opened_at
  if elapsed < window {
    @open = Window { opened_at, sent_before, received: received + bytes }
    return none
  }

  @open = Window { opened_at: now, sent_before: sent }
  offered = sent - sent_before
  arrived = min(received + bytes, offered)  // Duplicates could make it more.
  Measurement {
    offered: Size(i128(offered) * 1000 / elapsed.ms()),
    through: arrived * 1000 / elapsed.ms(),
    loss: if offered == 0 { 0 } else { (offered - arrived) * 100 / offered },
    delay: @close_window(),
  }
}
