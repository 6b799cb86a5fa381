// Measures what gets through the link, from the frames of one boot of the car.
import ./percent { Percent }
import ./sync
import ./wire { Uptime }

const window = 1s

// The quickest trip in this many windows is taken as the link's own delay. Forgetting older ones
// allows for clocks that drift, and for a link that has become slower for good.
const baseline_windows = 30

// A delay of more than this is never forgotten just for lasting, since a long queue on a narrow
// link takes minutes to drain. All those windows have to be steady too.
pub const long_delay = 1s

// A queue grows or drains, and holds some frames longer than others. So windows are only steady if
// all their trips are within this much of each other.
const max_wobble = 200ms

pub data Measurement {
  offered: Size,    // the bytes of samples that the car sent per second
  through: Size,    // the bytes of samples that arrived per second
  loss: Percent,    // the part of what the car sent that didn't arrive
  delay: Duration,  // how long even the quickest frame waited in a queue
}

type Window { opened_at: MonotonicTime, sent_before: Size, received: Size = 0 }

// The clocks differ, so a trip is timed by when the car would have booted if the frame had taken no
// time. The later that is, the slower the trip was.
data Trips {
  quickest: MonotonicTime = MonotonicTime.distant_future(),
  slowest: MonotonicTime = MonotonicTime.distant_past(),
}

fn Trips.add(edit self, trip: MonotonicTime) {
  (@quickest, @slowest) = (min(@quickest, trip), max(@slowest, trip))
}

data SteadyRun { windows: Int = 0, trips: Trips = Trips {} }

pub type Meter {
  open: Window? = none,
  trips: Trips = Trips {},
  past_quickest: Deque<MonotonicTime> = Deque(),
  baseline: MonotonicTime? = none,
  steady: SteadyRun = SteadyRun {},  // This only counts windows with a long delay.
}

pub fn Meter.new() -> Meter { Meter {} }

// Starts afresh after a dropout, except that a long queue is still known for one. The car's clock
// may have drifted meanwhile.
pub fn Meter.resume(edit self, now: MonotonicTime) {
  last = @open else return
  drift = sync.drift_in(now - last.opened_at)
  self = Meter { baseline: @baseline.map(baseline => baseline + drift) }
}

fn SteadyRun.add(edit self, trips: Trips) {
  @trips.add(trips.quickest)
  @trips.add(trips.slowest)
  @windows += 1
  if @trips.slowest - @trips.quickest > max_wobble { self = SteadyRun {} }
}

// Returns how long the window's quickest frame was queued.
fn Meter.close_window(edit self) -> Duration {
  trips = replace(edit @trips, Trips {})
  if @baseline is some(usual) and trips.quickest - usual > long_delay {
    @steady.add(trips)
    if @steady.windows <= baseline_windows { return trips.quickest - usual }
    @past_quickest = Deque()
  }

  var baseline = trips.quickest
  for past in @past_quickest { baseline = min(baseline, past) }
  @past_quickest.push_back(trips.quickest)
  if @past_quickest.size > baseline_windows { _ = @past_quickest.pop_front() }
  (@baseline, @steady) = (baseline, SteadyRun {})
  trips.quickest - baseline
}

// Notes a frame that held `bytes` of samples, and returns a measurement about once a second.
// `sent` is the car's running total.
pub fn Meter.note(
  edit self,
  uptime: Uptime,
  sent: Size,
  bytes: Size,
  now: MonotonicTime,
) -> Measurement? {
  Window { opened_at, sent_before, received } = @open else {
    @open = Window { opened_at: now, sent_before: sent }
    return none
  }

  // A frame that was overtaken has already been counted as lost.
  if sent < sent_before { return none }

  @trips.add(now - Duration.from_ms(uptime))
  elapsed = now - opened_at
  if elapsed < window {
    @open = Window { opened_at, sent_before, received: received + bytes }
    return none
  }

  @open = Window { opened_at: now, sent_before: sent }
  offered = sent - sent_before
  arrived = min(received + bytes, offered)  // Duplicates could make it more.
  Measurement {
    offered: Size(i128(offered) * 1000 / elapsed.ms()),
    through: arrived * 1000 / elapsed.ms(),
    loss: if offered == 0 { 0 } else { (offered - arrived) * 100 / offered },
    delay: @close_window(),
  }
}
