// Decides how many bytes per second the link can be asked for.
//
// The only way to learn that a link has swelled is to ask for more, so the budget climbs until the
// radio starts to queue, and then drops below what got through.
import ./meter { Measurement, Percent }
import ./plan { BytesPerSecond }

// With less than this, there would be nothing to measure.
const least = 8

// A queue this long means that the radio is being given more than it can carry.
const max_delay = 200ms
const long_delay = 1s

// Either of these is a first sign that the link is nearly full.
const slight_delay = 50ms
const slight_loss = 25

// Hills garble some packets at any rate, so lighter loss only cuts the budget if there's a queue.
const heavy_loss = 35
const overflow_loss = 5

// Each good second climbs faster than the last, by `growth_step` percent.
const growth_step = 2
const max_growth = 50

// Near what the link last carried when it was full, the climb is no faster than this.
const careful_growth = 6

pub type Budget {
  pub readonly current: BytesPerSecond,
  safety: BytesPerSecond,
  growth: Percent = max_growth,
  usual_loss: Percent = 0,
  last_delay: Duration = 0s,
  last_capacity: Size = 0,
  delay_at_cut: Duration? = none,  // This is kept until the queue has drained.
  before_dropout: BytesPerSecond? = none,
}

// `safety` is what the battery safety minimums cost, which is where the budget starts.
pub fn Budget.new(safety: BytesPerSecond) -> Budget {
  Budget { current: max(safety, least), safety }
}

fn Budget.cut_to(edit self, target: Int) {
  @current = max(least, min(@current, target))
  @growth = 0
}

// Once it has been cut, the budget waits for the queue to drain. Cutting it every second meanwhile
// would leave nothing.
fn Budget.handle_queue(edit self, measured: Measurement, last_delay: Duration) {
  is_worse = @delay_at_cut is none or (@delay_at_cut is some(was) and measured.delay > was + 100ms)
  if is_worse or measured.loss > overflow_loss {
    // One second's count is rough on a narrow link, so the safety minimums only give way in steps.
    lowest = if @current > @safety { @safety } else { @current * 4 / 5 }
    @cut_to(max(measured.through * 4 / 5, lowest))
    (@delay_at_cut, @last_capacity) = (measured.delay, measured.through)
  } else if measured.delay > long_delay and measured.delay > last_delay - max_delay {
    // On a narrow link most bytes are the frames' own, so the first cut may barely drain it.
    @cut_to(max(@current * 4 / 5, @safety))
  }
}

// Climbs to the target, or sinks slowly if it's above it.
fn Budget.approach(edit self, target: Int) {
  is_near_capacity = @last_capacity * 3 / 4 <= @current <= @last_capacity * 5 / 4
  @growth = min(@growth + growth_step, if is_near_capacity { careful_growth } else { max_growth })
  highest = min(@current + @current * @growth / 100 + 1, plan.max_budget)
  @current = max(target, least).clamp(@current - @current / 20, highest)
}

// `live` is what the live readings were being asked to use.
pub fn Budget.adjust(edit self, measured: Measurement, live: BytesPerSecond) {
  @usual_loss = (@usual_loss * 3 + measured.loss) / 4
  last_delay = replace(edit @last_delay, measured.delay)
  if measured.delay > max_delay { return @handle_queue(measured, last_delay) }

  @delay_at_cut = none
  if measured.delay > slight_delay or measured.loss > slight_loss { @growth /= 2 }
  if measured.loss <= heavy_loss {
    // Capacity that isn't being used isn't being measured, and may be gone.
    @approach(max(measured.through, live) * 3 / 2 + least)
  } else if @current <= @safety {
    // With no queue this may be noise, which sending fewer safety readings wouldn't cure.
    @approach(@safety)
  } else if @usual_loss > heavy_loss {
    @cut_to(max(measured.through, @safety))
  }
}

// Nothing is getting through, so the first thing that does should be the safety readings.
pub fn Budget.drop_out(edit self) {
  if @before_dropout is none { @before_dropout = @current }
  @cut_to(@safety)
}

// A reboot explains the silence, so the budget is restored in full. Otherwise the link has only
// just come out of a fade.
pub fn Budget.reconnect(edit self, has_rebooted: Bool) {
  was = @before_dropout.take() else return
  @current = max(@current, if has_rebooted { was } else { was / 2 })
  (@growth, @usual_loss, @delay_at_cut) = (max_growth / 5, 0, none)
}
