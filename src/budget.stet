// Decides how many bytes per second the link can be asked for.
//
// The only way to learn that a link has swelled is to ask for more, so the budget climbs until the
// radio starts to queue, and then drops below what got through. A radio with no queue just loses
// more, as a noisy one does, so loss is judged by how far it exceeds the link's noise.
import ./meter { Measurement, long_delay }
import ./noise { Noise }
import ./percent { Percent }
import ./plan { BytesPerSecond }

// With less than this, there would be nothing to measure.
const least = 8

// A queue this long means that the radio is being given more than it can carry.
const max_delay = 200ms

// Either of these is a first sign that the link is nearly full.
const slight_delay = 50ms
const slight_loss = 25

// Hills garble some packets at any rate, so lighter loss only cuts the budget if there's a queue.
const heavy_loss = 35
const overflow_loss = 5

// From this much noise up, the limits on loss rise by all but `faint_noise` of it. An overfull
// link's own loss can make it look a little noisy.
const clear_noise = 15
const faint_noise = 5

// A trial lasts this long, unless the noise comes within this much of the loss that began it.
const trial_seconds = 20
const trial_margin = 20

// Each good second climbs faster than the last, by `growth_step` percent.
const growth_step = 2
const max_growth = 50

// Near what the link last carried when it was full, the climb is no faster than this.
const careful_growth = 6

// After a cut for loss, the budget is no more than what got through, so the loss that remains is
// noise. If that's much less than before, the link was overfull. On a noisy link it takes long to
// find that out again, so there the budget is held until the trial ends.
data Trial { room: BytesPerSecond, seconds_left: Int, loss_before: Percent }

pub type Budget {
  pub readonly current: BytesPerSecond,
  safety: BytesPerSecond,
  growth: Percent = max_growth,
  usual_loss: Percent = 0,
  noise: Noise = Noise.new(noise.most),  // A quiet link soon shows this to be wrong.
  trial: Trial? = none,
  last_delay: Duration = 0s,
  last_capacity: Size = 0,
  delay_at_cut: Duration? = none,  // This is kept until the queue has drained.
  before_dropout: BytesPerSecond? = none,
}

// `safety` is what the battery safety minimums cost, which is where the budget starts.
pub fn Budget.new(safety: BytesPerSecond) -> Budget {
  Budget { current: max(safety, least), safety }
}

fn Budget.cut_to(edit self, target: Int) {
  @current = max(least, min(@current, target))
  (@growth, @trial) = (0, none)
}

// Once it has been cut, the budget waits for the queue to drain. Cutting it every second meanwhile
// would leave nothing.
fn Budget.handle_queue(edit self, measured: Measurement, last_delay: Duration) {
  is_worse = @delay_at_cut is none or (@delay_at_cut is some(was) and measured.delay > was + 100ms)
  if is_worse or measured.loss > overflow_loss {
    // One second's count is rough on a narrow link, so the safety minimums only give way in steps.
    lowest = if @current > @safety { @safety } else { @current * 4 / 5 }
    @cut_to(max(measured.through * 4 / 5, lowest))
    (@delay_at_cut, @last_capacity) = (measured.delay, measured.through)
  } else if measured.delay > long_delay and measured.delay > last_delay - max_delay {
    // On a narrow link most bytes are the frames' own, so the first cut may barely drain it.
    @cut_to(max(@current * 4 / 5, @safety))
  }
}

// Climbs to the target, or sinks slowly if it's above it.
fn Budget.approach(edit self, target: Int, allowance: Percent = 0) {
  is_near_capacity = @last_capacity * 3 / 4 <= @current <= @last_capacity * 5 / 4

  // Noise slows the climb with false alarms, which is made up for until a queue has been seen.
  step = if @last_capacity == 0 { growth_step + allowance / 4 } else { growth_step }
  @growth = min(@growth + step, if is_near_capacity { careful_growth } else { max_growth })
  highest = min(@current + @current * @growth / 100 + 1, plan.max_budget)
  @current = max(target, least).clamp(@current - @current / 20, highest)
}

// Returns how many more percent of loss to put up with, for the link's noise.
fn Budget.allow_for_noise(edit self, measured: Measurement) -> Percent {
  @noise.note(measured, has_room: @trial is some(it) and measured.offered <= it.room)
  if edit @trial is some(trial) {
    trial.seconds_left -= 1
    if trial.seconds_left == 0 or @noise.percent() > trial.loss_before - trial_margin {
      @trial = none
    }
  }

  if @noise.percent() < clear_noise { 0 } else { @noise.percent() - faint_noise }
}

fn Budget.cut_for_loss(edit self, through: Size, is_noisy: Bool) {
  @cut_to(max(through, @safety))
  @trial = Trial { room: @current, seconds_left: trial_seconds, loss_before: @usual_loss }
  @noise.doubt()

  // Otherwise the same loss would make another cut, before this one had been tried.
  if is_noisy { @usual_loss = @noise.percent() }
}

// `live` is what the live readings were being asked to use.
pub fn Budget.adjust(edit self, measured: Measurement, live: BytesPerSecond) {
  if measured.delay <= long_delay { @resume() } else { @before_dropout = none }
  @usual_loss = (@usual_loss * 3 + measured.loss) / 4
  last_delay = replace(edit @last_delay, measured.delay)
  if measured.delay > max_delay { return @handle_queue(measured, last_delay) }

  @delay_at_cut = none
  allowance = @allow_for_noise(measured)
  is_noisy = allowance > 0
  is_lasting = @usual_loss > heavy_loss + allowance

  // Noise varies a lot from one second to the next, so one second's loss is allowed more.
  loss = measured.loss - allowance * 3 / 2
  if measured.delay > slight_delay or loss > slight_loss { @growth /= 2 }
  if loss <= heavy_loss and not (is_noisy and is_lasting) {
    if is_noisy and @trial is not none { return }

    // Capacity that isn't being used isn't being measured, and may be gone.
    carried = measured.through * 100 / (100 - min(@noise.percent(), measured.loss))
    @approach(max(carried, live) * 3 / 2 + least, allowance)
  } else if @current <= @safety {
    // With no queue this may be noise, which sending fewer safety readings wouldn't cure.
    @approach(@safety)
  } else if is_lasting {
    @cut_for_loss(measured.through, is_noisy)
  }
}

// Nothing is getting through, so the first thing that does should be the safety readings.
pub fn Budget.drop_out(edit self) {
  if @before_dropout is none { @before_dropout = @current }
  @cut_to(@safety)
}

// A link that has come back narrow is cut by its first measurements, like any other. Holding some
// of the budget back instead would wear it down, if the dropouts are frequent.
fn Budget.resume(edit self) {
  was = @before_dropout.take() else return
  @current = max(@current, was)
}

// A long queue can outlast a dropout, though not a reboot. So after one, the budget only resumes if
// the first measurement shows that it's gone.
pub fn Budget.reconnect(edit self, has_rebooted: Bool) {
  if @before_dropout is none { return }
  (@growth, @usual_loss, @delay_at_cut) = (max_growth / 5, 0, none)
  if has_rebooted or @last_delay <= long_delay { @resume() }
}
