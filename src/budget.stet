// Decides how many bytes per second the link can be asked for.
//
// The only way to learn that a link has swelled is to ask for more, so the budget climbs until the
// radio starts to queue, and then drops below what got through. A radio with no queue just loses
// more, as a noisy one does, so loss is judged by how far it exceeds the link's noise.
import ./meter { Measurement, long_delay }
import ./noise { Noise }
import ./percent { Percent }
import ./plan { BytesPerSecond }

// With less than this, there would be nothing to measure.
const least = 8

// A queue this long means that the radio is being given more than it can carry.
const max_delay = 200ms

// A queue has only got worse if it has grown by more than this since the cut. The car sends in
// batches, so less may be just their timing.
const worse_delay = 100ms

// A cut for a queue leaves this much, so that the rest of the link can drain it.
const percent_after_cut = 80

// A budget that's above what's needed loses this much of itself each second.
const sinking_percent = 5

// Either of these is a first sign that the link is nearly full.
const slight_delay = 50ms
const slight_loss = 25

// Hills garble some packets at any rate, so lighter loss only cuts the budget if there's a queue.
const heavy_loss = 35
const overflow_loss = 5

// From this much noise up, the limits on loss rise by all but `faint_noise` of it. An overfull
// link's own loss can make it look a little noisy.
const clear_noise = 15
const faint_noise = 5

// A trial lasts this long, unless the noise comes within this much of the loss that began it.
const trial_seconds = 20
const trial_margin = 20

// Each good second climbs faster than the last, by `growth_step` percent.
const growth_step = 2
const max_growth = 50

// A link may come back narrower than it was, so after a dropout the climb starts from only this.
const growth_after_dropout = 10

// Within `near_percent` of what the link last carried when it was full, the climb is no faster than
// this.
const careful_growth = 6
const near_percent = 25

// After a cut for loss, the budget is no more than what got through, so the loss that remains is
// noise. If that's much less than before, the link was overfull. On a noisy link it takes long to
// find that out again, so there the budget is held until the trial ends.
data Trial { room: BytesPerSecond, seconds_left: Int, loss_before: Percent }

pub type Budget {
  pub readonly current: BytesPerSecond,
  safety: BytesPerSecond,
  growth: Percent = max_growth,
  usual_loss: Percent = 0,               // an average over about the last four seconds
  noise: Noise = Noise.new(noise.most),  // A quiet link soon shows this to be wrong.
  trial: Trial? = none,
  last_delay: Duration = 0s,
  last_capacity: Size = 0,
  delay_at_cut: Duration? = none,  // This is kept until the queue has drained.
  before_dropout: BytesPerSecond? = none,
}

// `safety` is what the battery safety minimums cost, which is where the budget starts.
pub fn Budget.new(safety: BytesPerSecond) -> Budget {
  Budget { current: max(safety, least), safety }
}

fn Budget.cut_to(edit self, target: Int) {
  @current = max(least, min(@current, target))
  (@growth, @trial) = (0, none)
}

fn after_cut(rate: Size) -> Size { rate * percent_after_cut / 100 }

// Once it has been cut, the budget waits for the queue to drain. Cutting it every second meanwhile
// would leave nothing.
fn Budget.handle_queue(edit self, measured: Measurement) {
  is_worse =
    @delay_at_cut is none or (@delay_at_cut is some(was) and measured.delay > was + worse_delay)
  if is_worse or measured.loss > overflow_loss {
    // One second's count is rough on a narrow link, so the safety minimums only give way in steps.
    lowest = if @current > @safety { @safety } else { after_cut(@current) }
    @cut_to(max(after_cut(measured.through), lowest))
    (@delay_at_cut, @last_capacity) = (measured.delay, measured.through)
  } else if measured.delay > long_delay and measured.delay > @last_delay - max_delay {
    // On a narrow link most bytes are the frames' own, so the first cut may barely drain it.
    @cut_to(max(after_cut(@current), @safety))
  }
}

fn Budget.is_near_capacity(self) -> Bool {
  @last_capacity * (100 - near_percent) / 100
    <= @current
    <= @last_capacity * (100 + near_percent) / 100
}

// Climbs to the target, or sinks slowly if it's above it.
fn Budget.approach(edit self, target: Int, excused_loss: Percent = 0) {
  // Noise slows the climb with false alarms, which is made up for until a queue has been seen.
  step = if @last_capacity == 0 { growth_step + excused_loss / 4 } else { growth_step }
  @growth = min(@growth + step, if @is_near_capacity() { careful_growth } else { max_growth })
  lowest = @current - @current * sinking_percent / 100
  highest = min(@current + @current * @growth / 100 + 1, plan.max_budget)
  @current = max(target, least).clamp(lowest, highest)
}

// Capacity that isn't being used isn't being measured, and may be gone. So the budget aims for only
// half again of what's in use, counting what the noise took.
fn Budget.target(self, measured: Measurement, live: BytesPerSecond) -> Int {
  carried = measured.through * 100 / (100 - min(@noise.percent(), measured.loss))
  max(carried, live) * 3 / 2 + least
}

// How many more percent of loss to put up with, for the link's noise.
fn Budget.excused_loss(self) -> Percent {
  if @noise.percent() < clear_noise { 0 } else { @noise.percent() - faint_noise }
}

fn Budget.is_noisy(self) -> Bool { @excused_loss() > 0 }

fn Budget.cut_for_loss(edit self, through: Size) {
  @cut_to(max(through, @safety))
  @trial = Trial { room: @current, seconds_left: trial_seconds, loss_before: @usual_loss }
  @noise.doubt()

  // Otherwise the same loss would make another cut, before this one had been tried.
  if @is_noisy() { @usual_loss = @noise.percent() }
}

fn Budget.learn_noise(edit self, measured: Measurement) {
  @noise.note(measured, has_room: @trial is some(it) and measured.offered <= it.room)
}

fn Budget.advance_trial(edit self) {
  edit trial = @trial else return
  trial.seconds_left -= 1
  if trial.seconds_left == 0 or @noise.percent() > trial.loss_before - trial_margin {
    @trial = none
  }
}

// With no queue, it's the loss that says whether to climb, hold or cut.
fn Budget.climb_or_cut(edit self, measured: Measurement, live: BytesPerSecond) {
  excused = @excused_loss()
  is_lasting = @usual_loss > heavy_loss + excused

  // Noise varies a lot from one second to the next, so one second's loss is excused half again.
  loss = measured.loss - excused * 3 / 2
  if measured.delay > slight_delay or loss > slight_loss { @growth /= 2 }
  if loss <= heavy_loss and not (@is_noisy() and is_lasting) {
    is_held = @is_noisy() and @trial is not none
    if not is_held { @approach(@target(measured, live), excused) }
  } else if @current <= @safety {
    // This may be noise, which sending fewer safety readings wouldn't cure.
    @approach(@safety)
  } else if is_lasting {
    @cut_for_loss(measured.through)
  }
}

// Takes in one second's measurement. `live` is what the live readings were being asked to use.
pub fn Budget.adjust(edit self, measured: Measurement, live: BytesPerSecond) {
  // The first measurement after a dropout is the last chance to resume.
  @resume_unless_queued(measured.delay)
  @before_dropout = none

  @usual_loss = (@usual_loss * 3 + measured.loss) / 4
  if measured.delay > max_delay {
    @handle_queue(measured)
  } else {
    @delay_at_cut = none
    @learn_noise(measured)
    @advance_trial()
    @climb_or_cut(measured, live)
  }

  @last_delay = measured.delay
}

// Nothing is getting through, so the first thing that does should be the safety readings.
pub fn Budget.drop_out(edit self) {
  if @before_dropout is none { @before_dropout = @current }
  @cut_to(@safety)
}

// Goes back to the whole budget from before a dropout, unless the radio has a long queue. A link
// that has come back narrow is cut by its first measurements, like any other. Holding some of the
// budget back instead would wear it down, if the dropouts are frequent.
fn Budget.resume_unless_queued(edit self, queue: Duration) {
  if queue <= long_delay and @before_dropout.take() is some(was) { @current = max(@current, was) }
}

pub fn Budget.reconnect(edit self, has_rebooted: Bool) {
  if @before_dropout is none { return }
  (@growth, @usual_loss, @delay_at_cut) = (growth_after_dropout, 0, none)

  // A queue can outlast a dropout, though not a reboot.
  @resume_unless_queued(if has_rebooted { 0s } else { @last_delay })
}
