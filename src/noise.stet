// Estimates how much of what the link loses is random, and would be lost at any rate.
//
// A second's loss only counts as noise if the link had room for all that the car sent in it. That's
// known once a later second has got as much through.
import ./meter { Measurement }
import ./percent { Percent }

// The estimate averages about this many seconds, or this few once it's in doubt.
const max_weight = 15
const doubtful_weight = 2

// A second waits for this many later ones to show that it had room.
const max_waiting = 15

// No more than this is put down to noise, since an overfull link would hide behind it.
pub const most = 40

pub type Noise {
  hundredths: Int,  // of a percent
  weight: Size = 1,
  waiting: List<Measurement> = [],
  seconds_unchecked: Size = 0,
}

// The first guess counts for as much as one second.
pub fn Noise.new(guess: Percent) -> Noise { Noise { hundredths: guess * 100 } }

pub fn Noise.percent(self) -> Percent { min(@hundredths / 100, most) }

// Lets the next few seconds outweigh all that came before.
pub fn Noise.doubt(edit self) { @weight = min(@weight, doubtful_weight) }

fn Noise.count(edit self, loss: Percent) {
  @hundredths = (@hundredths * @weight + loss * 100) / (@weight + 1)
  (@weight, @seconds_unchecked) = (min(@weight + 1, max_weight), 0)
}

// Notes a second with no queue. `has_room` says that it's already known to have had room.
pub fn Noise.note(edit self, measured: Measurement, has_room: Bool) {
  @seconds_unchecked += 1
  for earlier in replace(edit @waiting, []) {
    if earlier.offered <= measured.through { @count(earlier.loss) } else { @waiting.push(earlier) }
  }

  if measured.offered > 0 {
    if has_room { @count(measured.loss) } else { @waiting.push(measured) }
  }

  if @waiting.size > max_waiting { _ = @waiting.remove(0) }

  // A link that has become overfull never shows room, so an old estimate mustn't excuse it for
  // good.
  if @seconds_unchecked > max_waiting { @hundredths -= @hundredths / 10 }
}
