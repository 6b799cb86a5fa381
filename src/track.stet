// One reading's samples from one boot, each of which is received, missing or lost.
import ./gaps { Gaps, Number, number_limit }

pub type Fate = received | missing | lost

pub type Track {
  pub readonly gaps: Gaps,
  pub readonly lost: Int,

  // What has happened in this boot. The car's log has dropped the samples before `cutoff`.
  arrived: ProofOnly<List<Int>> = proof_only([]),
  pub readonly cutoff: Number = 0,
}
  claim every number in 0..number_limit { @gaps.lacks(number) == (@fate(number) is :missing) }
  claim @lost == @count(:lost, number_limit)

// This goes by what has happened, and not by the gaps or the count that it's a check on.
pub spec fn Track.fate(self, number: Int) -> Fate { @fate_by(@cutoff, number) }

spec fn Track.fate_by(self, cutoff: Int, number: Int) -> Fate {
  if @arrived.has(number) { return :received }
  if number < cutoff { :lost } else { :missing }
}

// How many of the first `taken` samples have this fate.
pub spec fn Track.count(self, fate: Fate, taken: Int) -> Int {
  range_list(0, taken).count(number => @fate(number) == fate)
}

pub fn Track.new() -> Track {
  claim every number in 0..number_limit { result.fate(number) is :missing }

  Track { gaps: Gaps.new(), lost: 0 }
}

// Returns true if the sample was missing.
pub fn Track.receive(edit self, number: u32) -> Bool {
  claim result == ((old self).fate(number) is :missing)
  claim every other in 0..number_limit {
    @fate(other) == if result and other == number { Fate.received } else { (old self).fate(other) }
  }

  is_new = @gaps.fill(number)
  if is_new { @arrived = proof_only(@arrived + [Int(number)]) }
  is_new
}

pub fn Track.give_up_before(edit self, oldest: Number) {
  claim every number in 0..number_limit {
    was = (old self).fate(number)
    @fate(number) == if was is :missing and number < oldest { Fate.lost } else { was }
  }

  proof losses_add_up(self, oldest, number_limit)
  @lost += @gaps.give_up_before(oldest)
  @cutoff = max(@cutoff, oldest)
}

pub fn Track.missing(self, taken: Number) -> Int {
  claim result == @count(:missing, taken)

  @gaps.missing(taken)
}

// All that's lost, and all of the first `taken` samples that never came, even those that are too
// late to have a number.
pub spec fn Track.unreceived(self, taken: Int) -> Int {
  @count(:lost, number_limit)
    + @count(:missing, min(taken, number_limit))
    + max(0, taken - number_limit)
}

// Counts what's lost if the car's log is gone, after it had taken this many samples.
pub fn Track.lost_if_over(self, taken: Int) -> Int {
  require taken >= 0
  claim result == @unreceived(taken)

  numbered = min(taken, number_limit)
  @lost + @missing(numbered) + (taken - numbered)
}

// Moving the cutoff up to `oldest` loses as many samples as the gaps have before it.
proof fn losses_add_up(track: Track, oldest: Number, taken: Number) {
  claim range_list(0, taken)
      .count(number => track.fate_by(max(track.cutoff, oldest), number) == :lost)
    == track.count(:lost, taken) + track.gaps.lacked_before(min(oldest, taken))

  if taken > 0 { losses_add_up(track, oldest, taken - 1) }
}
