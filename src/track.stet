// The account of one reading's samples, in which each is received, missing or lost.
import ./gaps { Gaps, Number, number_limit }

pub type Fate = received | missing | lost

pub type Track {
  pub readonly gaps: Gaps,
  pub readonly lost: Int,

  // What has happened in this boot, and how many samples were lost in earlier ones.
  lacked_at_start: ProofOnly<Gaps>,
  arrived: ProofOnly<List<Int>> = proof_only([]),
  cutoff: ProofOnly<Number> = proof_only(0),
  pub readonly lost_earlier: ProofOnly<Int>,
}
  claim every number in 0..number_limit { @gaps.lacks(number) == (@fate(number) is :missing) }
  claim @lost == @lost_earlier + @count(:lost, number_limit)

// This goes by what has happened, and not by the gaps or the count that it's a check on.
pub spec fn Track.fate(self, number: Int) -> Fate { @fate_by(@cutoff, number) }

spec fn Track.fate_by(self, cutoff: Int, number: Int) -> Fate {
  if @arrived.has(number) or not @lacked_at_start.lacks(number) { return :received }
  if number < cutoff { :lost } else { :missing }
}

// How many of the first `taken` samples have this fate.
pub spec fn Track.count(self, fate: Fate, taken: Int) -> Int {
  range_list(0, taken).count(number => @fate(number) == fate)
}

pub spec fn Track.is_blank(self) -> Bool {
  every number in 0..number_limit { @fate(number) is :missing }
}

pub fn Track.new(lacked: Gaps, lost_earlier: Int) -> Track {
  claim result.lost_earlier == lost_earlier
  claim every number in 0..number_limit {
    result.fate(number) == if lacked.lacks(number) { Fate.missing } else { Fate.received }
  }

  Track {
    gaps: lacked,
    lost: lost_earlier,
    lacked_at_start: proof_only(lacked),
    lost_earlier: proof_only(lost_earlier),
  }
}

// Returns true if the sample was missing.
pub fn Track.receive(edit self, number: u32) -> Bool {
  claim result == ((old self).fate(number) is :missing) and @lost_earlier == old @lost_earlier
  claim every other in 0..number_limit {
    @fate(other) == if result and other == number { Fate.received } else { (old self).fate(other) }
  }

  is_new = @gaps.fill(number)
  if is_new { @arrived = proof_only(@arrived + [Int(number)]) }
  is_new
}

pub fn Track.give_up_before(edit self, oldest: Number) {
  claim @lost_earlier == old @lost_earlier
  claim every number in 0..number_limit {
    was = (old self).fate(number)
    @fate(number) == if was is :missing and number < oldest { Fate.lost } else { was }
  }

  proof losses_add_up(self, oldest, number_limit)
  @lost += @gaps.give_up_before(oldest)
  @cutoff = proof_only(max(@cutoff, oldest))
}

pub fn Track.missing(self, taken: Number) -> Int {
  claim result == @count(:missing, taken)

  @gaps.missing(taken)
}

// Moving the cutoff up to `oldest` loses as many samples as the gaps have before it.
proof fn losses_add_up(account: Track, oldest: Number, taken: Number) {
  claim range_list(0, taken)
      .count(number => account.fate_by(max(account.cutoff, oldest), number) == :lost)
    == account.count(:lost, taken) + account.gaps.lacked_before(min(oldest, taken))

  if taken > 0 { losses_add_up(account, oldest, taken - 1) }
}
