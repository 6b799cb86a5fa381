// Groups the samples that break one limit in one boot into excursions, in any order of arrival.
part excursion_rules

import ./readings { PeriodMs, Side }

// Samples that are this close together are in the same excursion.
const max_pause_ms = 10_000

// A sample that breaks the limit. `value` is its worst number, which is at `position`, from 0.
pub data Breach { number: u32, taken_at: Moment, value: Int, position: Size }

pub data Excursion { first: Breach, last: Breach, worst: Breach, samples: Size }

// `all` is in the order of the samples' numbers.
pub type Excursions {
  pub readonly side: Side,
  pub readonly period: PeriodMs,
  pub readonly all: List<Excursion> = [],

  // Every sample that has been added.
  pub readonly added: ProofOnly<List<Breach>> = proof_only([]),
}
  claim are_separate(@all, @period)
  claim every breach in @added {
    any each in @all { each.spans(breach.number) }
  }
  claim every each in @all { each.sums_up(@added, @side) }
  claim every each in @all { each.is_unbroken(@added, @period) }
  claim every each in @all {
    each.samples == @added.count(breach => each.spans(breach.number))
  }

pub fn Excursions.new(side: Side, period: PeriodMs) -> Excursions {
  claim result.side == side and result.period == period and result.added.is_empty()

  Excursions { side, period }
}

// The later sample is too long after the earlier one to follow it in an excursion.
fn are_apart(period: PeriodMs, earlier: u32, later: u32) -> Bool {
  steps = Int(later) - earlier
  steps > 1 and steps * period > max_pause_ms
}

fn is_worse(side: Side, a: Breach, b: Breach) -> Bool {
  side.is_beyond(a.value, b.value) or (a.value == b.value and a.number < b.number)
}

fn join(side: Side, a: Excursion, b: Excursion) -> Excursion {
  Excursion {
    first: if b.first.number < a.first.number { b.first } else { a.first },
    last: if b.last.number > a.last.number { b.last } else { a.last },
    worst: if is_worse(side, b.worst, a.worst) { b.worst } else { a.worst },
    samples: a.samples + b.samples,
  }
}

// Returns true if the sample starts a new excursion. One that's added again changes nothing but the
// count of samples.
pub fn Excursions.add(edit self, breach: Breach) -> Bool {
  claim @added == old @added + [breach] and not @all.is_empty()
  claim result == (@all.size > old @all.size)

  @added = proof_only(@added + [breach])
  (period, number) = (@period, breach.number)
  alone = Excursion { first: breach, last: breach, worst: breach, samples: 1 }
  at = @all.partition_point(each => are_apart(period, each.last.number, number))
  if at == @all.size or are_apart(period, number, @all[at].first.number) {
    @all.insert(at, alone)
    return true
  }

  @all[at] = join(@side, @all[at], alone)
  if at + 1 < @all.size and not are_apart(period, number, @all[at + 1].first.number) {
    next = @all.remove(at + 1)
    @all[at] = join(@side, @all[at], next)
  }

  false
}

// All the excursions, as if they were one.
pub fn Excursions.whole(self) -> Excursion? {
  var whole = try @all.first()
  for each in @all[1..] { whole = join(@side, whole, each) }
  whole
}
