// The terms of the claims about history.
part of recovery

// Just the samples that were missing from before this uptime are now lost.
spec fn has_expired(before: Track, after: Track, reading: Reading, uptime: Int) -> Bool {
  every number in 0..number_limit {
    was = before.fate(number)
    after.fate(number)
      == if was is :missing and number * reading.fresh_ms < uptime { Fate.lost } else { was }
  }
}

// The counts are exact, but for the last second's samples, which may be on their way.
pub spec fn Tally.is_true_of(
  self,
  track: Track,
  reading: Reading,
  uptime: Int,
  lost_earlier: Int,
) -> Bool {
  due = max(0, uptime - 1000).ceil_div(reading.fresh_ms)
  @gaps == track.gaps.runs_before(due)
    and @missing == track.count(:missing, due)
    and @lost == lost_earlier + track.count(:lost, number_limit)
}

// The sample is missing, and has had a second to arrive.
pub spec fn Recovery.is_due(self, id: SampleId, uptime: Int) -> Bool {
  id.reading < @list.size
    and @tracks[id.reading].fate(id.number) is :missing
    and Int(id.number) * @list[id.reading].fresh_ms < uptime - 1000
}

// It's due, and the last two requests didn't leave it on its way.
pub spec fn Recovery.is_needed(self, id: SampleId, uptime: Int) -> Bool {
  @is_due(id, uptime) and not any asked in @in_flight { asked.has(id) }
}

// Any safety reading ranks above any other, and then importance decides.
pub spec fn rank(list: [Reading], reading: Int) -> Int {
  listed = list.get(reading) else return 0
  if listed.min_rate > 0 { 100 + listed.importance } else { listed.importance }
}

pub spec fn is_more_urgent(list: [Reading], a: SampleId, b: SampleId) -> Bool {
  rank(list, a.reading) > rank(list, b.reading) or (a.reading == b.reading and a.number > b.number)
}

spec fn sample_bytes(list: [Reading], reading: Int) -> Int {
  if list.get(reading) is some(listed) { plan.air_size(listed) } else { 0 }
}

pub spec fn air_bytes(list: [Reading], ids: [SampleId]) -> Int {
  ids.sum(id => sample_bytes(list, id.reading))
}

// Every sample starts within a second at this allowance, so there are none without one.
pub spec fn keeps_to(list: [Reading], wanted: [SampleId], allowance: Int) -> Bool {
  wanted.size <= 1000
    and if wanted.last() is some(last) {
      air_bytes(list, wanted) - sample_bytes(list, last.reading) < allowance and allowance > 0
    }
}

// None is there twice, or comes after one that's less urgent.
pub spec fn is_in_order(list: [Reading], wanted: [SampleId]) -> Bool {
  every j in 0..wanted.size {
    every i in 0..j {
      wanted[i] != wanted[j] and not is_more_urgent(list, wanted[j], wanted[i])
    }
  }
}

// Only samples that are needed are wanted. One is left out only if the request is full or has to be
// short, and has nothing that's less urgent.
pub spec fn Recovery.is_best_choice(
  self,
  wanted: [SampleId],
  uptime: Int,
  allowance: Int,
  is_short: Bool,
) -> Bool {
  (every id in wanted { @is_needed(id, uptime) }) and every other: SampleId {
    if @is_needed(other, uptime) and not wanted.has(other) {
      (is_short or wanted.size == 1000 or air_bytes(@list, wanted) >= allowance)
        and every id in wanted { not is_more_urgent(@list, other, id) }
    }
  }
}

// These are just the reading's needed samples from this number up, in order.
spec fn Recovery.has_found(self, found: [SampleId], reading: Int, uptime: Int, from: Int) -> Bool {
  is_in_order(@list, found)
    and (every id in found {
      id.reading == reading and id.number >= from and @is_needed(id, uptime)
    })
    and every id: SampleId {
      if id.reading == reading and id.number >= from and @is_needed(id, uptime) { found.has(id) }
    }
}
