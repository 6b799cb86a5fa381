// Keeps account of the car's history, and chooses which missed samples to ask for.
import ./gaps { Gaps, Number, number_limit }
import ./plan { BytesPerSecond }
import ./readings { Reading, Readings }
import ./track { Fate, Track }
import ./wire { SampleId, Uptime }

// A sample that's newer than this may still be on its way.
const settling_ms = 1000

// A sample isn't asked for again until this many later requests have gone out.
const requests_in_flight = 2

// This keeps a request to about one network packet.
const max_wanted = 1000

pub data Tally { gaps: Size, missing: Int, lost: Int }

// What an earlier run of the tuner still lacked from one boot of the car, for each reading.
pub data Past { boot: u32, gaps: List<Gaps> }

pub type Recovery {
  pub readonly list: Readings,
  pub readonly tracks: List<Track>,
  in_flight: Deque<Set<SampleId>> = Deque(),
}
  claim @tracks.size == @list.size

pub fn Recovery.new(list: Readings) -> Recovery {
  Recovery { list, tracks: List.filled(list.size, Track.new(Gaps.new(), 0)) }
}

pub fn Recovery.resume(edit self, past: Past) {
  require past.gaps.size == @tracks.size

  @tracks = past.gaps.map(lacked => Track.new(lacked, 0))
}

fn taken_before(reading: Reading, uptime: Uptime) -> Number {
  claim every number in 0..number_limit {
    (number < result) == (number * reading.fresh_ms < uptime)
  }

  uptime.ceil_div(reading.fresh_ms)
}

fn settled(uptime: Uptime) -> Uptime { max(0, uptime - settling_ms) }

// Returns true if the sample was missing.
pub fn Recovery.receive(edit self, id: SampleId) -> Bool { @tracks[id.reading].receive(id.number) }

// The car's log now only goes back to `oldest`.
pub fn Recovery.expire(edit self, oldest: Uptime, uptime: Uptime) {
  claim every i, each in @tracks {
    has_expired((old @tracks)[i], each, @list[i], min(oldest, uptime - 1000))
  }

  for i, reading in @list {
    @tracks[i].give_up_before(taken_before(reading, min(oldest, settled(uptime))))
  }
}

// Just the samples that were missing from before this uptime are now lost.
spec fn has_expired(before: Track, after: Track, reading: Reading, uptime: Int) -> Bool {
  after.lost_earlier == before.lost_earlier and every number in 0..number_limit {
    was = before.fate(number)
    after.fate(number)
      == if was is :missing and number * reading.fresh_ms < uptime { Fate.lost } else { was }
  }
}

// The car rebooted once its clock had reached `lasted`, and its log is gone.
pub fn Recovery.start_over(edit self, lasted: Uptime) {
  claim every i, each in @tracks {
    each.is_blank() and each.lost_earlier == lost_by_reboot((old @tracks)[i], @list[i], lasted)
  }

  for i, reading in @list {
    edit each = @tracks[i]
    each = Track.new(Gaps.new(), each.lost + each.missing(lasted / reading.fresh_ms + 1))
  }

  @in_flight = Deque()
}

// All that was lost already, and all that the boot took and that's still missing.
pub spec fn lost_by_reboot(account: Track, reading: Reading, lasted: Int) -> Int {
  account.lost + account.count(:missing, lasted / reading.fresh_ms + 1)
}

// The counts are exact, but for the last second's samples, which may be on their way.
pub spec fn Tally.is_true_of(self, account: Track, reading: Reading, uptime: Int) -> Bool {
  due = max(0, uptime - 1000).ceil_div(reading.fresh_ms)
  @gaps == account.gaps.runs_before(due)
    and @missing == account.count(:missing, due)
    and @lost == account.lost_earlier + account.count(:lost, number_limit)
}

pub fn Recovery.tally(self, reading: Size, uptime: Uptime) -> Tally {
  require reading < @list.size
  claim result.is_true_of(@tracks[reading], @list[reading], uptime)

  account = @tracks[reading]
  taken = taken_before(@list[reading], settled(uptime))
  Tally { gaps: account.gaps.runs(taken), missing: account.missing(taken), lost: account.lost }
}

// Safety readings come first, then the more important ones, and within each the newest samples.
fn Recovery.most_wanted(self, uptime: Uptime, allowance: BytesPerSecond) -> List<SampleId> {
  var order = List.filled_by(@list.size, i => i), wanted = List<SampleId>(), bytes = 0
  order.sort_by(i => (not @list[i].is_safety(), -@list[i].importance))
  for i in order {
    taken = taken_before(@list[i], settled(uptime))
    for span in reverse @tracks[i].gaps.spans {
      for number in reverse span.from..min(span.to, taken) {
        if bytes >= allowance or wanted.size == max_wanted { return wanted }
        id = SampleId { reading: u8(i), number: u32(number) }
        if @in_flight.any(asked => asked.has(id)) { continue }
        wanted.push(id)
        bytes += @list[i].size()
      }
    }
  }

  wanted
}

// Chooses the samples for one request, which are enough to fill a second at this allowance. The
// last may not fit in that second, but it's the allowance that sets the car's pace.
pub fn Recovery.choose(edit self, uptime: Uptime, allowance: BytesPerSecond) -> List<SampleId> {
  wanted = @most_wanted(uptime, allowance)

  // The car only saves up for a sample that's larger than the allowance while it's still wanted, so
  // the next request has to name that one again.
  @in_flight.push_back(Set.of(wanted.filter(id => @list[id.reading].size() <= allowance)))
  if @in_flight.size > requests_in_flight { _ = @in_flight.pop_front() }
  wanted
}
