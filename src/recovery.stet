// Keeps track of the current boot's history, and chooses which missed samples to ask for.
part recovery_rules

import ./gaps { Number, number_limit }
import ./plan { BytesPerSecond }
import ./readings { Reading, Readings }
import ./track { Fate, Track }
import ./wire { SampleId, Uptime }

// A sample that's newer than this may still be on its way.
const settling_ms = 1000

// A sample isn't asked for again until this many later requests have gone out.
const requests_in_flight = 2

// This keeps a request to about one network packet.
const max_wanted = 1000

pub data Tally { gaps: Size, missing: Int, lost: Int }

pub type Recovery {
  pub readonly list: Readings,
  pub readonly tracks: List<Track>,
  in_flight: Deque<Set<SampleId>> = Deque(),
}
  claim @tracks.size == @list.size and @in_flight.size <= requests_in_flight

// It carries on from these tracks, which are one boot's.
pub fn Recovery.new(list: Readings, take tracks: List<Track>) -> Recovery {
  require tracks.size == list.size

  Recovery { list, tracks }
}

fn taken_before(reading: Reading, uptime: Uptime) -> Number {
  claim every number in 0..number_limit {
    (number < result) == (number * reading.fresh_ms < uptime)
  }

  uptime.ceil_div(reading.fresh_ms)
}

fn settled(uptime: Uptime) -> Uptime { max(0, uptime - settling_ms) }

// Returns true if the sample was missing.
pub fn Recovery.receive(edit self, id: SampleId) -> Bool { @tracks[id.reading].receive(id.number) }

// The car's log now only goes back to `oldest`.
pub fn Recovery.expire(edit self, oldest: Uptime, uptime: Uptime) {
  claim every i, each in @tracks {
    has_expired((old @tracks)[i], each, @list[i], min(oldest, uptime - 1000))
  }

  for i, reading in @list {
    @tracks[i].give_up_before(taken_before(reading, min(oldest, settled(uptime))))
  }
}

pub fn Recovery.tally(self, reading: Size, uptime: Uptime, lost_earlier: Int = 0) -> Tally {
  require reading < @list.size
  claim result.is_true_of(@tracks[reading], @list[reading], uptime, lost_earlier)

  track = @tracks[reading]
  taken = taken_before(@list[reading], settled(uptime))
  Tally {
    gaps: track.gaps.runs(taken),
    missing: track.missing(taken),
    lost: lost_earlier + track.lost,
  }
}

// Returns up to `limit` of one reading's samples, newest first.
fn Recovery.newest_needed(self, reading: u8, uptime: Uptime, limit: Size) -> List<SampleId> {
  require reading < @list.size
  claim result.size <= limit and is_in_order(@list, result)
  claim every id in result { id.reading == reading and @is_needed(id, uptime) }
  claim every other: SampleId {
    if other.reading == reading and @is_needed(other, uptime) and not result.has(other) {
      result.size == limit and every id in result { id.number > other.number }
    }
  }

  taken = taken_before(@list[reading], settled(uptime))
  spans = @tracks[reading].gaps.spans
  var found = List<SampleId>()
  for at, span in reverse spans {
    invariant @has_found(
      found,
      reading,
      uptime,
      if at < spans.size { spans[at].from } else { number_limit },
    )

    if span.from >= taken { continue }
    for number in reverse span.from..min(span.to, taken) {
      invariant @has_found(found, reading, uptime, number)

      if found.size == limit { return found }
      id = SampleId { reading, number: u32(number) }
      if not @in_flight.any(asked => asked.has(id)) { found.push(id) }
    }
  }

  found
}

// Safety readings come first, and then the more important ones.
fn by_urgency(list: Readings) -> List<u8> {
  claim every reading: u8 { result.has(reading) == (reading < list.size) }
  claim every j, reading in result {
    reading < list.size and every i in 0..j {
      result[i] != reading and rank(list, result[i]) >= rank(list, reading)
    }
  }

  var order = List.filled_by(list.size, i => u8(i))
  order.sort_by(i => (not list[i].is_safety(), -list[i].importance))
  order
}

fn Recovery.most_wanted(self, uptime: Uptime, allowance: BytesPerSecond) -> List<SampleId> {
  claim keeps_to(@list, result, allowance) and is_in_order(@list, result)
  claim @is_best_choice(result, uptime, allowance, is_short: false)

  order = by_urgency(@list)
  var wanted = List<SampleId>(), bytes = 0
  for at, reading in order {
    invariant bytes == air_bytes(@list, wanted)
    invariant keeps_to(@list, wanted, allowance)
    invariant every id in wanted { @is_needed(id, uptime) and order[..at].has(id.reading) }
    invariant every other: SampleId {
      if order[..at].has(other.reading) and @is_needed(other, uptime) and not wanted.has(other) {
        (wanted.size == 1000 or bytes >= allowance)
          and every id in wanted { not is_more_urgent(@list, other, id) }
      }
    }

    // If the loop stops here, no reading that's left outranks one that's been done.
    prove every other: u8 {
      if other < @list.size and not order[..at].has(other) {
        rank(@list, other) <= rank(@list, reading)
      }
    }

    if bytes >= allowance or wanted.size == max_wanted { break }
    size = @list[reading].size()
    room = min((allowance - bytes).ceil_div(size), max_wanted - wanted.size)
    found = @newest_needed(reading, uptime, room)
    prove air_bytes(@list, found) == found.size * size
    bytes += found.size * size
    wanted.append(found)
  }

  wanted
}

// Chooses the samples for one request, which are enough to fill a second at this allowance. The
// last may not fit in that second, but it's the allowance that sets the car's pace. If the
// request only has `room` for so many bytes of them, the least urgent are left out.
pub fn Recovery.choose(
  edit self,
  uptime: Uptime,
  allowance: BytesPerSecond,
  room: Size? = none,
) -> List<SampleId> {
  claim keeps_to(@list, result, allowance) and is_in_order(@list, result)
  claim (old self).is_best_choice(result, uptime, allowance, is_short: room is not none)

  // A sample is only taken to be on its way if this request or the last one wanted it, and had the
  // allowance to send it.
  claim every i, asked in @in_flight {
    if i == @in_flight.size - 1 {
      every id in asked {
        result.has(id) and sample_bytes(@list, id.reading) <= allowance
      }
    } else {
      (old @in_flight).last() is some(last) and identical(asked, last)
    }
  }

  var wanted = @most_wanted(uptime, allowance)
  if room is some(bytes) { wanted.truncate(wire.count_that_fit(wanted, bytes)) }

  // The car only saves up for a sample that's larger than the allowance while it's still wanted, so
  // the next request has to name that one again.
  @in_flight.push_back(Set.of(wanted.filter(id => @list[id.reading].size() <= allowance)))
  if @in_flight.size > requests_in_flight { _ = @in_flight.pop_front() }
  wanted
}
