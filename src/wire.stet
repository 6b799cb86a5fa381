// The messages between the van and the car, as PROTOCOL.md describes them.
must only panic explicitly

import crc
import cursor { Cursor }
import leb128
import ./plan { BytesPerSecond, Plan }
import ./readings { Rate, Readings }

// A sample's number still fits in 32 bits after this long at the fastest rate.
pub const max_uptime = 400 * 24 * 3600 * 1000

// A frame's first fields and its checksum leave this much of a 255-byte radio packet for samples.
pub const max_sample_bytes = 230

// This is the most that UDP can carry.
pub const max_datagram_bytes = 65_536

// Milliseconds since the car booted.
pub type Uptime = Int where 0 <= it <= max_uptime

pub data SampleId { reading: u8, number: u32 }
pub data Sample { id: SampleId, value: List<u8> }
pub type Source = live | recovered

// A status repeats its request's ticket, which shows that it isn't an old one.
pub data Ticket { run: u32, number: Size }

pub data Request { ticket: Ticket, list_id: u32, plan: Plan, wanted: List<SampleId> }
pub data Status { ticket: Ticket, list_id: u32, oldest: Uptime }
pub type Body = status(Status) | samples(Source, List<Sample>)
pub data Frame { boot: u32, uptime: Uptime, sent: Size, body: Body }

data Malformed {}

// This covers only what both ends have to agree on, so the crew can change a reading's importance
// or minimum without touching the car.
pub fn list_id(list: Readings) -> u32 {
  var id = u32(0)
  for each in list {
    id = crc.crc32(id, "{each.name},{each.bytes},{each.count},{each.decimals},{each.fresh_ms}\n")
  }

  id
}

fn sealed(take message: List<u8>) -> List<u8> {
  message.put_be32(crc.crc32(0, message))
  message
}

fn unsealed(datagram: [u8]) -> [u8] {
  end = datagram.size - 4
  if end < 0 or datagram.be32(end) != crc.crc32(0, datagram[..end]) { fail Malformed {} }
  datagram[..end]
}

fn put_ticket(edit out: List<u8>, ticket: Ticket) {
  out.put_be32(ticket.run)
  leb128.put(edit out, u64(ticket.number))
}

fn read_ticket(edit input: Cursor) -> Ticket {
  Ticket { run: input.be32(), number: input.varint_size() }
}

fn read_uptime(edit input: Cursor) -> Uptime {
  Uptime.of(input.varint_size()) else fail Malformed {}
}

type Key = Int where 0 <= it < 1 << 40

fn put_wanted(edit out: List<u8>, edit previous: Key, id: SampleId) {
  key: Key = (Int(id.reading) << 32) + id.number
  leb128.put_zigzag(edit out, key - previous)
  previous = key
}

// The most that a wanted sample adds to a request.
pub const max_wanted_bytes = 6

// How many of these samples, from the first, add no more than `room` bytes to a request.
pub fn count_that_fit(wanted: [SampleId], room: Size) -> Size {
  var out = List<u8>(), previous: Key = 0
  for at, id in wanted {
    put_wanted(edit out, edit previous, id)
    if out.size > room { return at }
  }

  wanted.size
}

pub fn Request.encode(self) -> List<u8> {
  var out: List<u8> = ['R']
  put_ticket(edit out, @ticket)
  out.put_be32(@list_id)
  leb128.put(edit out, u64(@plan.history))
  leb128.put(edit out, u64(@plan.rates.size))
  for rate in @plan.rates { leb128.put(edit out, u64(rate)) }

  var previous: Key = 0
  for id in @wanted { put_wanted(edit out, edit previous, id) }
  sealed(out)
}

fn read_request(message: [u8]) -> Request {
  var input = cursor.new(message)
  if input.u8() != 'R' { fail Malformed {} }
  ticket = read_ticket(edit input)
  id = input.be32()
  history = BytesPerSecond.of(input.varint_size()) else fail Malformed {}
  var rates = List<Rate>()
  for _ in 0..input.varint_size() {
    rates.push(Rate.of(input.varint_size()) else fail Malformed {})
  }

  var wanted = List<SampleId>(), key: Key = 0
  while not input.is_at_end() {
    sum = input.zigzag_varint().checked_add(key) else fail Malformed {}
    key = Key.of(sum) else fail Malformed {}
    wanted.push(SampleId { reading: u8(key >> 32), number: u32.wrap(key) })
  }

  Request { ticket, list_id: id, plan: Plan { rates, history }, wanted }
}

// Returns none for a datagram that's damaged, or isn't a request.
pub fn decode_request(datagram: [u8]) -> Request? {
  read_request(unsealed(datagram)) catch _ { none }
}

table kind_of(body: Body) -> u8 {
  :status(_)              => 'S'
  :samples(:live, _)      => 'L'
  :samples(:recovered, _) => 'H'
}

pub fn Frame.encode(self) -> List<u8> {
  var out: List<u8> = [kind_of(@body)]
  out.put_be32(@boot)
  leb128.put(edit out, u64(@uptime))
  leb128.put(edit out, u64(@sent))
  match @body {
    :status(status) => {
      put_ticket(edit out, status.ticket)
      out.put_be32(status.list_id)
      leb128.put(edit out, u64(status.oldest))
    }
    :samples(_, samples) => for sample in samples {
      out.push(sample.id.reading)
      out.put_be32(sample.id.number)
      out.extend(sample.value)
    }
  }

  sealed(out)
}

fn read_samples(edit input: Cursor, list: Readings, uptime: Uptime) -> List<Sample> {
  var samples = List<Sample>()
  while not input.is_at_end() {
    id = SampleId { reading: input.u8(), number: input.be32() }
    reading = list.get(id.reading) else fail Malformed {}

    // A sample from the future would keep every true one off the display.
    if reading.uptime_of(id.number) > uptime { fail Malformed {} }
    samples.push(Sample { id, value: input.bytes(reading.bytes * reading.count) })
  }

  samples
}

fn read_frame(message: [u8], list: Readings) -> Frame {
  var input = cursor.new(message)
  (kind, boot) = (input.u8(), input.be32())
  uptime = read_uptime(edit input)
  sent = input.varint_size()
  body: Body = match kind {
    'S' => :status(Status {
      ticket: read_ticket(edit input),
      list_id: input.be32(),
      oldest: read_uptime(edit input),
    })
    'L' => :samples(:live, read_samples(edit input, list, uptime))
    'H' => :samples(:recovered, read_samples(edit input, list, uptime))
    else => fail Malformed {}
  }

  if not input.is_at_end() or (body is :status(status) and status.oldest > uptime) {
    fail Malformed {}
  }

  Frame { boot, uptime, sent, body }
}

// Returns none for a datagram that's damaged, or isn't a frame about these readings.
pub fn decode_frame(datagram: [u8], list: Readings) -> Frame? {
  read_frame(unsealed(datagram), list) catch _ { none }
}
