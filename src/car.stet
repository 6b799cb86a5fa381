// The car's end of the protocol, with made-up values. It stands in for a real car's firmware.
import math { tau }
import random
import ./plan { Plan }
import ./readings { Rate, Reading, Readings }
import ./wire { Frame, Request, Sample, SampleId, Source, Status, Ticket, Uptime }

// The car batches what it sends, so that frames aren't mostly overhead.
pub const tick = 100ms

// A van that's been unheard for this long can't ask the car to slow down.
const lease_ms = 10_000

// Each sample earns its rate times its period, and is sent if that makes up this much.
const credit_per_sample = 1_000_000

type Channel { next_number: u32 = 0, credit: Int = credit_per_sample - 1 }

pub type Car {
  list: Readings,
  pub readonly boot: u32,
  log_ms: Size,
  pub readonly plan: Plan,
  channels: List<Channel>,
  rng: random.Rng,
  obeyed: Ticket? = none,
  obeyed_at: Uptime = 0,
  wanted: Deque<SampleId> = Deque(),
  history_credit: Int = 0,  // in thousandths of a byte
  ticked_at: Uptime = 0,
  sent: Size = 0,
}

// A car that has just booted sends nothing until it's asked. Its log goes back `log_length`.
pub fn Car.new(list: Readings, boot: u32, log_length: Duration) -> Car {
  Car {
    list,
    boot,
    log_ms: log_length.ms(),
    plan: Plan { rates: List.filled(list.size, Rate(0)), history: 0 },
    channels: List.filled(list.size, Channel {}),
    rng: random.new(boot),
  }
}

// These are the names in demo/readings.csv.
fn typical_value(name: Str) -> F64 {
  match name {
    "pack_voltage" => 133.0
    "pack_current" | "motor_current" => 12.0
    "cell_voltage_min" => 3.6
    "cell_voltages" | "tire_pressures" => 3.7
    "speed" => 82.0
    "array_power" => 940.0
    else => 40.0
  }
}

// The value depends only on the sample's time, so the simulated log takes no memory.
pub fn value_of(reading: Reading, number: u32) -> List<u8> {
  seconds = F64(reading.uptime_of(number)) / 1000.0
  largest = (1 << (8 * reading.bytes - 1)) - 1
  var value = List<u8>()
  for index in 0..reading.count {
    swing = 1.0 + 0.02 * (tau * seconds / 40.0 + F64(index + reading.name.size)).sin()
    scaled = typical_value(reading.name) * swing * F64(10.pow(reading.decimals))

    // Like a real sensor, it reads full scale when it's out of range.
    value.extend(u32(scaled.to_int_clamped(0, largest)).be_bytes()[4 - reading.bytes..])
  }

  value
}

fn Car.oldest_logged(self, uptime: Uptime) -> Uptime { max(0, uptime - @log_ms) }

// Obeys the request if it should, and returns the status that answers it.
pub fn Car.hear(edit self, request: Request, uptime: Uptime) -> Frame {
  ticket = request.ticket
  list_id = wire.list_id(@list)
  is_old = @obeyed is some(last) and last.run == ticket.run and last.number >= ticket.number
  if request.list_id == list_id and request.plan.rates.size == @list.size and not is_old {
    (@obeyed, @obeyed_at, @plan) = (ticket, uptime, request.plan)
    @wanted = Deque()
    for id in request.wanted { @wanted.push_back(id) }
  }

  status = Status { ticket, list_id, oldest: @oldest_logged(uptime) }
  Frame { boot: @boot, uptime, sent: @sent, body: :status(status) }
}

fn Car.fall_back_to_safety(edit self) {
  for i, reading in @list { @plan.rates[i] = min(@plan.rates[i], reading.min_rate) }
  @wanted = Deque()
}

fn Car.take_live_samples(edit self, uptime: Uptime) -> List<Sample> {
  var samples = List<Sample>()
  for i, reading in @list {
    edit channel = @channels[i]
    while reading.uptime_of(channel.next_number) <= uptime {
      number = channel.next_number
      channel.next_number += 1
      channel.credit += min(@plan.rates[i] * reading.fresh_ms, credit_per_sample)
      if channel.credit >= credit_per_sample {
        channel.credit -= credit_per_sample
        samples.push(Sample {
          id: SampleId { reading: u8(i), number },
          value: value_of(reading, number),
        })
      }
    }
  }

  // A full radio drops what comes last, which mustn't be a safety reading, or always the same one.
  var places = List.filled_by(@list.size, i => i)
  @rng.shuffle(edit places)
  samples.sort_by(sample => (not @list[sample.id.reading].is_safety(), places[sample.id.reading]))
  samples
}

fn Car.has_logged(self, id: SampleId, uptime: Uptime) -> Bool {
  @list.get(id.reading) is some(reading)
    and @oldest_logged(uptime) <= reading.uptime_of(id.number) <= uptime
}

fn Car.take_wanted_samples(edit self, uptime: Uptime) -> List<Sample> {
  @history_credit += @plan.history * (uptime - @ticked_at)
  var samples = List<Sample>()
  while @wanted.first() is some(id) {
    if @has_logged(id, uptime) {
      reading = @list[id.reading]
      if @history_credit < reading.size() * 1000 { return samples }
      @history_credit -= reading.size() * 1000
      samples.push(Sample { id, value: value_of(reading, id.number) })
    }

    _ = @wanted.pop_front()
  }

  // Credit isn't saved up while there's nothing to send, or it would come out as a burst.
  @history_credit = 0
  samples
}

fn Car.pack(edit self, source: Source, take samples: List<Sample>, uptime: Uptime) -> List<Frame> {
  var frames = List<Frame>(), batch = List<Sample>(), batch_bytes = 0
  for sample in take samples {
    size = @list[sample.id.reading].size()
    if batch_bytes + size > wire.max_sample_bytes {
      frames.push(Frame { boot: @boot, uptime, sent: @sent, body: :samples(source, batch) })
      (batch, batch_bytes) = ([], 0)
    }

    batch.push(sample)
    batch_bytes += size
    @sent += size
  }

  if not batch.is_empty() {
    frames.push(Frame { boot: @boot, uptime, sent: @sent, body: :samples(source, batch) })
  }

  frames
}

// Returns the frames that have come due since the last call.
pub fn Car.advance(edit self, uptime: Uptime) -> List<Frame> {
  if uptime - @obeyed_at > lease_ms { @fall_back_to_safety() }
  live = @take_live_samples(uptime)
  recovered = @take_wanted_samples(uptime)
  @ticked_at = uptime
  live_frames = @pack(:live, live, uptime)
  live_frames + @pack(:recovered, recovered, uptime)
}
