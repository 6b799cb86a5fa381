// Puts a tuner and a simulated drive in a closed loop, with no sockets between them.
import ../car
import ../display
import ../drive { Conditions, Drive, Route }
import ../instant { Instant }
import ../percent { Percent }
import ../plan { Focus }
import ../readings { Readings }
import ../recovery { Tally }
import ../tuner { Record, Tuner, request_interval }
import ../wire { Frame }
import ./radios { Backlog, Bottleneck, Mischief }

const demo_text: Str = embed "../../demo/readings.csv"

// Its safety minimums cost 21 B/s, and its full rates 476 B/s.
pub fn demo_list() -> Readings {
  readings.parse(demo_text) catch e { panic("{e.message}") }
}

// The place in the demo's list of the safety reading that most tests follow.
pub const pack_voltage = 0

// The place of its largest reading. That one's full rate is 2 Hz, which costs 154 B/s.
pub const cell_voltages = 10

// How many microseconds too long each of the car's seconds is. PROTOCOL.md sets the limits.
pub type Drift = Int where -1000 <= it <= 1000

pub data Chase {
  tuner: Tuner,
  drive: Drive,
  start: MonotonicTime,
  drift: Drift,
  elapsed: Duration = 0s,
  records: List<Record> = [],
  bottleneck: Bottleneck? = none,
  backlog: Backlog? = none,
  max_request: Int = wire.max_datagram_bytes,  // The radio drops any that's longer.
  fixed_boot: u32? = none,                     // The car gives this number to every boot.
}

pub fn Chase.new(
  route: Str,
  noise: Percent = 0,
  log_length: Duration = 1h,
  seed: u64 = 1,
  drift: Drift = 0,
  list: Readings = demo_list(),
  focus: Focus = none,
) -> Chase {
  start = Clock.monotonic()
  conditions = Conditions { route: Route.read(route) else panic("a bad route"), noise, log_length }
  state = Tuner.new(list, 1, start, focus: focus)
  Chase { tuner: state, drive: Drive.new(list, conditions, seed), start, drift }
}

pub fn Chase.now(self) -> MonotonicTime { @start + @elapsed }

fn Chase.hear(edit self, datagram: [u8]) {
  @records.append(@tuner.hear(datagram, Instant { time: @now(), date: Moment.epoch() + @elapsed }))
}

// The drive runs on the car's clock.
pub fn Chase.drive_time(self) -> Duration { @elapsed * 1_000_000 / (1_000_000 + @drift) }

pub fn Chase.van_time(self, drive_time: Duration) -> MonotonicTime {
  @start + drive_time * (1_000_000 + @drift) / 1_000_000
}

pub fn Chase.transmissions(edit self) -> List<List<u8>> {
  datagrams = @drive.advance(@drive_time())
  boot = @fixed_boot else return datagrams
  datagrams.map(datagram => {
    frame = wire.decode_frame(datagram, @tuner.list) else panic("the car's frames are valid")
    Frame { ..frame, boot }.encode()
  })
}

pub fn Chase.listen(edit self) {
  @elapsed += car.tick
  var datagrams = @transmissions()
  if edit @bottleneck is some(radio) { datagrams = radio.pass(datagrams) }
  if edit @backlog is some(radio) { datagrams = radio.pass(datagrams, @elapsed) }
  for datagram in datagrams { @hear(datagram) }
}

pub fn Chase.step(edit self) {
  if @elapsed.ms() % request_interval.ms() == 0 {
    datagram = @tuner.next_request(@now()).encode()
    if datagram.size <= @max_request { _ = @drive.hear(datagram, @drive_time()) }
  }

  @listen()
}

pub fn Chase.run_to(edit self, end: Duration) {
  while @elapsed < end { @step() }
}

// This works from the bytes on the air, and in floats, to share nothing with the planner.
pub fn check_request(datagram: [u8], list: Readings, budget: Int) {
  request = wire.decode_request(datagram) else panic("the tuner's requests are valid")
  var total = F64(request.plan.history), has_shortfall = false, has_other = total > 0.0
  for i, rate in request.plan.rates {
    total += F64(rate) / 1000.0 * F64(5 + list[i].bytes * list[i].count)
    if rate < list[i].min_rate { has_shortfall = true }
    if rate > list[i].min_rate { has_other = true }
  }

  expect total <= F64(budget) + 1e-9 and not (has_shortfall and has_other)
  expect request.wanted.is_empty() or request.plan.history > 0
}

// Like `step`, but the datagrams cross this network, and each request is checked as it leaves.
pub fn Chase.step_through(edit self, edit network: Mischief) {
  (elapsed, now) = (@elapsed, @now())
  if elapsed.ms() % request_interval.ms() == 0 {
    request = @tuner.next_request(now).encode()
    check_request(request, @tuner.list, @tuner.budget.current)
    network.send(request, true, elapsed)
  }

  for datagram in @transmissions() { network.send(datagram, false, elapsed) }
  for flight in network.arrivals(elapsed) {
    if flight.to_car {
      _ = @drive.hear(flight.datagram, @drive_time())
    } else {
      @hear(flight.datagram)
    }
  }

  @elapsed += car.tick
}

pub data Stretch { mean_budget: Int, worst_voltage_age: Duration }

// Runs on, and sums up that stretch of the drive.
pub fn Chase.watch_to(edit self, end: Duration) -> Stretch {
  var total = 0, steps = 0, oldest = 0s
  while @elapsed < end {
    @step()
    (total, steps) = (total + @tuner.budget.current, steps + 1)
    oldest = max(oldest, @age(pack_voltage))
  }

  Stretch { mean_budget: total / steps, worst_voltage_age: oldest }
}

pub fn Chase.age(self, reading: Size) -> Duration {
  @now() - (@tuner.board.values[reading]?.taken_at else @start)
}

pub fn Chase.screen(self) -> Text { display.live_screen(@tuner, @now()) }

pub fn Chase.has_full_rates(self) -> Bool { @drive.car.plan.rates == plan.full_rates(@tuner.list) }

pub fn Chase.total(self) -> Tally {
  tallies = List.filled_by(@tuner.list.size, i => @tuner.tally(i, @now()))
  Tally {
    gaps: tallies.sum(each => each.gaps),
    missing: tallies.sum(each => each.missing),
    lost: tallies.sum(each => each.lost),
  }
}

// Counts the samples that one boot took before this uptime, and that the tuner never passed on.
pub fn Chase.unrecorded(self, boot: u32, reading: Size, uptime: Duration) -> Int {
  period = 1ms * @tuner.list[reading].fresh_ms
  recorded = @records.count(record => {
    id = record.sample.id
    record.boot == boot and id.reading == reading and period * id.number < uptime
  })

  max(uptime, 0s).round_up(period) / period - recorded
}

pub fn Chase.has_repeated_records(self) -> Bool {
  Set.of(@records.map(record => (record.boot, record.sample.id))).size < @records.size
}
