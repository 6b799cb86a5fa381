// A simulated drive: the car, and a radio whose capacity follows the hills of a route.
import random
import ./car { Car }
import ./percent { Percent }
import ./plan { BytesPerSecond }
import ./readings { Readings }
import ./wire { Uptime }

// Like a real radio, it queues this much and then drops packets.
const radio_buffer_bytes = 1024

pub type Leg = stretch(capacity: BytesPerSecond, seconds: Int) | reboot

// A route repeats forever.
pub type Route { legs: List<Leg> }

pub Route is Shown {
  fn text(self) -> Text {
    @legs
      .map(leg => match leg {
        :stretch(capacity, seconds) => "{capacity}:{seconds}s"
        :reboot => "reboot"
      })
      .join(",")
  }
}

pub Route is FromText {
  misfit = "must be like 2000:20s,300:10s,0:5s,reboot"

  fn read(text: Str) -> Route? {
    var legs = List<Leg>()
    for word in text.split(',') { legs.push(try read_leg(word)) }
    if legs.all(leg => leg is :reboot) { none } else { Route { legs } }
  }
}

fn read_leg(text: Str) -> Leg? {
  if text == "reboot" { return :reboot }
  (capacity, some(length)) = text.cut(':') else return none
  seconds = try (try length.strip_suffix("s")).to_int()
  if seconds < 1 { return none }
  :stretch(try BytesPerSecond.of(try capacity.to_int()), seconds)
}

pub data Conditions { route: Route, noise: Percent = 0, log_length: Duration = 1h }

pub type Drive {
  list: Readings,
  conditions: Conditions,
  rng: random.Rng,
  pub readonly car: Car,
  capacity: BytesPerSecond = 0,
  now: Duration = 0s,
  pub readonly booted_at: Duration = 0s,
  next_leg: Size = 0,
  leg_ends: Duration = 0s,
  queue: Deque<List<u8>> = Deque(),
  queued_bytes: Int = 0,
  airtime: Int = 0,  // in thousandths of a byte
}

fn boot_car(list: Readings, conditions: Conditions, edit rng: random.Rng) -> Car {
  Car.new(list, u32(rng.below(1 << 32)), conditions.log_length)
}

// Every `now` that's passed to a Drive is the time since this call.
pub fn Drive.new(list: Readings, conditions: Conditions, seed: u64) -> Drive {
  var rng = random.new(seed)
  first_car = boot_car(list, conditions, edit rng)
  var drive = Drive { list, conditions, rng, car: first_car }
  drive.follow_route(0s)
  drive
}

fn Drive.empty_radio(edit self) { (@queue, @queued_bytes, @airtime) = (Deque(), 0, 0) }

fn Drive.reboot(edit self, now: Duration) {
  @car = boot_car(@list, @conditions, edit @rng)
  @booted_at = now
  @empty_radio()
}

fn Drive.follow_route(edit self, now: Duration) {
  while now >= @leg_ends {
    leg = @conditions.route.legs[@next_leg]
    @next_leg = (@next_leg + 1) % @conditions.route.legs.size
    match leg {
      :stretch(capacity, seconds) => {
        @capacity = capacity
        @leg_ends += Duration.from_seconds(seconds)
      }
      :reboot => @reboot(now)
    }
  }

  if (now - @booted_at).ms() > wire.max_uptime { @reboot(now) }
}

fn Drive.is_garbled(edit self) -> Bool { @rng.below(100) < @conditions.noise }

fn Drive.transmit(edit self, frame: wire.Frame) {
  packet = frame.encode()
  if @queued_bytes + packet.size > radio_buffer_bytes { return }
  @queued_bytes += packet.size
  @queue.push_back(packet)
}

// Passes a datagram from the van to the car. Returns true if the car heard a request.
pub fn Drive.hear(edit self, datagram: [u8], now: Duration) -> Bool {
  @follow_route(now)
  if @capacity == 0 or @is_garbled() { return false }
  request = wire.decode_request(datagram) else return false
  @transmit(@car.hear(request, Uptime((now - @booted_at).ms())))
  true
}

fn Drive.use_airtime(edit self, edit arrived: List<List<u8>>) {
  while @queue.first() is some(next) and next.size * 1000 <= @airtime {
    packet = @queue.pop_front() else panic("the queue has a first packet")
    @airtime -= packet.size * 1000
    @queued_bytes -= packet.size
    if not @is_garbled() { arrived.push(packet) }
  }
}

// Returns the datagrams that have reached the van since the last call.
pub fn Drive.advance(edit self, now: Duration) -> List<List<u8>> {
  @follow_route(now)
  @airtime += @capacity * (now - @now).ms()
  @now = now

  // The radio sends while the car is handing it frames, so a fast one isn't limited by its queue.
  var arrived = List<List<u8>>()
  @use_airtime(edit arrived)
  for frame in @car.advance(Uptime((now - @booted_at).ms())) {
    @transmit(frame)
    @use_airtime(edit arrived)
  }

  // Behind a hill the radio still transmits, but nobody hears it. Idle airtime can't be saved up.
  if @capacity == 0 or @queue.is_empty() { @empty_radio() }
  arrived
}
