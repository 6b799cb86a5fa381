// Radios and networks that a chase can put between the car and the van.
import random

// A radio with no queue. It drops what it has no room for, and then `noise` percent of the rest.
pub data Bottleneck { capacity: Int, noise: Int, rng: random.Rng, room: Int = 255 }

// Returns those of one tick's datagrams that get through.
pub fn Bottleneck.pass(edit self, take datagrams: List<List<u8>>) -> List<List<u8>> {
  @room = min(@room + @capacity / 10, max(@capacity / 10, 255))
  var passed = List<List<u8>>()
  for datagram in take datagrams {
    if datagram.size > @room { continue }
    @room -= datagram.size
    if @rng.below(100) >= @noise { passed.push(datagram) }
  }

  passed
}

// A radio with a long queue, which it keeps while it can't send. Each frame then takes `trip`.
pub data Backlog {
  capacity: Int,
  buffer: Int = 2048,
  trip: Duration = 0s,
  queue: Deque<List<u8>> = Deque(),
  airtime: Int = 0,  // in tenths of a byte
  flights: Deque<(Duration, List<u8>)> = Deque(),
}

fn Backlog.queued_bytes(self) -> Int { @queue.map(datagram => datagram.size).sum() }

// How long a frame would have to wait now.
pub fn Backlog.wait(self) -> Duration { 1s * @queued_bytes() / @capacity }

// Takes one tick's datagrams, and returns those that arrive in it.
pub fn Backlog.pass(edit self, take datagrams: List<List<u8>>, now: Duration) -> List<List<u8>> {
  for datagram in take datagrams {
    if @queued_bytes() + datagram.size <= @buffer { @queue.push_back(datagram) }
  }

  @airtime += @capacity
  while @queue.first() is some(next) and next.size * 10 <= @airtime {
    @airtime -= next.size * 10
    @flights.push_back((now + @trip, @queue.pop_front() else panic("it has a first")))
  }

  if @queue.is_empty() { @airtime = 0 }
  var arrived = List<List<u8>>()
  while @flights.first() is some((arrives, _)) and arrives <= now {
    arrived.push((@flights.pop_front() else panic("it has a first")).1)
  }

  arrived
}

pub data Flight { arrives: Duration, to_car: Bool, datagram: List<u8> }

// A network that loses, repeats and reorders datagrams, and holds some of them for many seconds.
pub data Mischief { rng: random.Rng, flights: List<Flight> = [] }

pub fn Mischief.send(edit self, datagram: [u8], to_car: Bool, now: Duration) {
  for _ in 0..[0, 1, 1, 1, 1, 1, 1, 2][@rng.below(8)] {
    delay = if @rng.below(6) == 0 { 100ms * @rng.below(120) } else { 0s }
    @flights.push(Flight { arrives: now + delay, to_car, datagram })
  }
}

pub fn Mischief.arrivals(edit self, now: Duration) -> List<Flight> {
  arrived = @flights.filter(flight => flight.arrives <= now)
  @flights.retain(flight => flight.arrives > now)
  arrived
}
