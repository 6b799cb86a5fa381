// The car sends a 50-byte frame every 100 ms. `trip` says how long each takes, or none if it's
// lost.
fn measure(frames: Size, trip: fn(Int) -> Duration?) -> List<Measurement> {
  start = Clock.monotonic()
  var meter = Meter.new(), measurements = List<Measurement>()
  for i in 0..=frames {
    taken = trip(i) else continue
    if meter.note(i * 100, i * 50, 50, start + 100ms * i + taken) is some(measurement) {
      measurements.push(measurement)
    }
  }

  measurements
}

const clear = Measurement { offered: 500, through: 500, loss: 0, delay: 0s }

test "a steady link has no queue, however slow its trip is" {
  expect measure(20, _ => 3s) == [clear, clear]
}

test "lost frames count as loss" {
  expect measure(10, i => if i % 2 == 0 { 0s } else { none })
    == [Measurement { offered: 500, through: 250, loss: 50, delay: 0s }]
}

test "a link that carries half as much shows its capacity and its queue" {
  measurements = measure(20, i => 100ms * max(0, i - 10))
  expect measurements.last() == Measurement { offered: 250, through: 250, loss: 0, delay: 600ms }
}

test "a longer trip stops counting as a queue once it's the usual one" {
  measurements = measure(500, i => if i <= 20 { 0s } else { 2s })
  expect measurements[10].delay == 2s and measurements.last() == clear
}

test "duplicates and overtaken frames don't add to what got through" {
  now = Clock.monotonic()
  var meter = Meter.new()
  for sent in [100, 50, 150, 150, 150] { _ = meter.note(0, sent, 50, now) }
  expect meter.note(1000, 200, 50, now + 1s)?.through == 100
}

test "the largest total that a frame can give is measured" {
  now = Clock.monotonic()
  var meter = Meter.new()
  _ = meter.note(0, 0, 0, now)
  expect meter.note(2000, 1 << 56, 0, now + 2s)?.offered == 1 << 55
}
