// How the budget follows a link that fades, is noisy or keeps dropping out.
import random
import ../helpers/chase { Chase, cell_voltages, pack_voltage }
import ../helpers/radios { Bottleneck }
import ../percent { Percent }
import ../plan
import ../readings { Reading, Readings }

// The car takes a sample of each at the same moment, once a second.
fn alike_readings(size: Int, count: readings.Count, min_rate: readings.Rate = 0) -> Readings {
  List.filled_by(size, i => Reading { name: "r{i}", bytes: 2, count, fresh_ms: 1000, min_rate })
}

// The car gets to its full rates within a minute, and keeps them for nine tenths of the next two.
// Noise takes thousands of samples in that time, so most have to be fetched for so few to be
// missing.
fn Chase.expect_full_service(edit self) {
  start = @elapsed
  while not @has_full_rates() and @elapsed < start + 60s { @step() }
  expect @has_full_rates()
  @run_to(start + 60s)
  var steps_kept = 0
  for _ in 0..1200 {
    @step()
    if @has_full_rates() { steps_kept += 1 }
  }

  expect steps_kept >= 1080 and @total().missing < 500
}

// The mean age of the safety readings over three minutes, in several drives.
fn mean_safety_age(route: Str, noise: Percent, bottleneck: Int?) -> Duration {
  var total = 0s, count = 0
  for seed in 0..12 {
    var chase = Chase.new(route, noise: noise, seed: u64(seed))
    if bottleneck is some(capacity) {
      chase.bottleneck = Bottleneck { capacity: capacity + 3 * seed, noise: 0, rng: random.new(0) }
    }

    chase.run_to(10s)
    while chase.elapsed < 190s {
      chase.step()
      for reading in 0..4 { (total, count) = (total + chase.age(reading), count + 1) }
    }
  }

  total / count
}

// After 40 good seconds, the link is off and on by turns.
fn patchy_chase(off: Int, on: Int, capacity: Int = 3000, noise: Percent = 0) -> Chase {
  Chase.new("{capacity}:40s{",0:{off}s,{capacity}:{on}s".repeat(30)}", noise: noise)
}

// Returns in how many of its 30 good spells the car was sending every reading at its full rate.
fn Chase.count_full_spells(edit self, off: Int, on: Int) -> Int {
  var full_spells = 0
  for spell in 0..30 {
    @run_to(40s + 1s * (spell * (off + on) + off + 1))
    var is_full = false
    for _ in 10..on * 10 {
      @step()
      if @has_full_rates() { is_full = true }
    }

    if is_full { full_spells += 1 }
  }

  full_spells
}

test "the budget follows the link down a hill and up again" {
  var chase = Chase.new("3000:20s,400:60s,3000:99s")
  chase.run_to(30s)

  // Frames' own fields take about 170 B/s.
  fade = chase.watch_to(80s)
  expect 150 < fade.mean_budget < 280 and fade.worst_voltage_age < 1.5s
  chase.run_to(95s)
  expect chase.tuner.plan.rates == plan.full_rates(chase.tuner.list)
}

test "safety readings stay fresh on a link that can carry little else" {
  var chase = Chase.new("3000:20s,120:999s")
  chase.run_to(60s)
  expect chase.watch_to(200s).worst_voltage_age < 3s
}

test "the last of many readings gets through a radio that can't hold them all at once" {
  var chase = Chase.new("1500:999s", list: alike_readings(200, 1))
  chase.run_to(120s)
  expect chase.age(199) < 20s
}

test "readings that are alike get like shares of the link, wherever they are in the list" {
  (size, count) = each((8, 100), (40, 20), (256, 1))
  list = alike_readings(size, count, min_rate: each(0, 1000))
  var chase = Chase.new(each("1500:999s", "3000:999s"), list: list)
  chase.run_to(200s)
  var arrived = List.filled(size, 0)
  for record in chase.records {
    if record.source is :live { arrived[record.sample.id.reading] += 1 }
  }

  expect arrived.all(samples => 2 * samples * size > arrived.sum())
}

test "random loss doesn't make the budget collapse" {
  var chase = Chase.new("3000:999s", noise: 10)
  chase.run_to(20s)
  expect chase.watch_to(120s).mean_budget > 476
}

test "a wide link that loses a third of its packets at random still gets the full rates" {
  var chase = Chase.new("3000:200s", noise: each(30, 40))
  chase.run_to(120s)
  expect chase.tuner.plan.rates == plan.full_rates(chase.tuner.list)
  expect chase.records.size > 5000
}

test "a wide link gives full rates and fetches gaps, at any steady noise up to 40%" {
  noise = each(0, 10, 20, 25, 30, 35, 40)
  var chase = Chase.new("3000:999s", noise: noise, seed: u64(each(0..8)))
  chase.expect_full_service()
}

test "a wide link gives full rates and fetches gaps, even if the noise begins later" {
  var chase = Chase.new("3000:999s")
  chase.run_to(60s)
  rng = random.new(u64(each(0..4)))
  chase.bottleneck = Bottleneck { capacity: 3000, noise: each(20, 30, 40), rng }
  chase.run_to(70s)
  chase.expect_full_service()
}

test "an overfull link cuts the budget, with or without a queue, and with or without noise" {
  (capacity, has_queue) = (each(200, 450), each(true, false))
  (noise_before, noise) = each((0, 0), (20, 20), (40, 40), (0, 40), (40, 0))
  seed = u64(each(0..2))
  var chase = Chase.new("3000:60s,{if has_queue { capacity } else { 3000 }}:999s", seed: seed)
  chase.bottleneck = Bottleneck { capacity: 3000, noise: noise_before, rng: random.new(seed) }
  chase.run_to(60s)
  if edit chase.bottleneck is some(radio) {
    (radio.capacity, radio.noise) = (if has_queue { 3000 } else { capacity }, noise)
  }

  chase.run_to(90s)
  expect chase.watch_to(210s).mean_budget < capacity
}

test "putting up with noise doesn't make the safety readings older on a narrow or fading link" {
  // Each row has the age that it gives if all loss of over 35% is taken for overflow. To measure
  // that again, set `clear_noise` in budget.stet to 100, and run
  // `stet eval src/chases/fades.tests 'mean_safety_age("120:999s", 0, none)'` with its values.
  // The budget's other rules have changed since these were taken, so they come out within 5%.
  (route, noise, bottleneck, cautious_age): (Str, Percent, Int?, Duration) = each(
    ("120:999s", 0, none, 1171ms),
    ("120:999s", 20, none, 1406ms),
    ("200:999s", 40, none, 1843ms),
    ("400:999s", 0, none, 426ms),
    ("400:999s", 30, none, 1192ms),
    ("3000:20s,120:999s", 0, none, 2113ms),
    ("3000:30s,300:30s", 0, none, 714ms),
    ("3000:30s,300:30s", 30, none, 1129ms),
    ("3000:999s", 0, 200, 484ms),
    ("3000:999s", 0, 400, 373ms),
    ("3000:999s", 30, 200, 1224ms),
  )

  expect mean_safety_age(route, noise, bottleneck) <= cautious_age * 11 / 10
}

test "a wide link that drops out for 4 seconds in every 9 keeps its full rates, and its history" {
  var chase = patchy_chase(4, 5)
  expect chase.count_full_spells(4, 5) >= 27
  expect chase.age(cell_voltages) < 1s
    and chase.tuner.tally(pack_voltage, chase.now()).missing < 5 * 5
}

test "however often a wide link drops out, nine in ten of its good spells have the full rates" {
  off = each(2, 3, 4, 12)

  // It takes two requests to restore the rates, so the shortest spells have none to spare for
  // noise.
  (on, noise): (Int, Percent) = each((2, 0), (3, 0), (5, 0), (5, 10), (8, 10))
  var chase = patchy_chase(off, on, each(1500, 3000), noise)
  expect chase.count_full_spells(off, on) >= 27
}

test "a link that comes back narrow gets its cut, even if it goes on dropping out" {
  (capacity, off, on) = (each(150, 300, 450), each(4, 12), each(5, 999))
  var chase = Chase.new("3000:40s{",0:{off}s,{capacity}:{on}s".repeat(30)}")
  chase.run_to(40s + 1s * (2 * off + 15))
  expect chase.tuner.budget.current < capacity

  // It overshoots now and then, to probe for more.
  expect chase.watch_to(200s).mean_budget < capacity * 2 / 3
}
