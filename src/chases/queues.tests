// Telling a queue in the radio from a trip that has become longer.
import ../helpers/chase { Chase, pack_voltage }
import ../helpers/radios { Backlog }
import ../percent { Percent }

// Runs on, and returns the median age of the pack's voltage.
fn Chase.median_age_to(edit self, end: Duration) -> Duration {
  var ages = List<Duration>()
  while @elapsed < end {
    @step()
    ages.push(@age(pack_voltage))
  }

  ages.sorted()[ages.size / 2]
}

// The ticks that six drives spend at the full rates, after their trips get 280 ms longer.
fn ticks_at_full_rates(route: Str, noise: Percent) -> Int {
  var ticks = 0
  for seed in 0..6 {
    var chase = Chase.new(route, noise: noise, seed: u64(seed))
    chase.run_to(40s + 700ms * seed)
    chase.backlog = Backlog { capacity: 100_000, trip: 280ms }
    while chase.elapsed < 160s {
      chase.step()
      if chase.has_full_rates() { ticks += 1 }
    }
  }

  ticks
}

test "a queue of 2,048 bytes on a link of 100 B/s is still shown after 50 seconds, and drains" {
  var chase = Chase.new("3000:999s")
  chase.run_to(20s)
  chase.backlog = Backlog { capacity: 100 }
  chase.run_to(70s)
  expect chase.age(pack_voltage) > 5s and chase.tuner.measured?.delay is some(delay) and delay > 5s
  expect chase.tuner.budget.current <= 21
  chase.run_to(180s)
  expect chase.median_age_to(240s) < 3s
}

test "while a long queue lasts it's shown, and the budget isn't raised past the safety minimums" {
  (capacity, buffer) = (each(50, 70, 85, 100, 150), each(1024, 2048, 4096))

  // The link may fade in a dropout, or drop out while the queue drains.
  var chase = Chase.new(each("3000:999s", "3000:20s,0:4s,3000:999s", "3000:60s,0:5s,3000:999s"))
  chase.run_to(20s)
  chase.backlog = Backlog { capacity, buffer }
  chase.run_to(35s)
  while chase.elapsed < 180s {
    before = chase.tuner.budget.current
    chase.step()
    radio = chase.backlog else panic("it was just set")
    if radio.wait() < 4s or chase.age(pack_voltage) < 5s { continue }
    expect chase.tuner.budget.current <= max(before, 21)
    if chase.tuner.measured is some(measured) { expect measured.delay > 1s }
  }

  if capacity >= 100 { expect chase.median_age_to(240s) < 3s }
}

test "a lasting rise of 280 ms costs no more than if every delay were forgotten in 30 seconds" {
  // To measure these figures again, take the `if` about `long_delay` out of Meter.close_window, and
  // run `stet eval src/chases/queues.tests 'ticks_at_full_rates("3000:999s", 0)'` for each row.
  (route, noise, forgetful_ticks): (Str, Percent, Int) = each(
    ("3000:999s", 0, 5055),
    ("3000:999s", 10, 3665),
    ("3000:999s", 30, 3035),
    ("3000:40s,0:5s,3000:999s", 10, 7035),
  )

  expect ticks_at_full_rates(route, noise) >= forgetful_ticks
}

test "the readings come back if the trip gets seconds longer for good, in a dropout or not" {
  var chase = Chase.new(each("3000:999s", "3000:40s,0:15s,3000:999s"), noise: each(0, 20))
  chase.run_to(42s)
  chase.backlog = Backlog { capacity: 100_000, trip: each(1.5s, 5s) }
  chase.run_to(180s)
  expect chase.has_full_rates() and chase.tuner.measured?.delay is some(delay) and delay <= 100ms
}

test "a slow clock doesn't look like a queue after a long dropout" {
  var chase = Chase.new("3000:99999s", drift: 1000)
  chase.run_to(20s)
  chase.elapsed += 1h
  _ = chase.transmissions()
  chase.run_to(1h + 25s)
  expect chase.has_full_rates() and chase.tuner.measured?.delay is some(delay) and delay <= 100ms
}
