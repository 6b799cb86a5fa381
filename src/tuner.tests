// The tuner's main rules, against a simulated drive. More such tests are in src/chases, by topic.
import random
import ./car
import ./helpers/chase { Chase, Drift, demo_list, pack_voltage }
import ./helpers/radios { Mischief }

fn Chase.changes(self) -> List<Change> { @tuner.events.map(event => event.change) }

test "on a good link every reading soon meets its target, with the car's own value" {
  var chase = Chase.new("3000:99s")
  chase.run_to(20s)
  for i, reading in chase.tuner.list {
    value = chase.tuner.board.values[i] else panic("{reading.name} has no value")
    expect chase.age(i).ms() <= reading.fresh_ms
    expect value.bytes == car.value_of(reading, value.number)
  }
}

test "values age through a dropout, and come back after it" {
  var chase = Chase.new("3000:20s,0:30s,3000:99s")
  chase.run_to(49s)
  expect chase.tuner.link.state is :down and chase.age(pack_voltage) >= 29s
  expect chase.tuner.plan == Plan { rates: plan.min_rates(chase.tuner.list), history: 0 }
  chase.run_to(52s)
  expect chase.age(pack_voltage) < 1s
    and chase.changes() == [:connected, :dropped_out, :reconnected]
}

test "a rebooted car gets its rates back" {
  var chase = Chase.new(each("3000:20s,reboot,3000:99s", "3000:15s,0:5s,reboot,3000:99s"))
  chase.run_to(14s)
  chosen = copy chase.drive.car.plan.rates
  expect chosen == plan.full_rates(chase.tuner.list)
  chase.run_to(20s)
  expect chase.drive.car.plan.rates.all(rate => rate == 0)
  chase.run_to(21.5s)
  expect chase.drive.car.plan.rates == chosen and chase.changes().last() == :rebooted
  expect chase.age(pack_voltage) < 1s and chase.tuner.board.values[pack_voltage]?.boot == 2
}

test "the rules hold on a network that loses, repeats and reorders, through reboots" (
  seed: u64,
  drift: Drift,
) {
  route = "3000:14s,reboot,150:6s,0:4s,3000:8s,reboot,3000:2s,reboot"
  var chase = Chase.new(route, seed: seed, drift: drift)
  var network = Mischief { rng: random.new(seed) }
  var boot_times = Map<u32, Duration>(), boot_ids = Map<Int, u32>()
  var newest = List.filled(chase.tuner.list.size, -1s)
  list = demo_list()
  while chase.elapsed < 50s {
    chase.step_through(edit network)
    boot_times[chase.drive.car.boot] = chase.drive.booted_at
    if chase.tuner.link.boot is some(boot) { boot_ids[boot.order] = boot.id }

    // By the simulation's own clock, no value goes back in time or looks fresher than it is.
    for i, shown in chase.tuner.board.values {
      value = shown else continue
      truly_taken = boot_times[boot_ids[value.boot]] + 1ms * value.number * list[i].fresh_ms
      expect truly_taken >= newest[i] and value.taken_at <= chase.van_time(truly_taken)
      newest[i] = truly_taken
    }
  }

  expect newest[pack_voltage] > 34s and not chase.has_repeated_records()

  // All that's unrecorded from one boot's start to the next one's is shown as lost.
  for i in 0..list.size {
    var wiped = 0
    for order in 1..boot_ids.size {
      (boot, next) = (boot_ids[order], boot_ids[order + 1])
      wiped += chase.unrecorded(boot, i, boot_times[next] - boot_times[boot])
    }

    expect chase.tuner.tally(i, chase.now()).lost >= wiped
  }
}

test "the simulated car breaks one of the demo's limits within a minute" {
  var chase = Chase.new("3000:999s")
  chase.run_to(45s)
  expect chase.screen().contains("\nALARM: cell_temp_max above 40.5, worst 40.7, count 2")
  expect chase.tuner.alarms().size == 1
}

test "limits change no request, and needn't match the car's list" {
  unlimited: Readings = demo_list().map(reading => Reading { ..reading, low: none, high: none })
  var plain = Chase.new("3000:10s,200:10s,0:5s", list: unlimited), limited = copy plain
  limited.tuner = Tuner.new(demo_list(), 1, limited.start)
  for second in 1..60 {
    plain.run_to(1s * second)
    limited.run_to(1s * second)
    expect limited.tuner.next_request(limited.now()) == plain.tuner.next_request(plain.now())
  }

  expect limited.tuner.alarms().size == 1
}
