// The tuner's main rules, against a simulated drive. More such tests are in src/chases, by topic.
import random
import ./car
import ./helpers/chase { Chase, Drift, cell_voltages, check_request, demo_list, pack_voltage }
import ./helpers/radios { Mischief }
import ./helpers/screen { row }

fn Chase.changes(self) -> List<Change> { @tuner.events.map(event => event.change) }

test "on a good link every reading soon meets its target, with the car's own value" {
  var chase = Chase.new("3000:99s")
  chase.run_to(20s)
  for i, reading in chase.tuner.list {
    value = chase.tuner.board.values[i] else panic("{reading.name} has no value")
    expect chase.age(i).ms() <= reading.fresh_ms
    expect value.bytes == car.value_of(reading, value.number)
  }
}

test "values age through a dropout, and come back after it" {
  var chase = Chase.new("3000:20s,0:30s,3000:99s")
  chase.run_to(49s)
  expect chase.tuner.link.state is :down and chase.age(pack_voltage) >= 29s
  expect chase.tuner.plan == Plan { rates: plan.min_rates(chase.tuner.list), history: 0 }
  chase.run_to(52s)
  expect chase.age(pack_voltage) < 1s
    and chase.changes() == [:connected, :dropped_out, :reconnected]
}

test "a rebooted car gets its rates back" {
  var chase = Chase.new(each("3000:20s,reboot,3000:99s", "3000:15s,0:5s,reboot,3000:99s"))
  chase.run_to(14s)
  chosen = copy chase.drive.car.plan.rates
  expect chosen == plan.full_rates(chase.tuner.list)
  chase.run_to(20s)
  expect chase.drive.car.plan.rates.all(rate => rate == 0)
  chase.run_to(21.5s)
  expect chase.drive.car.plan.rates == chosen and chase.changes().last() == :rebooted
  expect chase.age(pack_voltage) < 1s and chase.tuner.board.values[pack_voltage]?.boot == 2
}

const repeat_warning =
  "WARNING: the car rebooted without a new boot number, so its samples aren't used\n"

test "a car that reboots and keeps its boot number is warned of" {
  var chase = Chase { ..Chase.new("3000:40s,reboot,3000:999s"), fixed_boot: 7 }
  chase.run_to(45s)
  expect chase.screen().starts_with(repeat_warning) and not chase.screen().contains("LINK UP")
}

test "a repeated number is warned of until a new one is heard, however long the car was unheard" {
  (lasted, unheard) = (each(3, 40), each(0, 2, 60))
  dropout = if unheard == 0 { "" } else { "0:{unheard}s," }
  var chase = Chase.new("3000:{lasted}s,reboot,{dropout}3000:70s,reboot,3000:999s")
  chase.fixed_boot = 7
  chase.run_to(1s * lasted)
  (saved, back_at) = (chase.records.size, 1s * (lasted + unheard))
  for seconds in 5..70 {
    chase.run_to(back_at + 1s * seconds)
    expect chase.screen().starts_with(repeat_warning) and chase.records.size == saved
    expect chase.age(pack_voltage) >= chase.elapsed - 1s * lasted
  }

  // None of it can be fetched now, so it isn't MISSING.
  voltage = row(chase.screen(), "pack_voltage")
  expect voltage.has_no_gaps() and voltage.lost != "-"

  chase.run_to(back_at + 70s)
  chase.fixed_boot = 8
  chase.run_to(back_at + 75s)
  expect chase.screen().starts_with("LINK UP") and chase.age(pack_voltage) < 1.5s
  expect chase.tuner.tally(pack_voltage, chase.now()).lost >= (unheard + 70) * 5
}

test "the number of a boot before the last is warned of, if its uptime has gone back" {
  var chase = Chase.new("3000:20s,reboot")
  for (boot, end) in [(7, 19.9s), (8, 39.9s), (7, 45s)] {
    expect not chase.screen().contains(repeat_warning)
    chase.fixed_boot = u32(boot)
    chase.run_to(end)
  }

  expect chase.screen().starts_with(repeat_warning)
}

test "late, repeated and reordered frames never look like a repeated boot number" (
  seed: u64,
  drift: Drift,
) {
  route = "3000:15s,150:15s,0:20s,3000:10s,reboot,3000:3s,reboot"
  var chase = Chase.new(route, seed: seed, drift: drift)
  var network = Mischief { rng: random.new(seed) }
  while chase.elapsed < 80s {
    chase.step_through(edit network)
    expect not chase.screen().contains(repeat_warning)
  }
}

test "late, repeated and reordered frames never end the warning of a repeated number" (seed: u64) {
  var chase = Chase { ..Chase.new("3000:15s,reboot,3000:999s", seed: seed), fixed_boot: 7 }
  var network = Mischief { rng: random.new(seed) }, saved: Size? = none
  while chase.elapsed < 60s {
    chase.step_through(edit network)
    is_warned = chase.screen().starts_with(repeat_warning)
    if is_warned and saved is none { saved = chase.records.size }
    if saved is some(size) { expect is_warned and chase.records.size == size }
  }

  expect saved is not none
}

test "the rules hold on a network that loses, repeats and reorders, through reboots" (
  seed: u64,
  drift: Drift,
) {
  route = "3000:14s,reboot,150:6s,0:4s,3000:8s,reboot,3000:2s,reboot"
  var chase = Chase.new(route, seed: seed, drift: drift)
  var network = Mischief { rng: random.new(seed) }
  var boot_times = Map<u32, Duration>(), boot_ids = Map<Int, u32>()
  var newest = List.filled(chase.tuner.list.size, -1s)
  list = demo_list()
  while chase.elapsed < 50s {
    chase.step_through(edit network)
    boot_times[chase.drive.car.boot] = chase.drive.booted_at
    if chase.tuner.link.boot is some(boot) { boot_ids[boot.order] = boot.id }

    // By the simulation's own clock, no value goes back in time or looks fresher than it is.
    for i, shown in chase.tuner.board.values {
      value = shown else continue
      truly_taken = boot_times[boot_ids[value.boot]] + 1ms * value.number * list[i].fresh_ms
      expect truly_taken >= newest[i] and value.taken_at <= chase.van_time(truly_taken)
      newest[i] = truly_taken
    }
  }

  expect newest[pack_voltage] > 34s and not chase.has_repeated_records()

  // All that's unrecorded from one boot's start to the next one's is shown as lost.
  for i in 0..list.size {
    var wiped = 0
    for order in 1..boot_ids.size {
      (boot, next) = (boot_ids[order], boot_ids[order + 1])
      wiped += chase.unrecorded(boot, i, boot_times[next] - boot_times[boot])
    }

    expect chase.tuner.tally(i, chase.now()).lost >= wiped
  }
}

test "the simulated car breaks one of the demo's limits within a minute" {
  var chase = Chase.new("3000:999s")
  chase.run_to(45s)
  expect chase.screen().contains("\nALARM: cell_temp_max above 40.5, worst 40.7, count 2")
  expect chase.tuner.alarms().size == 1
}

test "limits change no request, and needn't match the car's list" {
  unlimited: Readings = demo_list().map(reading => Reading { ..reading, low: none, high: none })
  var plain = Chase.new("3000:10s,200:10s,0:5s", list: unlimited), limited = copy plain
  limited.tuner = Tuner.new(demo_list(), 1, limited.start)
  for second in 1..60 {
    plain.run_to(1s * second)
    limited.run_to(1s * second)
    expect limited.tuner.next_request(limited.now()) == plain.tuner.next_request(plain.now())
  }

  expect limited.tuner.alarms().size == 1
}

test "every request keeps the focus and the minimums, through fades, dropouts and reboots" (
  seed: u64,
) {
  route = "3000:14s,reboot,400:10s,100:6s,0:4s,3000:8s,reboot"
  var chase = Chase.new(route, seed: seed, focus: cell_voltages)
  var network = Mischief { rng: random.new(seed) }
  while chase.elapsed < 60s {
    for _ in 0..10 { chase.step_through(edit network) }
    request = chase.tuner.next_request(chase.now())
    budget = chase.tuner.budget.current
    check_request(request.encode(), chase.tuner.list, budget)
    expect request.plan.rates[cell_voltages] == ((budget - 21) * 1000 / 77).clamp(0, 2000)
  }
}

test "on a link that can't carry everything, a focused reading's samples all arrive live" {
  var chase = Chase.new("500:999s", focus: cell_voltages)
  chase.run_to(125s)
  arrived = chase.records.count(record => {
    id = record.sample.id
    record.source is :live and id.reading == cell_voltages and 60 <= id.number < 240
  })

  expect arrived == 180 and not chase.has_full_rates()
}

test "safety readings stay fresh on a link that's too narrow for the focus" {
  var chase = Chase.new("3000:20s,120:999s", focus: each(0..=cell_voltages))
  chase.run_to(60s)
  expect chase.watch_to(200s).worst_voltage_age < 3s
}

test "the focus's line comes before the warning that the minimums don't fit" {
  var chase = Chase.new("3000:20s,40:999s", focus: cell_voltages)
  while chase.tuner.budget.current >= 21 and chase.elapsed < 200s { chase.step() }
  expect chase.screen().contains("for history\nFocus: cell_voltages\nWARNING: the budget can't")
}
