// The tuner's main rules, against a simulated drive. More such tests are in src/chases, by topic.
import random
import ./car
import ./helpers/chase { Chase, Drift, cell_voltages, check_request, demo_list, pack_voltage }
import ./helpers/radios { Mischief }
import ./helpers/screen { row }

fn Chase.changes(self) -> List<Change> { @tuner.events.map(event => event.change) }

test "on a good link every reading soon meets its target, with the car's own value" {
  var chase = Chase.new("3000:99s")
  chase.run_to(20s)
  for i, reading in chase.tuner.list {
    value = chase.tuner.board.values[i] else panic("{reading.name} has no value")
    expect chase.age(i).ms() <= reading.fresh_ms
    expect value.bytes == car.value_of(reading, value.number)
  }
}

test "values age through a dropout, and come back after it" {
  var chase = Chase.new("3000:20s,0:30s,3000:99s")
  chase.run_to(49s)
  expect chase.tuner.link.state is :down and chase.age(pack_voltage) >= 29s
  expect chase.tuner.plan == Plan { rates: plan.min_rates(chase.tuner.list), history: 0 }
  chase.run_to(52s)
  expect chase.age(pack_voltage) < 1s
    and chase.changes() == [:connected, :dropped_out, :reconnected]
}

// No age is less than the true one, or more than `slack` above it.
fn Chase.check_ages(self, slack: Duration) {
  for i, shown in @tuner.board.values {
    value = shown else continue
    truly_taken = @van_time(1ms * value.number * @tuner.list[i].fresh_ms)
    expect truly_taken - slack <= value.taken_at <= truly_taken
  }
}

test "a car whose clock drifts doesn't make values look fresher, even if it stops answering" {
  var chase = Chase.new("3000:999s", drift: each(-1000, -30, 0, 30, 1000))
  while chase.elapsed < 60s {
    chase.step()
    chase.check_ages(25ms)
  }

  // The car hears no more requests, and goes on sending the safety readings.
  while chase.elapsed < 160s {
    chase.listen()
    chase.check_ages(210ms)
  }

  expect chase.age(pack_voltage) < 1.5s
}

test "battery readings are used after a dropout of any length, whatever the car's clock has done" {
  var chase = Chase.new("3000:99999s", drift: each(-1000, 0, 1000))
  chase.run_to(20s)
  chase.elapsed += each(12s, 10m, 20m, 3h)
  _ = chase.transmissions()
  _ = chase.tuner.next_request(chase.now())
  chase.records = []

  // The car still hears no request, and has four safety readings, which send three samples a
  // second.
  for _ in 0..100 { chase.listen() }
  expect chase.tuner.link.state is :up and chase.records.size >= 29
}

// Each sample goes to the history with the time when it was truly taken, to within a tick.
fn Chase.check_record_times(self) {
  for record in @records {
    id = record.sample.id
    truly_taken = @van_time(1ms * id.number * @tuner.list[id.reading].fresh_ms)
    expect (record.taken_at - truly_taken).abs() <= car.tick
  }
}

test "a request that's slow to reach the car doesn't change the times in the history" {
  var chase = Chase.new("3000:99s")
  chase.run_to(20s)
  slow = chase.tuner.next_request(chase.now())
  while chase.elapsed < 28s { chase.listen() }
  expect chase.drive.hear(slow.encode(), chase.drive_time())
  while chase.elapsed < 30s { chase.listen() }
  chase.check_record_times()
}

test "a rebooted car gets its rates back" {
  var chase = Chase.new(each("3000:20s,reboot,3000:99s", "3000:15s,0:5s,reboot,3000:99s"))
  chase.run_to(14s)
  chosen = copy chase.drive.car.plan.rates
  expect chosen == plan.full_rates(chase.tuner.list)
  chase.run_to(20s)
  expect chase.drive.car.plan.rates.all(rate => rate == 0)
  chase.run_to(21.5s)
  expect chase.drive.car.plan.rates == chosen and chase.changes().last() == :rebooted
  expect chase.age(pack_voltage) < 1s and chase.tuner.board.values[pack_voltage]?.boot == 2
}

// The numbers of the pack voltage's samples, which are taken five times a second.
fn Chase.voltage_numbers(self) -> List<u32> {
  @records
    .map(record => record.sample.id)
    .filter(id => id.reading == pack_voltage)
    .map(id => id.number)
    .sorted()
}

test "what a fade and a dropout missed is fetched, once, and never shown in place of newer values" {
  var chase = Chase.new("3000:20s,300:10s,0:20s,3000:999s", noise: each(0, 5))
  chase.run_to(49s)
  expect chase.tuner.tally(pack_voltage, chase.now()).missing >= 18 * 5
  chase.run_to(53s)
  expect chase.watch_to(100s).worst_voltage_age < 1.5s
  expect chase.voltage_numbers()[..450] == List.filled_by(450, i => u32(i))
  expect chase.total().missing < 20 and chase.total().lost == 0
}

test "a sample that takes several seconds of the allowance is fetched too" {
  cells = readings.Reading { name: "cells", bytes: 2, count: 100, fresh_ms: 10_000 }
  var chase = Chase.new("3000:25s,0:10s,3000:999s", list: [cells])
  chase.run_to(300s)
  expect chase.total() == Tally { gaps: 0, missing: 0, lost: 0 }
  expect chase.records.any(record => record.sample.id.number == 3 and record.source is :recovered)
}

test "a link with nothing to spare fetches no history" {
  var chase = Chase.new("400:999s")

  // The first climb has to overshoot the link, to find out that it has nothing to spare.
  chase.run_to(15s)
  chase.records = []
  chase.run_to(90s)
  expect chase.records.all(record => record.source is :live) and chase.total().missing > 1000
}

test "every sample of every reading is recorded, missing or lost, and lost only if it's gone" {
  log_length = each(0s, 10s, 1h)
  var chase = Chase.new("3000:10s,300:10s,0:15s,3000:99s", noise: 10, log_length: log_length)
  for second in 5..=50 {
    chase.run_to(1s * second)
    boot = chase.tuner.link.boot else panic("the car has been heard")

    // The last second's samples may be on their way. Out of contact, the car's clock is a guess.
    is_up = chase.tuner.link.state is :up
    least = (if is_up { 1ms * boot.uptime } else { chase.elapsed }) - 1s
    most = if is_up { least } else { least + 25ms }
    for i in 0..chase.tuner.list.size {
      Tally { missing, lost, .. } = chase.tuner.tally(i, chase.now())
      expect chase.unrecorded(boot.id, i, least)
        <= missing + lost
        <= chase.unrecorded(boot.id, i, most)
      expect lost <= chase.unrecorded(boot.id, i, chase.elapsed - log_length)
    }
  }
}

test "a request that's slow to reach a rebooted car hides nothing that the reboot wiped" {
  var chase = Chase.new("3000:20s,0:10s,reboot,3000:99s")
  chase.run_to(21s)
  (first_boot, slow) = (chase.drive.car.boot, chase.tuner.next_request(chase.now()))
  while chase.elapsed < 31s { chase.listen() }
  expect chase.drive.hear(slow.encode(), chase.drive_time())
  chase.listen()
  for i in 0..chase.tuner.list.size {
    // The answer took a tick, so for all that the van knows, the reboot was that much later.
    expect chase.tuner.tally(i, chase.now()).lost == chase.unrecorded(first_boot, i, 30.15s)
  }
}

test "history that the car no longer has is counted as lost" {
  var chase = each(
    Chase.new("3000:20s,0:30s,reboot,3000:999s"),
    Chase.new("3000:20s,0:60s,3000:999s", log_length: 30s),
  )
  chase.run_to(120s)
  tally = chase.tuner.tally(pack_voltage, chase.now())
  expect tally.missing == 0 and 30 * 5 <= tally.lost <= 35 * 5
  expect 599 <= chase.voltage_numbers().size + tally.lost <= 602
}

test "a tuner that keeps running passes on no sample twice, as two cars take turns" {
  var chase = Chase.new("3000:10s,0:5s,3000:999s"), other = Chase.new("3000:999s", seed: 2).drive
  for end in [1s * each(8, 14, 25), 30s, 40s, 45s] {
    while chase.elapsed < end {
      chase.step()
      _ = other.advance(chase.drive_time())
    }

    swap(edit chase.drive, edit other)
  }

  chase.run_to(100s)
  expect not chase.has_repeated_records()
  expect chase.total().missing == 0

  // All that's lost is what the other car never sent, up to when it was last heard.
  for i in 0..chase.tuner.list.size {
    expect chase.unrecorded(chase.drive.car.boot, i, 99s) == 0
    expect chase.tuner.tally(i, chase.now()).lost == chase.unrecorded(other.car.boot, i, 45.05s)
  }
}

const repeat_warning =
  "WARNING: the car rebooted without a new boot number, so its samples aren't used\n"

test "a car that reboots and keeps its boot number is warned of" {
  var chase = Chase { ..Chase.new("3000:40s,reboot,3000:999s"), fixed_boot: 7 }
  chase.run_to(45s)
  expect chase.screen().starts_with(repeat_warning) and not chase.screen().contains("LINK UP")
}

test "a repeated number is warned of until a new one is heard, however long the car was unheard" {
  (lasted, unheard) = (each(3, 40), each(0, 2, 60))
  dropout = if unheard == 0 { "" } else { "0:{unheard}s," }
  var chase = Chase.new("3000:{lasted}s,reboot,{dropout}3000:70s,reboot,3000:999s")
  chase.fixed_boot = 7
  chase.run_to(1s * lasted)
  (saved, back_at) = (chase.records.size, 1s * (lasted + unheard))
  for seconds in 5..70 {
    chase.run_to(back_at + 1s * seconds)
    expect chase.screen().starts_with(repeat_warning) and chase.records.size == saved
    expect chase.age(pack_voltage) >= chase.elapsed - 1s * lasted
  }

  // None of it can be fetched now, so it isn't MISSING.
  voltage = row(chase.screen(), "pack_voltage")
  expect voltage.has_no_gaps() and voltage.lost != "-"

  chase.run_to(back_at + 70s)
  chase.fixed_boot = 8
  chase.run_to(back_at + 75s)
  expect chase.screen().starts_with("LINK UP") and chase.age(pack_voltage) < 1.5s
  expect chase.tuner.tally(pack_voltage, chase.now()).lost >= (unheard + 70) * 5
}

test "the number of a boot before the last is warned of, if its uptime has gone back" {
  var chase = Chase.new("3000:20s,reboot")
  for (boot, end) in [(7, 19.9s), (8, 39.9s), (7, 45s)] {
    expect not chase.screen().contains(repeat_warning)
    chase.fixed_boot = u32(boot)
    chase.run_to(end)
  }

  expect chase.screen().starts_with(repeat_warning)
}

test "late, repeated and reordered frames never look like a repeated boot number" (
  seed: u64,
  drift: Drift,
) {
  route = "3000:15s,150:15s,0:20s,3000:10s,reboot,3000:3s,reboot"
  var chase = Chase.new(route, seed: seed, drift: drift)
  var network = Mischief { rng: random.new(seed) }
  while chase.elapsed < 80s {
    chase.step_through(edit network)
    expect not chase.screen().contains(repeat_warning)
  }
}

test "late, repeated and reordered frames never end the warning of a repeated number" (seed: u64) {
  var chase = Chase { ..Chase.new("3000:15s,reboot,3000:999s", seed: seed), fixed_boot: 7 }
  var network = Mischief { rng: random.new(seed) }, saved: Size? = none
  while chase.elapsed < 60s {
    chase.step_through(edit network)
    is_warned = chase.screen().starts_with(repeat_warning)
    if is_warned and saved is none { saved = chase.records.size }
    if saved is some(size) { expect is_warned and chase.records.size == size }
  }

  expect saved is not none
}

test "after one prompt answer, the history's times are right however late the rest come" (
  seed: u64,
  drift: Drift,
) {
  var chase = Chase.new("3000:15s,300:10s,0:5s,3000:99s", seed: seed, drift: drift)
  var network = Mischief { rng: random.new(seed) }
  chase.run_to(1s)
  while chase.elapsed < 50s { chase.step_through(edit network) }
  expect chase.records.size > 50
  chase.check_record_times()
}

test "the history's times follow a clock that drifts for longer than one answer could cover" {
  var chase = Chase.new("3000:999s", drift: each(-1000, 1000))
  chase.run_to(300s)
  chase.check_record_times()
}

test "the rules hold on a network that loses, repeats and reorders, through reboots" (
  seed: u64,
  drift: Drift,
) {
  route = "3000:14s,reboot,150:6s,0:4s,3000:8s,reboot,3000:2s,reboot"
  var chase = Chase.new(route, seed: seed, drift: drift)
  var network = Mischief { rng: random.new(seed) }
  var boot_times = Map<u32, Duration>(), boot_ids = Map<Int, u32>()
  var newest = List.filled(chase.tuner.list.size, -1s)
  list = demo_list()
  while chase.elapsed < 50s {
    chase.step_through(edit network)
    boot_times[chase.drive.car.boot] = chase.drive.booted_at
    if chase.tuner.link.boot is some(boot) { boot_ids[boot.order] = boot.id }

    // By the simulation's own clock, no value goes back in time or looks fresher than it is.
    for i, shown in chase.tuner.board.values {
      value = shown else continue
      truly_taken = boot_times[boot_ids[value.boot]] + 1ms * value.number * list[i].fresh_ms
      expect truly_taken >= newest[i] and value.taken_at <= chase.van_time(truly_taken)
      newest[i] = truly_taken
    }
  }

  expect newest[pack_voltage] > 34s and not chase.has_repeated_records()

  // All that's unrecorded from one boot's start to the next one's is shown as lost.
  for i in 0..list.size {
    var wiped = 0
    for order in 1..boot_ids.size {
      (boot, next) = (boot_ids[order], boot_ids[order + 1])
      wiped += chase.unrecorded(boot, i, boot_times[next] - boot_times[boot])
    }

    expect chase.tuner.tally(i, chase.now()).lost >= wiped
  }
}

test "the simulated car breaks one of the demo's limits within a minute" {
  var chase = Chase.new("3000:999s")
  chase.run_to(45s)
  expect chase.screen().contains("\nALARM: cell_temp_max above 40.5, worst 40.7, count 2")
  expect chase.tuner.alarms().size == 1
}

test "limits change no request, and needn't match the car's list" {
  unlimited: Readings = demo_list().map(reading => Reading { ..reading, low: none, high: none })
  var plain = Chase.new("3000:10s,200:10s,0:5s", list: unlimited), limited = copy plain
  limited.tuner = Tuner.new(demo_list(), 1, limited.start)
  for second in 1..60 {
    plain.run_to(1s * second)
    limited.run_to(1s * second)
    expect limited.tuner.next_request(limited.now()) == plain.tuner.next_request(plain.now())
  }

  expect limited.tuner.alarms().size == 1
}

test "every request keeps the focus and the minimums, through fades, dropouts and reboots" (
  seed: u64,
) {
  route = "3000:14s,reboot,400:10s,100:6s,0:4s,3000:8s,reboot"
  var chase = Chase.new(route, seed: seed, focus: cell_voltages)
  var network = Mischief { rng: random.new(seed) }
  while chase.elapsed < 60s {
    for _ in 0..10 { chase.step_through(edit network) }
    request = chase.tuner.next_request(chase.now())
    budget = chase.tuner.budget.current
    check_request(request.encode(), chase.tuner.list, budget)
    expect request.plan.rates[cell_voltages] == ((budget - 21) * 1000 / 77).clamp(0, 2000)
  }
}

test "on a link that can't carry everything, a focused reading's samples all arrive live" {
  var chase = Chase.new("500:999s", focus: cell_voltages)
  chase.run_to(125s)
  arrived = chase.records.count(record => {
    id = record.sample.id
    record.source is :live and id.reading == cell_voltages and 60 <= id.number < 240
  })

  expect arrived == 180 and not chase.has_full_rates()
}

test "safety readings stay fresh on a link that's too narrow for the focus" {
  var chase = Chase.new("3000:20s,120:999s", focus: each(0..=cell_voltages))
  chase.run_to(60s)
  expect chase.watch_to(200s).worst_voltage_age < 3s
}

test "the focus's line comes before the warning that the minimums don't fit" {
  var chase = Chase.new("3000:20s,40:999s", focus: cell_voltages)
  while chase.tuner.budget.current >= 21 and chase.elapsed < 200s { chase.step() }
  expect chase.screen().contains("for history\nFocus: cell_voltages\nWARNING: the budget can't")
}
