// Fetching missed history, and counting what is missing or lost.
import ../helpers/chase { Chase, pack_voltage }
import ../readings
import ../recovery { Tally }

// The numbers of the pack voltage's samples, which are taken five times a second.
fn Chase.voltage_numbers(self) -> List<u32> {
  @records
    .map(record => record.sample.id)
    .filter(id => id.reading == pack_voltage)
    .map(id => id.number)
    .sorted()
}

test "what a fade and a dropout missed is fetched, once, and never shown in place of newer values" {
  var chase = Chase.new("3000:20s,300:10s,0:20s,3000:999s", noise: each(0, 5))
  chase.run_to(49s)
  expect chase.tuner.tally(pack_voltage, chase.now()).missing >= 18 * 5
  chase.run_to(53s)
  expect chase.watch_to(100s).worst_voltage_age < 1.5s
  expect chase.voltage_numbers()[..450] == List.filled_by(450, i => u32(i))
  expect chase.total().missing < 20 and chase.total().lost == 0
}

test "a sample that takes several seconds of the allowance is fetched too" {
  cells = readings.Reading { name: "cells", bytes: 2, count: 100, fresh_ms: 10_000 }
  var chase = Chase.new("3000:25s,0:10s,3000:999s", list: [cells])
  chase.run_to(300s)
  expect chase.total() == Tally { gaps: 0, missing: 0, lost: 0 }
  expect chase.records.any(record => record.sample.id.number == 3 and record.source is :recovered)
}

test "a link with nothing to spare fetches no history" {
  var chase = Chase.new("400:999s")

  // The first climb has to overshoot the link, to find out that it has nothing to spare.
  chase.run_to(15s)
  chase.records = []
  chase.run_to(90s)
  expect chase.records.all(record => record.source is :live) and chase.total().missing > 1000
}

test "every sample of every reading is recorded, missing or lost, and lost only if it's gone" {
  log_length = each(0s, 10s, 1h)
  var chase = Chase.new("3000:10s,300:10s,0:15s,3000:99s", noise: 10, log_length: log_length)
  for second in 5..=50 {
    chase.run_to(1s * second)
    boot = chase.tuner.link.boot else panic("the car has been heard")

    // The last second's samples may be on their way. Out of contact, the car's clock is a guess.
    is_up = chase.tuner.link.state is :up
    least = (if is_up { 1ms * boot.uptime } else { chase.elapsed }) - 1s
    most = if is_up { least } else { least + 25ms }
    for i in 0..chase.tuner.list.size {
      Tally { missing, lost, .. } = chase.tuner.tally(i, chase.now())
      expect chase.unrecorded(boot.id, i, least)
        <= missing + lost
        <= chase.unrecorded(boot.id, i, most)
      expect lost <= chase.unrecorded(boot.id, i, chase.elapsed - log_length)
    }
  }
}

test "a request that's slow to reach a rebooted car hides nothing that the reboot wiped" {
  var chase = Chase.new("3000:20s,0:10s,reboot,3000:99s")
  chase.run_to(21s)
  (first_boot, slow) = (chase.drive.car.boot, chase.tuner.next_request(chase.now()))
  while chase.elapsed < 31s { chase.listen() }
  expect chase.drive.hear(slow.encode(), chase.drive_time())
  chase.listen()
  for i in 0..chase.tuner.list.size {
    // The answer took a tick, so for all that the van knows, the reboot was that much later.
    expect chase.tuner.tally(i, chase.now()).lost == chase.unrecorded(first_boot, i, 30.15s)
  }
}

test "history that the car no longer has is counted as lost" {
  var chase = each(
    Chase.new("3000:20s,0:30s,reboot,3000:999s"),
    Chase.new("3000:20s,0:60s,3000:999s", log_length: 30s),
  )
  chase.run_to(120s)
  tally = chase.tuner.tally(pack_voltage, chase.now())
  expect tally.missing == 0 and 30 * 5 <= tally.lost <= 35 * 5
  expect 599 <= chase.voltage_numbers().size + tally.lost <= 602
}

test "a tuner that keeps running passes on no sample twice, as two cars take turns" {
  var chase = Chase.new("3000:10s,0:5s,3000:999s"), other = Chase.new("3000:999s", seed: 2).drive
  for end in [1s * each(8, 14, 25), 30s, 40s, 45s] {
    while chase.elapsed < end {
      chase.step()
      _ = other.advance(chase.drive_time())
    }

    swap(edit chase.drive, edit other)
  }

  chase.run_to(100s)
  expect not chase.has_repeated_records()
  expect chase.total().missing == 0

  // All that's lost is what the other car never sent, up to when it was last heard.
  for i in 0..chase.tuner.list.size {
    expect chase.unrecorded(chase.drive.car.boot, i, 99s) == 0
    expect chase.tuner.tally(i, chase.now()).lost == chase.unrecorded(other.car.boot, i, 45.05s)
  }
}
