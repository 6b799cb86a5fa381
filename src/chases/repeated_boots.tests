// A car that reboots without a new boot number, against the protocol.
import random
import ../helpers/chase { Chase, Drift, pack_voltage }
import ../helpers/radios { Mischief }
import ../helpers/screen { row }

const repeat_warning =
  "WARNING: the car rebooted without a new boot number, so its samples aren't used\n"

test "a car that reboots and keeps its boot number is warned of" {
  var chase = Chase { ..Chase.new("3000:40s,reboot,3000:999s"), fixed_boot: 7 }
  chase.run_to(45s)
  expect chase.screen().starts_with(repeat_warning) and not chase.screen().contains("LINK UP")
}

test "a repeated number is warned of until a new one is heard, however long the car was unheard" {
  (lasted, unheard) = (each(3, 40), each(0, 2, 60))
  dropout = if unheard == 0 { "" } else { "0:{unheard}s," }
  var chase = Chase.new("3000:{lasted}s,reboot,{dropout}3000:70s,reboot,3000:999s")
  chase.fixed_boot = 7
  chase.run_to(1s * lasted)
  (saved, back_at) = (chase.records.size, 1s * (lasted + unheard))
  for seconds in 5..70 {
    chase.run_to(back_at + 1s * seconds)
    expect chase.screen().starts_with(repeat_warning) and chase.records.size == saved
    expect chase.age(pack_voltage) >= chase.elapsed - 1s * lasted
  }

  // None of it can be fetched now, so it isn't MISSING.
  voltage = row(chase.screen(), "pack_voltage")
  expect voltage.has_no_gaps() and voltage.lost != "-"

  chase.run_to(back_at + 70s)
  chase.fixed_boot = 8
  chase.run_to(back_at + 75s)
  expect chase.screen().starts_with("LINK UP") and chase.age(pack_voltage) < 1.5s
  expect chase.tuner.tally(pack_voltage, chase.now()).lost >= (unheard + 70) * 5
}

test "the number of a boot before the last is warned of, if its uptime has gone back" {
  var chase = Chase.new("3000:20s,reboot")
  for (boot, end) in [(7, 19.9s), (8, 39.9s), (7, 45s)] {
    expect not chase.screen().contains(repeat_warning)
    chase.fixed_boot = u32(boot)
    chase.run_to(end)
  }

  expect chase.screen().starts_with(repeat_warning)
}

test "late, repeated and reordered frames never look like a repeated boot number" (
  seed: u64,
  drift: Drift,
) {
  route = "3000:15s,150:15s,0:20s,3000:10s,reboot,3000:3s,reboot"
  var chase = Chase.new(route, seed: seed, drift: drift)
  var network = Mischief { rng: random.new(seed) }
  while chase.elapsed < 80s {
    chase.step_through(edit network)
    expect not chase.screen().contains(repeat_warning)
  }
}

test "late, repeated and reordered frames never end the warning of a repeated number" (seed: u64) {
  var chase = Chase { ..Chase.new("3000:15s,reboot,3000:999s", seed: seed), fixed_boot: 7 }
  var network = Mischief { rng: random.new(seed) }, saved: Size? = none
  while chase.elapsed < 60s {
    chase.step_through(edit network)
    is_warned = chase.screen().starts_with(repeat_warning)
    if is_warned and saved is none { saved = chase.records.size }
    if saved is some(size) { expect is_warned and chase.records.size == size }
  }

  expect saved is not none
}
