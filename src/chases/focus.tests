// Following one reading closely, on a link that may not carry it.
import random
import ../helpers/chase { Chase, cell_voltages, check_request }
import ../helpers/radios { Mischief }

test "every request keeps the focus and the minimums, through fades, dropouts and reboots" (
  seed: u64,
) {
  route = "3000:14s,reboot,400:10s,100:6s,0:4s,3000:8s,reboot"
  var chase = Chase.new(route, seed: seed, focus: cell_voltages)
  var network = Mischief { rng: random.new(seed) }
  while chase.elapsed < 60s {
    for _ in 0..10 { chase.step_through(edit network) }
    request = chase.tuner.next_request(chase.now())
    budget = chase.tuner.budget.current
    check_request(request.encode(), chase.tuner.list, budget)

    // The safety minimums cost 21 B/s, and a sample of the cells' voltages is 77 bytes.
    expect request.plan.rates[cell_voltages] == ((budget - 21) * 1000 / 77).clamp(0, 2000)
  }
}

test "on a link that can't carry everything, a focused reading's samples all arrive live" {
  var chase = Chase.new("500:999s", focus: cell_voltages)
  chase.run_to(125s)
  arrived = chase.records.count(record => {
    id = record.sample.id
    record.source is :live and id.reading == cell_voltages and 60 <= id.number < 240
  })

  expect arrived == 180 and not chase.has_full_rates()
}

test "safety readings stay fresh on a link that's too narrow for the focus" {
  var chase = Chase.new("3000:20s,120:999s", focus: each(0..=cell_voltages))
  chase.run_to(60s)
  expect chase.watch_to(200s).worst_voltage_age < 3s
}

test "the focus's line comes before the warning that the minimums don't fit" {
  var chase = Chase.new("3000:20s,40:999s", focus: cell_voltages)
  while chase.tuner.budget.current >= 21 and chase.elapsed < 200s { chase.step() }
  expect chase.screen().contains("for history\nFocus: cell_voltages\nWARNING: the budget can't")
}
