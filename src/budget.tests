fn budget_at(current: BytesPerSecond) -> Budget {
  Budget { current, safety: 50, growth: 0, noise: Noise.new(0) }
}

// Returns the budget after each measurement, for live readings that use 100 B/s.
fn Budget.follow(edit self, measurements: [(Size, Percent, Duration)]) -> List<Int> {
  var seen = List<Int>()
  for (through, loss, delay) in measurements {
    @adjust(Measurement { offered: through * 100 / (100 - loss), through, loss, delay }, 100)
    seen.push(@current)
  }

  seen
}

test "a clear link is probed faster and faster, up to half again of what's in use" {
  var budget = budget_at(1000)
  expect budget.follow([(1000, 0, 0s), (1021, 0, 0s), (1062, 0, 0s)]) == [1021, 1062, 1126]
  expect budget.follow(List.filled(20, (800, 0, 0s))).last() == 1208
}

test "a budget that isn't being used sinks" {
  var budget = budget_at(1000)
  expect budget.follow([(100, 0, 0s), (100, 0, 0s)]) == [950, 903]
  expect budget.follow(List.filled(60, (100, 0, 0s))).last() == 158
}

test "the climb is careful near what the link last carried" {
  var budget = Budget { ..budget_at(1000), growth: 20, last_capacity: 1000 }
  expect budget.follow([(1000, 0, 0s)]) == [1061]
}

test "the first sign of a queue or of loss slows the climb" {
  var budget = Budget { ..budget_at(1000), growth: 20 }
  expect budget.follow([(1000, 0, 100ms), (1000, 30, 0s), (1000, 40, 0s)]) == [1121, 1211, 1211]
}

test "a queue cuts the budget below what got through, and again only if it gets worse" {
  var budget = budget_at(1000)
  expect budget.follow([(500, 0, 1s), (450, 0, 900ms), (300, 0, 2s), (200, 10, 2s)])
    == [400, 400, 240, 160]
}

test "a long queue that's slow to drain cuts the budget further, as far as the safety minimums" {
  var budget = budget_at(1000)
  expect budget.follow([(100, 0, 5s), (100, 0, 4s), (100, 0, 3.9s), (100, 0, 3.9s), (100, 0, 3.9s)])
    == [80, 80, 64, 51, 50]
}

test "a moment of loss holds the budget, and lasting loss cuts the budget to what got through" {
  var budget = budget_at(1000)
  expect budget.follow([(300, 70, 0s), (300, 70, 0s), (300, 70, 0s)]) == [1000, 1000, 300]
}

test "loss that a cut doesn't cure is noise, and the budget climbs again" {
  var budget = budget_at(1000)
  expect budget.follow(List.filled(10, (600, 40, 0s))).last() == 600
  expect budget.follow(List.filled(10, (360, 40, 0s)))[9] > 600
}

test "on a noisy link, a cut that cures most of the loss is held for a while" {
  var budget = Budget { ..budget_at(1000), noise: Noise.new(20) }
  expect budget.follow(List.filled(5, (250, 75, 0s))).last() == 250
  expect budget.follow(List.filled(19, (200, 20, 0s))).all(current => current == 250)
  expect budget.follow([(200, 20, 0s)])[0] > 250
}

test "noise never takes the safety minimums away, but a queue can" {
  var budget = budget_at(1000)
  expect budget.follow(List.filled(30, (5, 90, 0s))).last() == 50
  expect budget.follow([(25, 0, 1s), (25, 0, 2s), (25, 0, 3s)]) == [40, 32, 25]
  expect budget.follow(List.filled(30, (5, 90, 0s))).last() == 50
}

test "after a dropout the budget comes back in full" {
  var budget = budget_at(1000)
  budget.drop_out()
  budget.drop_out()
  expect budget.current == 50
  budget.reconnect(each(false, true))
  expect budget.current == 1000
}

test "after a long queue, the budget only resumes at a reboot, or once the queue is gone" {
  var budget = budget_at(1000)
  has_rebooted = each(false, true)
  expect budget.follow([(500, 0, 2s)]) == [400]
  budget.drop_out()
  budget.reconnect(has_rebooted)
  expect budget.current == if has_rebooted { 400 } else { 50 }
  (through, delay, next): (Size, Duration, Int) = each((400, 0s, 425), (20, 2s, 40))
  if not has_rebooted { expect budget.follow([(through, 0, delay)]) == [next] }
}
