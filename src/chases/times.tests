// The values' ages and the history's times, with clocks that drift and answers that come late.
import random
import ../car
import ../helpers/chase { Chase, Drift, pack_voltage }
import ../helpers/radios { Mischief }

// No age is less than the true one, or more than `slack` above it.
fn Chase.check_ages(self, slack: Duration) {
  for i, shown in @tuner.board.values {
    value = shown else continue
    truly_taken = @van_time(1ms * value.number * @tuner.list[i].fresh_ms)
    expect truly_taken - slack <= value.taken_at <= truly_taken
  }
}

// Each sample goes to the history with the time when it was truly taken, to within a tick.
fn Chase.check_record_times(self) {
  for record in @records {
    id = record.sample.id
    truly_taken = @van_time(1ms * id.number * @tuner.list[id.reading].fresh_ms)
    expect (record.taken_at - truly_taken).abs() <= car.tick
  }
}

test "a car whose clock drifts doesn't make values look fresher, even if it stops answering" {
  var chase = Chase.new("3000:999s", drift: each(-1000, -30, 0, 30, 1000))
  while chase.elapsed < 60s {
    chase.step()
    chase.check_ages(25ms)
  }

  // The car hears no more requests, and goes on sending the safety readings.
  while chase.elapsed < 160s {
    chase.listen()
    chase.check_ages(210ms)
  }

  expect chase.age(pack_voltage) < 1.5s
}

test "battery readings are used after a dropout of any length, whatever the car's clock has done" {
  var chase = Chase.new("3000:99999s", drift: each(-1000, 0, 1000))
  chase.run_to(20s)
  chase.elapsed += each(12s, 10m, 20m, 3h)
  _ = chase.transmissions()
  _ = chase.tuner.next_request(chase.now())
  chase.records = []

  // The car still hears no request, and has four safety readings, which send three samples a
  // second.
  for _ in 0..100 { chase.listen() }
  expect chase.tuner.link.state is :up and chase.records.size >= 29
}

test "a request that's slow to reach the car doesn't change the times in the history" {
  var chase = Chase.new("3000:99s")
  chase.run_to(20s)
  slow = chase.tuner.next_request(chase.now())
  while chase.elapsed < 28s { chase.listen() }
  expect chase.drive.hear(slow.encode(), chase.drive_time())
  while chase.elapsed < 30s { chase.listen() }
  chase.check_record_times()
}

test "after one prompt answer, the history's times are right however late the rest come" (
  seed: u64,
  drift: Drift,
) {
  var chase = Chase.new("3000:15s,300:10s,0:5s,3000:99s", seed: seed, drift: drift)
  var network = Mischief { rng: random.new(seed) }
  chase.run_to(1s)
  while chase.elapsed < 50s { chase.step_through(edit network) }
  expect chase.records.size > 50
  chase.check_record_times()
}

test "the history's times follow a clock that drifts for longer than one answer could cover" {
  var chase = Chase.new("3000:999s", drift: each(-1000, 1000))
  chase.run_to(300s)
  chase.check_record_times()
}
