// Radios that drop long requests.
import ../helpers/chase { Chase }
import ../percent { Percent }
import ../readings { Reading, Readings }

// The pack's voltage, and this many other readings with that target.
fn long_list(others: Int, fresh_ms: readings.PeriodMs) -> Readings {
  voltage = Reading {
    name: "pack_voltage",
    bytes: 2,
    importance: 10,
    fresh_ms: 1000,
    min_rate: 500,
  }

  List.filled_by(others + 1, i => if i == 0 {
    voltage
  } else {
    Reading { name: "r{i - 1}", bytes: 2, importance: 5, fresh_ms }
  })
}

// For half a minute, every reading stays fresh, and every ten seconds less is missing.
fn Chase.expect_fresh_and_catching_up(edit self) {
  for _ in 0..3 {
    missing = @total().missing
    for _ in 0..10 {
      @run_to(@elapsed + 1s)
      for i, reading in @tuner.list { expect @age(i) <= 1ms * reading.fresh_ms + 1s }
    }

    expect @total().missing < max(missing, 1)
  }
}

// How many samples have been recovered 30 seconds after a dropout, on a radio with no size limit.
fn samples_recovered(others: Int, fresh_ms: readings.PeriodMs, noise: Percent) -> Int {
  list = long_list(others, fresh_ms)
  var chase = Chase.new("10000:40s,0:30s,10000:999s", noise: noise, list: list)
  chase.run_to(100s)
  chase.records.count(record => record.source is :recovered)
}

test "on a radio that only carries 255 bytes, 41 readings come back after a dropout" {
  var chase = Chase.new("10000:40s,0:30s,10000:999s", list: long_list(40, 100))
  chase.max_request = 255
  chase.run_to(100s)
  chase.expect_fresh_and_catching_up()
}

test "whatever the radio's packet size, the readings come back, on any list that fits in it" {
  // The last two lists are the longest that README.md allows.
  (others, fresh_ms): (Int, readings.PeriodMs) =
    each((10, 100), (50, 100), (90, 1000), (112, 62), (74, 61))
  (dropout, max_request) = (each(0, 30), each(255, 400))
  route = if dropout == 0 { "99000:999s" } else { "99000:30s,0:{dropout}s,99000:999s" }
  var chase = Chase.new(route, list: long_list(others, fresh_ms))
  chase.max_request = max_request
  chase.run_to(90s)
  chase.expect_fresh_and_catching_up()
}

test "the readings come back if a radio that carried long requests is changed for a smaller one" {
  var chase = Chase.new("10000:40s,0:30s,10000:999s", list: long_list(40, 100))
  chase.run_to(each(50s, 75s))
  chase.max_request = 255
  chase.run_to(80s)
  chase.expect_fresh_and_catching_up()
}

test "history is as fast on a radio that carries long requests as if they were never shortened" {
  // To measure the last figure of each again, set `max_pause` in packets.stet to 0, and run
  // `stet eval src/chases/small_packets.tests 'samples_recovered(40, 100, 0)'` with its values.
  (others, fresh_ms, noise, unshortened): (Int, readings.PeriodMs, Percent, Int) =
    each((40, 100, 0, 21961), (40, 100, 20, 23546), (130, 1000, 0, 7455))

  expect samples_recovered(others, fresh_ms, noise) >= unshortened * 98 / 100
}
