import ./boots { Account, Boots, Past }

// A sample of each costs 10 bytes, and is taken every second.
const trip = Reading { name: "trip", bytes: 1, count: 5, fresh_ms: 1000 }

const list: Readings = [
  trip,
  Reading { ..trip, name: "speed", importance: 9 },
  Reading { ..trip, name: "volts", min_rate: 500 },
]

fn Recovery.ask(edit self, uptime: Uptime, allowance: BytesPerSecond) -> Text {
  @choose(uptime, allowance).map(id => "{list[id.reading].name}{id.number}").join(" ")
}

test "safety readings are fetched first, then by importance, and newest first" {
  var recovery = Recovery.new(list, Account.new(list).tracks)
  expect recovery.receive(SampleId { reading: 2, number: 1 })
  expect recovery.ask(4000, 999) == "volts2 volts0 speed2 speed1 speed0 trip2 trip1 trip0"
}

test "a request fills the allowance, and a sample that doesn't come is asked for again" {
  var recovery = Recovery.new(list, Account.new(list).tracks)
  expect recovery.ask(4000, 0) == ""
  expect recovery.ask(4000, 20) == "volts2 volts1"
  expect recovery.ask(4000, 10) == "volts0"
  expect recovery.ask(4000, 10) == "speed2"
  expect recovery.ask(4000, 10) == "volts2"
}

test "a sample that's larger than the allowance is asked for in every request until it comes" {
  var recovery = Recovery.new(list, Account.new(list).tracks)
  for allowance in [1, 9, 9] { expect recovery.ask(4000, allowance) == "volts2" }
  expect recovery.receive(SampleId { reading: 2, number: 2 })
  expect recovery.ask(4000, 1) == "volts1"
}

test "a request stays small, however much is missing" {
  var recovery = Recovery.new(list, Account.new(list).tracks)
  expect recovery.choose(wire.max_uptime, plan.max_budget).size == max_wanted
}

test "what the car's log drops, or a reboot wipes, turns from missing to lost" {
  var recovery = Recovery.new(list, Account.new(list).tracks)
  for number in [1, 6] {
    _ = recovery.receive(SampleId { reading: 0, number: u32(number) })
  }

  expect recovery.tally(0, 11_000) == Tally { gaps: 3, missing: 8, lost: 0 }
  recovery.expire(4000, 11_000)
  expect recovery.tally(0, 11_000) == Tally { gaps: 2, missing: 5, lost: 3 }
  (lasted, lost) = each((11_999, 10), (12_000, 11))
  var known =
    Boots.new(list, Past { accounts: Map.of_pairs([(u32(7), Account.new(list))]), last: 7 })
  known.switch(recovery.tracks, lasted, 8, Clock.monotonic())
  recovery = Recovery.new(list, known.current_tracks())
  expect recovery.tally(0, 0, known.lost[0]) == Tally { gaps: 0, missing: 0, lost }
}
