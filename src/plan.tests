import ./readings { Importance, PeriodMs, Width }

// Each of these costs 10 bytes a sample, and 100 B/s at its full rate.
const plain = Reading { name: "plain", bytes: 1, count: 5, fresh_ms: 100 }
const volts = Reading { ..plain, name: "volts", min_rate: 2000 }
const heat = Reading { ..plain, name: "heat", min_rate: 1000 }

fn rates(list: Readings, budget: BytesPerSecond) -> List<Rate> { choose(list, budget).rates }

test "what the full rates leave over goes to history" {
  expect choose([volts, plain], 200) == Plan { rates: [10_000, 10_000], history: 0 }
  expect choose([volts, plain], 350) == Plan { rates: [10_000, 10_000], history: 150 }
}

test "a safety minimum comes before a far more important reading" {
  speed = Reading { ..plain, importance: 100 }
  expect rates([speed, volts], 20) == [0, 2000]
  expect rates([speed, volts], 30) == [1000, 2000]
}

test "safety readings share a budget that's below their minimums, and nothing else gets any" {
  expect rates([plain, volts, heat], 15) == [0, 1000, 500]
  expect rates([plain, volts, heat], 0) == [0, 0, 0]
}

test "four times the importance, a quarter of the size or a quarter of the target doubles a rate" {
  expect rates([plain, Reading { ..plain, importance: 4 }], 30) == [1000, 2000]
  expect rates([plain, Reading { ..plain, count: 35 }], 60) == [2000, 1000]
  expect rates([plain, Reading { ..plain, fresh_ms: 400 }], 30) == [2000, 1000]
}

test "a reading that has reached its target leaves the rest to the others" {
  slow = Reading { ..plain, importance: 100, fresh_ms: 1000 }
  expect rates([slow, plain], 60) == [1000, 5000]
}

data Drawn { bytes: Width, importance: Importance, fresh_ms: PeriodMs, safety_percent: u8? }
type DrawnList = List<Drawn> where 1 <= it.size <= 12

fn list_of(drawn: DrawnList) -> Readings {
  drawn.map(each => {
    reading = Reading {
      name: "a",
      bytes: each.bytes,
      count: 1 + each.fresh_ms % 50,
      importance: each.importance,
      fresh_ms: each.fresh_ms,
    }

    percent = Int(each.safety_percent else 0) % 101
    Reading { ..reading, min_rate: reading.full_rate() * percent / 100 }
  })
}

test "only rounding is left unused, and more budget slows nothing" (drawn: DrawnList, budget: u16) {
  list = list_of(drawn)
  chosen = choose(list, budget)
  unused = (budget - chosen.history) * 1000 - cost(list, chosen.rates)
  expect 0 <= unused < max(1000, list.sum(reading => 2 * reading.size()))

  larger = rates(list, Int(budget) + 10)
  expect every i in 0..list.size { chosen.rates[i] <= larger[i] }
}
