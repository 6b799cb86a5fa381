import ./readings { Importance, PeriodMs, Width }

// Each of these costs 10 bytes a sample, and 100 B/s at its full rate.
const plain = Reading { name: "plain", bytes: 1, count: 5, fresh_ms: 100 }
const volts = Reading { ..plain, name: "volts", min_rate: 2000 }
const heat = Reading { ..plain, name: "heat", min_rate: 1000 }

fn rates(list: Readings, budget: BytesPerSecond, focus: Focus = none) -> List<Rate> {
  choose(list, budget, focus).rates
}

test "what the full rates leave over goes to history" {
  expect choose([volts, plain], 200) == Plan { rates: [10_000, 10_000], history: 0 }
  expect choose([volts, plain], 350) == Plan { rates: [10_000, 10_000], history: 150 }
}

test "a safety minimum comes before a far more important reading" {
  speed = Reading { ..plain, importance: 100 }
  expect rates([speed, volts], 20) == [0, 2000]
  expect rates([speed, volts], 30) == [1000, 2000]
}

test "safety readings share a budget that's below their minimums, and nothing else gets any" {
  expect rates([plain, volts, heat], 15) == [0, 1000, 500]
  expect rates([plain, volts, heat], 0) == [0, 0, 0]
}

test "four times the importance, a quarter of the size or a quarter of the target doubles a rate" {
  expect rates([plain, Reading { ..plain, importance: 4 }], 30) == [1000, 2000]
  expect rates([plain, Reading { ..plain, count: 35 }], 60) == [2000, 1000]
  expect rates([plain, Reading { ..plain, fresh_ms: 400 }], 30) == [2000, 1000]
}

test "a reading that has reached its target leaves the rest to the others" {
  slow = Reading { ..plain, importance: 100, fresh_ms: 1000 }
  expect rates([slow, plain], 60) == [1000, 5000]
}

test "a focused reading gets its full rate before a far more important one gets any" {
  speed = Reading { ..plain, importance: 100 }
  expect rates([speed, plain], 100, focus: 1) == [0, 10_000]
  expect rates([speed, plain], 130, focus: 1) == [3000, 10_000]
  expect rates([speed, volts], 130, focus: 1) == [3000, 10_000]
}

test "a focus gives way to the budget and the safety minimums" {
  expect rates([plain], 40, focus: 0) == [4000]
  expect rates([plain, volts, heat], 130, focus: 0) == [10_000, 2000, 1000]
  expect rates([plain, volts, heat], 129, focus: 0) == [9900, 2000, 1000]
  expect rates([plain, volts, heat], 30, focus: 0) == [0, 2000, 1000]
  expect rates([plain, volts, heat], 100, focus: 1) == [0, 9000, 1000]
}

test "a focus changes nothing below the safety minimums, or on a wide link" {
  focus: Size = each(0..3)
  expect rates([plain, volts, heat], 15, focus) == [0, 1000, 500]
  expect choose([plain, volts, heat], 350, focus)
    == Plan { rates: [10_000, 10_000, 10_000], history: 50 }
}

data Drawn { bytes: Width, importance: Importance, fresh_ms: PeriodMs, safety_percent: u8? }
type DrawnList = List<Drawn> where 1 <= it.size <= 12

fn list_of(drawn: DrawnList) -> Readings {
  drawn.map(each => {
    reading = Reading {
      name: "a",
      bytes: each.bytes,
      count: 1 + each.fresh_ms % 50,
      importance: each.importance,
      fresh_ms: each.fresh_ms,
    }

    percent = Int(each.safety_percent else 0) % 101
    Reading { ..reading, min_rate: reading.full_rate() * percent / 100 }
  })
}

test "only rounding is left unused, and more budget slows nothing" (drawn: DrawnList, budget: u16) {
  list = list_of(drawn)
  chosen = choose(list, budget)
  unused = (budget - chosen.history) * 1000 - cost(list, chosen.rates)
  expect 0 <= unused < max(1000, list.sum(reading => 2 * reading.size()))

  larger = rates(list, Int(budget) + 10)
  expect every i in 0..list.size { chosen.rates[i] <= larger[i] }
}

// A budget from nothing to a little over what the full rates cost.
fn scaled_budget(list: Readings, part: u8) -> BytesPerSecond {
  budget_for(list, full_rates(list)) * part / 240
}

test "the others share what a focus leaves as if it weren't in the list" (
  drawn: DrawnList,
  place: u8,
  part: u8,
) {
  others = list_of(drawn)
  (at, left) = (Int(place) % (others.size + 1), scaled_budget(others, part))
  var list: List<Reading> = others, expected = choose(others, left)
  list.insert(at, each(plain, volts))
  expected.rates.insert(at, 10_000)
  if left >= budget_for(others, min_rates(others)) {
    expect choose(list, left + 100, at) == expected
  }
}

test "a focus never slows its reading or wastes the budget, and more budget slows nothing" (
  drawn: DrawnList,
  place: u8,
  part: u8,
) {
  list = list_of(drawn)
  (at, budget) = (Int(place) % list.size, scaled_budget(list, part))
  chosen = choose(list, budget, at)
  expect chosen.rates[at] >= rates(list, budget)[at]

  unused = (budget - chosen.history) * 1000 - cost(list, chosen.rates)
  expect 0 <= unused < max(1000, list.sum(reading => 2 * reading.size()))

  larger = rates(list, budget + 1, at)
  expect every i in 0..list.size { chosen.rates[i] <= larger[i] }
}
