// Divides a budget among the readings and the recovery of history.
//
// Costs here are in thousandths of a byte per second, which is a rate times a size. That keeps the
// comparison with the budget exact.
import ./readings { Rate, Reading, Readings }

// This is well above what the longest list of readings costs at its full rates.
pub const max_budget = 1_000_000_000

pub type BytesPerSecond = Int where 0 <= it <= max_budget

// `rates` has a rate for each reading, in the order of the list.
pub data Plan { rates: List<Rate>, history: BytesPerSecond }

// The position in the list of the reading that the crew is following closely, if there is one.
pub type Focus = Size?

// Between its limits, a reading's rate is its weight times a level that all the readings share.
type Weight = Int where 1 <= it <= 2_000_000

// At the top level, even the smallest weight gives the fastest rate.
const level_unit = 1_000_000
const top_level = 100_000 * level_unit
type Level = Int where 0 <= it <= top_level

// These state the rules in terms of what goes on the air, and share no code with the planner.
pub spec fn air_cost(list: [Reading], rates: [Rate]) -> Int {
  range_list(0, list.size).sum(i => (rates.get(i) else 0) * air_size(list[i]))
}

pub spec fn air_size(reading: Reading) -> Int { 5 + reading.bytes * reading.count }

pub spec fn is_within(list: [Reading], plan: Plan, budget: Int) -> Bool {
  plan.rates.size == list.size and air_cost(list, plan.rates) + plan.history * 1000 <= budget * 1000
}

pub spec fn puts_safety_first(list: [Reading], plan: Plan) -> Bool {
  plan.rates.size == list.size
    and ((every i in 0..list.size { plan.rates[i] >= list[i].min_rate })
      or (plan.history == 0 and every i in 0..list.size { plan.rates[i] <= list[i].min_rate }))
}

pub spec fn puts_history_last(list: [Reading], plan: Plan) -> Bool {
  plan.rates.size == list.size
    and (plan.history == 0
      or every i in 0..list.size { plan.rates[i] * list[i].fresh_ms >= 1_000_000 })
}

// A plan that asked for nothing would meet those rules, so this says what has to be asked for.
pub spec fn asks_for_enough(list: Readings, plan: Plan, budget: Int) -> Bool {
  plan.rates.size == list.size
    and (if air_cost(list, min_rates(list)) <= budget * 1000 {
      every i in 0..list.size { plan.rates[i] >= list[i].min_rate }
    })
    and if air_cost(list, full_rates(list)) <= budget * 1000 {
      plan.rates == full_rates(list) and not is_within(list, plan, budget - 1)
    }
}

// A focused reading falls short of its full rate only if nothing else has more than its safety
// minimum. If the minimums fit, it then has all that they leave.
pub spec fn puts_focus_next(list: Readings, plan: Plan, budget: Int, focus: Focus) -> Bool {
  plan.rates.size == list.size
    and if focus is some(at) {
      at < list.size
        and if plan.rates[at] != full_rates(list)[at] {
          plan.history == 0
            and (every i in 0..list.size { i == at or plan.rates[i] <= list[i].min_rate })
            and if air_cost(list, min_rates(list)) <= budget * 1000 {
              air_cost(list, plan.rates) + air_size(list[at]) > budget * 1000
            }
        }
    }
}

pub fn cost(list: Readings, rates: [Rate]) -> Int {
  require rates.size == list.size
  claim result == air_cost(list, rates) and result >= 0

  var total = 0
  for i, reading in list { total += rates[i] * reading.size() }

  total
}

// The smallest budget that covers these rates.
pub fn budget_for(list: Readings, rates: [Rate]) -> BytesPerSecond {
  require rates.size == list.size

  cost(list, rates).ceil_div(1000)
}

pub fn min_rates(list: Readings) -> List<Rate> {
  claim result.size == list.size and every i in 0..list.size { result[i] == list[i].min_rate }

  list.map(reading => reading.min_rate)
}

pub fn full_rates(list: Readings) -> List<Rate> {
  // Each is the slowest rate that sends a sample in every target's time.
  claim result.size == list.size and every i in 0..list.size {
    (result[i] - 1) * list[i].fresh_ms < 1_000_000 <= result[i] * list[i].fresh_ms
  }

  list.map(reading => reading.full_rate())
}

// Rates in proportion to sqrt(importance / (size * target)) make the sum of importance * age /
// target as small as the budget allows.
fn weight(reading: Reading) -> Weight {
  (reading.importance * 1_000_000_000_000 / (reading.size() * reading.fresh_ms)).isqrt()
}

fn rates_at(level: Level, low: [Rate], high: [Rate], weights: [Weight]) -> List<Rate> {
  require low.size == high.size == weights.size
  proved require every i in 0..low.size { low[i] <= high[i] }
  claim result.size == low.size and every i in 0..low.size { low[i] <= result[i] <= high[i] }

  List.filled_by(low.size, i => Rate(max(low[i], min(high[i], level * weights[i] / level_unit))))
}

// Raises the rates together from `low` toward `high`, as far as `limit` allows.
fn share(list: Readings, low: [Rate], high: [Rate], weights: [Weight], limit: Int) -> List<Rate> {
  require list.size == low.size == high.size == weights.size
  proved require air_cost(list, low) <= limit and every i in 0..list.size { low[i] <= high[i] }
  claim result.size == list.size and air_cost(list, result) <= limit
  claim every i in 0..list.size { low[i] <= result[i] <= high[i] }

  var best = copy low, fits: Level = 0, too_high = top_level + 1
  while too_high - fits > 1 {
    // Only rates that were found to fit are kept, so the budget holds whatever the weights are.
    invariant best.size == list.size and air_cost(list, best) <= limit

    level = fits + (too_high - fits) / 2
    rates = rates_at(level, low, high, weights)
    if cost(list, rates) <= limit { (best, fits) = (rates, level) } else { too_high = level }
  }

  best
}

proof fn cost_of_raising_one(list: [Reading], low: [Rate], high: [Rate], at: Size) {
  require at < list.size and list.size == low.size == high.size
  require every i in 0..list.size { i == at or low[i] == high[i] }
  claim air_cost(list, high) == air_cost(list, low) + (high[at] - low[at]) * air_size(list[at])

  sum_differs_at(
    range_list(0, list.size),
    at,
    i => (low.get(i) else 0) * air_size(list[i]),
    i => (high.get(i) else 0) * air_size(list[i]),
  )
}

// The safety minimums, with one reading raised as near to its full rate as `limit` allows.
fn focused_minimums(list: Readings, at: Size, limit: Int) -> List<Rate> {
  require at < list.size
  proved require air_cost(list, min_rates(list)) <= limit
  claim result.size == list.size and air_cost(list, result) <= limit
  claim every i in 0..list.size { i == at or result[i] == list[i].min_rate }
  claim list[at].min_rate <= result[at] <= full_rates(list)[at]
  claim result[at] == full_rates(list)[at] or air_cost(list, result) + air_size(list[at]) > limit

  var rates = min_rates(list)
  spare = limit - cost(list, rates)
  rates[at] = min(list[at].full_rate(), rates[at] + spare / list[at].size())
  proof cost_of_raising_one(list, min_rates(list), rates, at)
  rates
}

// The budget goes to the safety minimums, the focus, the other readings and history, in that order.
pub fn choose(list: Readings, budget: BytesPerSecond, focus: Focus = none) -> Plan {
  require if focus is some(i) { i < list.size }
  claim is_within(list, result, budget)
  claim puts_safety_first(list, result)
  claim puts_history_last(list, result)
  claim asks_for_enough(list, result, budget)
  claim puts_focus_next(list, result, budget, focus)
  claim every i in 0..list.size { result.rates[i] <= full_rates(list)[i] }

  limit = budget * 1000
  (least, most) = (min_rates(list), full_rates(list))
  spare = limit - cost(list, most)
  if spare >= 0 { return Plan { rates: most, history: spare / 1000 } }

  if cost(list, least) > limit {
    // Each safety reading gets the same fraction of its minimum.
    weights: List<Weight> = list.map(reading => Weight(max(reading.min_rate, 1)))
    rates = share(list, List.filled(list.size, Rate(0)), least, weights, limit)
    return Plan { rates, history: 0 }
  }

  var assured = least
  if focus is some(i) {
    assured = focused_minimums(list, i, limit)
    if assured[i] < most[i] { return Plan { rates: assured, history: 0 } }
  }

  rates = share(list, assured, most, list.map(reading => weight(reading)), limit)
  Plan { rates, history: 0 }
}

proof fn cost_of_raising(list: [Reading], low: [Rate], high: [Rate], at: Size) {
  require at < list.size and list.size == low.size == high.size
  require low[at] < high[at] and every i in 0..list.size { low[i] <= high[i] }
  claim air_cost(list, high) >= air_cost(list, low) + air_size(list[at])

  between = low.with_item_at(at, high[at])
  cost_of_raising_one(list, low, between, at)
  sum_le(
    range_list(0, list.size),
    i => (between.get(i) else 0) * air_size(list[i]),
    i => (high.get(i) else 0) * air_size(list[i]),
  )
}

// A focus never slows its own reading. Nor does it take any part of a safety minimum, even if the
// minimums don't all fit.
pub fn focus_does_no_harm(list: Readings, budget: BytesPerSecond, at: Size) -> ProofOnly<Bool> {
  require at < list.size
  claim result

  (focused, usual) = (choose(list, budget, at).rates, choose(list, budget).rates)
  prove if air_cost(list, min_rates(list)) <= budget * 1000 { focused[at] >= usual[at] } by {
    // Otherwise the usual rates would be over the budget.
    if focused[at] < usual[at] { cost_of_raising(list, focused, usual, at) }
  }

  prove if air_cost(list, min_rates(list)) > budget * 1000 { focused == usual }
  proof_only(
    focused[at] >= usual[at]
      and every i in 0..list.size { focused[i] >= min(usual[i], list[i].min_rate) }
  )
}
