fn breach(number: u32, value: Int = 61) -> Breach {
  Breach { number, taken_at: Moment.from_ms(number), value, position: 0 }
}

// The first and last number of each excursion.
fn spans(period: PeriodMs, numbers: List<u32>) -> List<(u32, u32)> {
  var found = Excursions.new(:high, period)
  for number in numbers { _ = found.add(breach(number)) }
  found.all.map(each => (each.first.number, each.last.number))
}

test "samples are one excursion if they're up to 10 seconds apart, or next in number" {
  expect spans(500, [0, 20, 41]) == [(0, 20), (41, 41)]
  expect spans(3000, [0, 3, 7]) == [(0, 3), (7, 7)]
  expect spans(30_000, [0, 1, 3]) == [(0, 1), (3, 3)]
  expect spans(10, [4_294_967_295, 0]) == [(0, 0), (4_294_967_295, 4_294_967_295)]
}

test "a recovered sample can start, lengthen or join excursions, and only the first is new" {
  var found = Excursions.new(:high, 1000)
  expect [50, 20, 30, 40, 35, 35, 9].map(number => found.add(breach(u32(number))))
    == [true, true, false, false, false, false, true]
  expect found.all.map(each => (each.first.number, each.last.number)) == [(9, 9), (20, 50)]
}

// The 10-second rule in README.md, for samples that are in order.
fn plain_excursions(side: Side, period: Int, sorted: [Breach]) -> List<Excursion> {
  var groups = List<List<Breach>>()
  for i, each in sorted {
    steps = if i == 0 { 99_999 } else { Int(each.number - sorted[i - 1].number) }
    if steps != 1 and steps * period > 10_000 { groups.push([]) }
    groups[groups.size - 1].push(each)
  }

  groups.map(group => {
    by_value = group.sorted_by(each => if side is :low { each.value } else { -each.value })
    Excursion {
      first: group[0],
      last: group[group.size - 1],
      worst: by_value[0],
      samples: group.size,
    }
  })
}

type Value = Int where -2 <= it <= 2

test "the order of arrival changes nothing" (side: Side, samples: Map<u8, Value>) {
  period: PeriodMs = each(500, 1000, 3000, 10_000, 30_000)
  arrivals = samples.map((number, value) => breach(number, value))
  var found = Excursions.new(side, period)
  for each in arrivals { _ = found.add(each) }
  expect found.all == plain_excursions(side, period, arrivals.sorted_by(each => each.number))
}
