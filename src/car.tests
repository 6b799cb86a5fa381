const list: Readings = [
  Reading { name: "speed", bytes: 1, count: 5, fresh_ms: 100 },
  Reading { name: "volts", bytes: 1, count: 5, fresh_ms: 100, min_rate: 1000 },
]

fn request(number: Size, rates: [Rate], history: u16 = 0, wanted: [u32] = []) -> Request {
  Request {
    ticket: Ticket { run: 1, number },
    list_id: wire.list_id(list),
    plan: Plan { rates, history },
    wanted: wanted.map(each => SampleId { reading: 0, number: each }),
  }
}

// Returns the numbers of the samples of one reading that are sent between the two uptimes.
fn Car.sent_between(edit self, from: Uptime, to: Uptime, reading: u8 = 0) -> List<u32> {
  var numbers = List<u32>()
  for uptime in from..to by 100 {
    for frame in @advance(uptime) {
      expect frame.encode().size <= 255
      :samples(_, samples) = frame.body else panic("only a request gets a status")
      for sample in samples {
        if sample.id.reading == reading { numbers.push(sample.id.number) }
      }
    }
  }

  numbers
}

test "the car is quiet until it's asked, and then keeps to the rate" {
  var car = Car.new(list, 7, 1h)
  expect car.sent_between(0, 1000).is_empty()
  _ = car.hear(request(1, [2500, 0]), 950)
  expect car.sent_between(1000, 3000) == [10, 14, 18, 22, 26]
}

test "a late request, or one for another list, is answered but not obeyed" {
  var car = Car.new(list, 7, 1h)
  _ = car.hear(request(2, [5, 5]), 0)
  other = each(request(1, [9, 9]), request(3, [9]), Request { ..request(3, [9, 9]), list_id: 0 })
  expect car.hear(other, 0).body is :status(status) and status.ticket == other.ticket
  expect car.plan.rates == [5, 5]
}

test "history is paced, and what the log doesn't have is skipped" {
  var car = Car.new(list, 7, 3s)
  _ = car.sent_between(0, 5000)
  _ = car.hear(request(1, [0, 0], 20, [900, 45, 3, 44, 43, 42]), 4950)
  expect car.sent_between(5000, 6000) == [45, 44]
  expect car.sent_between(6000, 8000) == [43, 42]
}

test "a large batch is split into radio packets" {
  var car = Car.new(list, 7, 1h)
  _ = car.sent_between(0, 9000)
  wanted = List.filled_by(80, i => u32(i))
  _ = car.hear(request(1, [0, 0], 60_000, wanted), 8950)
  expect car.sent_between(9000, 9100) == wanted
}

test "a car that stops hearing the van sends only the safety minimums" {
  var car = Car.new(list, 7, 1h)
  _ = car.hear(request(1, [10_000, 10_000]), 0)
  expect car.sent_between(0, 10_000).size == 100
  _ = car.sent_between(10_000, 11_000)
  expect car.plan.rates == [0, 1000] and car.sent_between(11_000, 16_000, reading: 1).size == 5
}
