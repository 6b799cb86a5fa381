import ./plan { Plan }
import ./readings { Reading }

const list: Readings = [Reading { name: "cells", bytes: 1, count: 95, fresh_ms: 100 }]

// Asks for 1,000 B/s, and returns the bytes that arrive in each second, and the boots heard from.
fn flood(route: Str, seconds: Size) -> (List<Int>, Size) {
  conditions = Conditions { route: Route.read(route) else panic("a test's route is valid") }
  var drive = Drive.new(list, conditions, 1), totals = List<Int>(), boots = Set<u32>()
  for second in 0..seconds {
    request = wire.Request {
      ticket: wire.Ticket { run: 1, number: second },
      list_id: wire.list_id(list),
      plan: Plan { rates: [10_000], history: 0 },
      wanted: [],
    }

    _ = drive.hear(request.encode(), 1s * second)
    totals.push(0)
    for tenth in 0..10 {
      for packet in drive.advance(1s * second + 100ms * tenth) {
        totals[second] += packet.size
        boots.add(wire.decode_frame(packet, list)?.boot else panic("the car's frames are valid"))
      }
    }
  }

  (totals, boots.size)
}

test "what gets through follows the route, which repeats" {
  (totals, boots) = flood("5000:2s,0:2s,400:4s", 10)
  expect totals[1] > 1000 and totals[2..4] == [0, 0] and totals[9] > 1000
  expect 1400 < totals[4..8].sum() <= 1600 and boots == 1
}

test "a fast radio carries more in a tick than its queue holds" {
  conditions = Conditions { route: Route { legs: [:stretch(1_000_000, 9)] } }
  many = Readings(List.filled(50, list[0]))
  var drive = Drive.new(many, conditions, 1)
  request = wire.Request {
    ticket: wire.Ticket { run: 1, number: 0 },
    list_id: wire.list_id(many),
    plan: plan.choose(many, 50_000),
    wanted: [],
  }

  expect drive.hear(request.encode(), 0s)
  expect drive.advance(100ms).sum(packet => packet.size) > 10_000
}

test "each reboot has a new number" { expect flood("5000:2s,reboot", 6).1 == 3 }

test "a route reads back, and a bad one is refused" {
  expect Route.read("20:3s,reboot,0:1s")?.text() == "20:3s,reboot,0:1s"
  expect Route.read(each("", "reboot", "20", "20:3", "20:0s", "-1:3s", "20:3s,")) is none
}
