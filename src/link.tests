fn answer(ticket: Ticket, boot: u32, uptime: Uptime, list_id: u32 = 5) -> Frame {
  Frame { boot, uptime, sent: 0, body: :status(Status { ticket, list_id, oldest: 0 }) }
}

fn samples(boot: u32, uptime: Uptime) -> Frame {
  Frame { boot, uptime, sent: 0, body: :samples(:live, []) }
}

// The car has been up for 10 s, on boot 7.
fn connected(now: MonotonicTime) -> Link {
  var link = Link.new(1, 5, now)
  expect link.hear(samples(7, 10_000), now) is :ignored
  ticket = link.next_ticket(now)
  expect link.hear(answer(ticket, 7, 10_000), now) is :new_boot(none)
  link
}

test "silence is a dropout, which any frame of the same boot ends" {
  now = Clock.monotonic()
  var link = connected(now)
  expect not link.notice_silence(now + 2s) and link.notice_silence(now + 3s)
  expect not link.notice_silence(now + 4s) and link.state is :down
  expect link.hear(samples(7, 15_000), now + 5s) is :same_boot and link.state is :up
}

test "late frames from before a reboot don't look like another one" {
  now = Clock.monotonic()
  var link = connected(now)
  first = link.next_ticket(now)
  second = link.next_ticket(now + 1s)
  expect link.hear(answer(first, 8, 0), now + 2s) is :new_boot(some(_))
  expect link.hear(answer(second, 7, 11_000), now + 2s) is :ignored
  expect link.hear(samples(7, 11_000), now + 2s) is :ignored
  expect link.boot?.id == 8 and link.boot?.order == 2
}

test "an answer to another run of the tuner isn't believed" {
  now = Clock.monotonic()
  var link = connected(now)
  ticket = Ticket { ..link.next_ticket(now), run: 2 }
  expect link.hear(answer(ticket, 8, 0), now) is :ignored
}

test "an answer that waited in a queue doesn't make the car's clock look later" {
  now = Clock.monotonic()
  var link = connected(now)
  ticket = link.next_ticket(now + 1s)
  _ = link.hear(answer(ticket, 7, 11_000), now + 9s)
  expect link.boot?.began == now - 10s
}

test "a frame from the far future is ignored" {
  now = Clock.monotonic()
  var link = connected(now)
  expect link.hear(samples(7, wire.max_uptime), now) is :ignored and link.boot?.uptime == 10_000
}

test "a car with another list of readings isn't connected to" {
  now = Clock.monotonic()
  var link = Link.new(1, 5, now)
  ticket = link.next_ticket(now)
  expect link.hear(answer(ticket, 7, 0, list_id: 6), now) is :ignored and link.state is :wrong_list
}

test "a clock that runs slow through a dropout, or a jump in ours, isn't taken for a reboot" {
  now = Clock.monotonic()
  var link = connected(now)
  (has_jumped, uptime) = each((false, 105_000), (true, 10_000))
  if has_jumped { link.note_jump(now + 100s) }
  ticket = link.next_ticket(now + 100s)
  expect link.hear(answer(ticket, 7, uptime), now + 100s) is :same_boot
}
