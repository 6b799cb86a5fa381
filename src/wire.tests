import ./readings { Reading }

const list: Readings = [
  Reading { name: "volts", bytes: 2, fresh_ms: 100 },
  Reading { name: "cells", bytes: 1, count: 3, fresh_ms: 1000 },
]

const ticket = Ticket { run: 9, number: 1 }

fn volts(number: u32) -> Sample {
  Sample { id: SampleId { reading: 0, number }, value: [1, 2] }
}

fn frame_of(take body: Body) -> Frame { Frame { boot: 7, uptime: 300, sent: 5, body } }

test "messages are laid out as PROTOCOL.md says" {
  wanted: List<SampleId> = [SampleId { reading: 0, number: 3 }, SampleId { reading: 0, number: 2 }]
  request = Request { ticket, list_id: 4, plan: Plan { rates: [128, 0], history: 50 }, wanted }
  expect unsealed(request.encode()) == ['R', 0, 0, 0, 9, 1, 0, 0, 0, 4, 50, 2, 0x80, 1, 0, 6, 1]
  expect unsealed(frame_of(:samples(:recovered, [volts(3)])).encode())
    == ['H', 0, 0, 0, 7, 0xac, 2, 5, 0, 0, 0, 0, 3, 1, 2]
  expect unsealed(frame_of(:status(Status { ticket, list_id: 4, oldest: 6 })).encode())
    == ['S', 0, 0, 0, 7, 0xac, 2, 5, 0, 0, 0, 9, 1, 0, 0, 0, 4, 6]
  expect list_id(list) == crc.crc32(0, "volts,2,1,0,100\ncells,1,3,0,1000\n")
}

test "a request reads back" (request: Request) {
  expect decode_request(request.encode()) == request
}

test "a frame reads back" (boot: u32, sent: Size, status: Status, source: Source, numbers: [u16]) {
  samples = numbers.map(number => volts(number))
  body = each(Body.status(status), Body.samples(source, samples))
  frame = Frame { boot, uptime: max_uptime, sent, body }
  expect decode_frame(frame.encode(), list) == frame
}

test "the fullest frame fits in a radio packet" {
  empty = Frame { boot: 0, uptime: max_uptime, sent: Size.largest(), body: :samples(:live, []) }
  expect empty.encode().size + max_sample_bytes <= 255
}

test "a frame that's cut short or has a flipped bit is ignored" {
  whole = frame_of(:samples(:live, [volts(3)])).encode()
  for at in 0..whole.size {
    expect decode_frame(whole[..at], list) is none
    for bit in 0..8 {
      var flipped = copy whole
      flipped[at] ^= u8(1) << bit
      expect decode_frame(flipped, list) is none
    }
  }
}

test "a frame of an unknown kind, with bytes left over or from past 400 days is ignored" {
  status = unsealed(frame_of(:status(Status { ticket, list_id: 4, oldest: 6 })).encode())
  var too_old: List<u8> = ['L', 0, 0, 0, 7]
  for number in [max_uptime + 1, 0] { leb128.put(edit too_old, u64(number)) }
  message = each(concat(["R", status[1..]]), concat([status, "x"]), too_old)
  expect decode_frame(sealed(message), list) is none
}

test "a frame that can't be true is ignored" {
  body = each(
    Body.samples(:live, [volts(4)]),  // It's from the future.
    Body.samples(:live, [Sample { ..volts(0), id: SampleId { reading: 2, number: 0 } }]),
    Body.samples(:live, [Sample { ..volts(0), value: [1] }]),
    Body.status(Status { ticket, list_id: 4, oldest: 301 }),
  )
  expect decode_frame(frame_of(body).encode(), list) is none
}

test "the samples that fit in a request's room are as many as can" (request: Request, room: u8) {
  count = count_that_fit(request.wanted, room)
  bare = Request { ..request, wanted: [] }.encode().size
  for size in 0..=request.wanted.size {
    added = Request { ..request, wanted: request.wanted[..size] }.encode().size - bare
    expect (added <= room) == (size <= count) and added <= size * max_wanted_bytes
  }
}
