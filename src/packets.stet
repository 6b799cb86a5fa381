// Finds out whether the radio carries long requests. Any radio carries a packet the size of the
// car's frames, but a request that wants a lot of history is longer.
import ./link
import ./wire { Ticket }

const short_bytes = 255

// Noise seldom takes this many in a row, and the car only gives up on the van after ten
// seconds.
const max_long_unanswered = 8

// A long request is still tried after this many short ones, in case it was noise or the radio has
// been changed.
const max_pause = 4

pub type Packets {
  long_tickets: Deque<Ticket> = Deque(),
  unanswered: Size = 0,  // how many long requests have left since one was answered
  pause: Size = 0,       // how many more requests have to be short
}

pub fn Packets.new() -> Packets { Packets {} }

pub fn Packets.must_be_short(self) -> Bool { @pause > 0 }

// How many bytes of wanted samples can be added to a request of this size, or none if there's no
// limit. One whose rates leave no room can't be helped, and so isn't held back.
pub fn Packets.room(self, bytes: Size) -> Size? {
  if not @must_be_short() or bytes > short_bytes - wire.max_wanted_bytes { return none }
  short_bytes - bytes
}

pub fn Packets.note_request(edit self, ticket: Ticket, bytes: Size) {
  if bytes <= short_bytes {
    @pause = max(@pause - 1, 0)
    return
  }

  @long_tickets.push_back(ticket)
  if @long_tickets.size > link.max_awaited { _ = @long_tickets.pop_front() }

  // The pause grows by steps, so that a run of bad luck costs little.
  @unanswered += 1
  @pause = (@unanswered + 1 - max_long_unanswered).clamp(0, max_pause)
}

pub fn Packets.note_answer(edit self, ticket: Ticket) {
  if @long_tickets.any(long => long == ticket) { (@unanswered, @pause) = (0, 0) }
}

test "requests are kept short while long ones go unanswered, and no longer" {
  var packets = Packets.new(), sizes = ""
  for number in 0..32 {
    ticket = Ticket { run: 1, number }
    is_short = packets.must_be_short()
    packets.note_request(ticket, if is_short { 255 } else { 256 })
    if is_short or number >= 22 { packets.note_answer(ticket) }
    sizes += if is_short { "." } else { "L" }
  }

  expect sizes == "LLLLLLLL.L..L...L....L....LLLLLL"
}
