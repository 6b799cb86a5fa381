// The newest value of each reading, which is what the live display shows.

// `boot` counts the car's boots in the order that they were seen.
pub data Value { boot: Size, number: u32, bytes: List<u8>, taken_at: MonotonicTime }

pub type Board { pub readonly values: List<Value?> }
  claim every method { never_goes_back(old self, self) }

pub spec fn is_newer(a: Value, b: Value) -> Bool {
  a.boot > b.boot or (a.boot == b.boot and a.number > b.number)
}

// Each value that was shown is still there, or has been replaced by a newer one.
pub spec fn never_goes_back(before: Board, after: Board) -> Bool {
  after.values.size == before.values.size and every i in 0..before.values.size {
    if before.values[i] is some(was) {
      after.values[i] is some(now) and (now == was or is_newer(now, was))
    }
  }
}

pub fn Board.new(readings: Size) -> Board {
  claim result.values.size == readings

  Board { values: List<Value?>.filled(readings, none) }
}

// Live and recovered samples both come here, since either can be the newest.
pub fn Board.offer(edit self, reading: Size, take value: Value) {
  require reading < @values.size
  claim @values[reading] is some(shown) and not is_newer(old value, shown)
  claim every i, shown in @values {
    shown == (old @values)[i] or (i == reading and shown == old value)
  }

  if @values[reading] is some(shown) and (shown.boot, shown.number) >= (value.boot, value.number) {
    return
  }

  @values[reading] = value
}

test "only a newer sample replaces a value, and any sample of a later boot is newer" {
  var board = Board.new(2), shown = List<u32>()
  for (boot, number) in [(1, 50), (1, 20), (1, 51), (2, 3), (1, 99), (2, 2)] {
    board.offer(1, Value { boot, number: u32(number), bytes: [], taken_at: Clock.monotonic() })
    shown.push(board.values[1]?.number else panic("a value was offered"))
  }

  expect shown == [50, 50, 51, 3, 3, 3] and board.values[0] is none
}
