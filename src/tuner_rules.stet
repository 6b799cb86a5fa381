// The terms of the tuner's claims. Each compares the tuner before and after it hears a frame.
part of tuner

// No clock that keeps time could have shown this uptime before the value's time.
pub spec fn is_no_fresher_than_true(value: Value, boot: Boot, uptime: Int) -> Bool {
  every time: MonotonicTime {
    if boot.sync.allows(uptime, time) { value.taken_at <= time }
  }
}

pub spec fn is_one_of(
  value: Value,
  list: [Reading],
  reading: Int,
  boot: Boot,
  samples: [Sample],
) -> Bool {
  value.boot == boot.order
    and list.get(reading) is some(listed)
    and is_no_fresher_than_true(value, boot, Int(value.number) * listed.fresh_ms)
    and any sample in samples {
      sample.id.reading == reading
        and sample.id.number == value.number
        and sample.value == value.bytes
    }
}

// A value only changes to one that the frame has for that reading, with the order of the boot that
// sent it, and a time that doesn't make it look fresher than it is.
pub spec fn shows_only_what_came(before: Tuner, after: Tuner, frame: Frame) -> Bool {
  every i, shown in after.board.values {
    shown == before.board.values[i]
      or (shown is some(value)
        and after.link.boot is some(boot)
        and boot.id == frame.boot
        and frame.body is :samples(_, samples)
        and is_one_of(value, after.list, i, boot, samples))
  }
}

pub spec fn is_up_to(shown: Board, boot: Boot, id: SampleId) -> Bool {
  shown.values.get(id.reading) is some(some(value))
    and value.boot == boot.order
    and value.number >= id.number
}

// Each sample from the current boot is shown, unless a later one of that boot is.
pub spec fn shows_the_newest(
  before: Tuner,
  after: Tuner,
  frame: Frame,
  now: MonotonicTime,
) -> Bool {
  if before.link.is_current(frame, now) and frame.body is :samples(_, samples) {
    after.link.boot is some(boot)
      and every sample in samples { is_up_to(after.board, boot, sample.id) }
  }
}

// An answer restores contact after anything, and so do samples from the current boot.
pub spec fn reconnects(before: Tuner, after: Tuner, frame: Frame, now: MonotonicTime) -> Bool {
  if before.link.is_answer(frame)
      or (before.link.is_current(frame, now) and frame.body is :samples(_, _)) {
    after.link.state is :up and after.link.boot?.id == frame.boot
  }
}
