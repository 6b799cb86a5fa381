// The terms of the tuner's claims. Those with a `before` and an `after` compare the tuner on either
// side of a call, and the rest describe one value, frame or state.
part of tuner

// No clock that keeps time could have shown this uptime before the value's time.
pub spec fn is_no_fresher_than_true(value: Value, boot: Boot, uptime: Int) -> Bool {
  every time: MonotonicTime {
    if boot.sync.allows(uptime, time) { value.taken_at <= time }
  }
}

pub spec fn is_one_of(
  value: Value,
  list: [Reading],
  reading: Int,
  boot: Boot,
  samples: [Sample],
) -> Bool {
  value.boot == boot.order
    and list.get(reading) is some(listed)
    and is_no_fresher_than_true(value, boot, Int(value.number) * listed.fresh_ms)
    and any sample in samples {
      sample.id.reading == reading
        and sample.id.number == value.number
        and sample.value == value.bytes
    }
}

// A value only changes to one that the frame has for that reading, with the order of the boot that
// sent it, and a time that doesn't make it look fresher than it is.
pub spec fn shows_only_what_came(before: Tuner, after: Tuner, frame: Frame) -> Bool {
  every i, shown in after.board.values {
    shown == before.board.values[i]
      or (shown is some(value)
        and after.link.boot is some(boot)
        and boot.id == frame.boot
        and frame.body is :samples(_, samples)
        and is_one_of(value, after.list, i, boot, samples))
  }
}

pub spec fn is_up_to(shown: Board, boot: Boot, id: SampleId) -> Bool {
  shown.values.get(id.reading) is some(some(value))
    and value.boot == boot.order
    and value.number >= id.number
}

// Each sample from the current boot is shown, unless a later one of that boot is.
pub spec fn shows_the_newest(
  before: Tuner,
  after: Tuner,
  frame: Frame,
  now: MonotonicTime,
) -> Bool {
  if before.link.is_current(frame, now) and frame.body is :samples(_, samples) {
    after.link.boot is some(boot)
      and every sample in samples { is_up_to(after.board, boot, sample.id) }
  }
}

// The frame is an answer to a recent request, or has samples from the current boot.
spec fn is_trusted(contact: Link, frame: Frame, now: MonotonicTime) -> Bool {
  contact.is_answer(frame) or (contact.is_current(frame, now) and frame.body is :samples(_, _))
}

// Such a frame restores contact, whatever came before it.
pub spec fn reconnects(before: Tuner, after: Tuner, frame: Frame, now: MonotonicTime) -> Bool {
  if is_trusted(before.link, frame, now) {
    after.link.state is :up and after.link.boot?.id == frame.boot
  }
}

// What the tuner knows of one sample, from any boot.
pub spec fn Tuner.fate(self, boot: u32, reading: Int, number: Int) -> Fate {
  if @boots.current == boot and @recovery.tracks.get(reading) is some(track) {
    return track.fate(number)
  }

  boots.fate_in(@boots.accounts, boot, reading, number)
}

spec fn keeps_fates(before: Tuner, after: Tuner) -> Bool {
  every boot: u32 {
    every i in 0..before.list.size {
      every number in 0..number_limit {
        after.fate(boot, i, number) == before.fate(boot, i, number)
      }
    }
  }
}

// A sample that has been received stays so, whichever boot it's from and whichever comes next.
// Only the current boot's samples change at all.
pub spec fn forgets_nothing(before: Tuner, after: Tuner) -> Bool {
  every boot: u32 {
    every i in 0..before.list.size {
      every number in 0..number_limit {
        was = before.fate(boot, i, number)
        if was is :received or after.link.boot?.id != boot { after.fate(boot, i, number) == was }
      }
    }
  }
}

pub spec fn has_record(records: [Record], reading: Int, number: Int) -> Bool {
  any record in records {
    record.sample.id.reading == reading and record.sample.id.number == number
  }
}

// The frame says that this boot's log no longer reaches back to that uptime.
pub spec fn says_is_gone(frame: Frame, boot: u32, uptime: Int) -> Bool {
  frame.boot == boot and frame.body is :status(status) and uptime < status.oldest
}

// A sample only stops being missing if it's passed on in a record, or the car says that it's gone.
pub spec fn hides_no_gap(before: Tuner, after: Tuner, frame: Frame, records: [Record]) -> Bool {
  if after.link.boot is some(boot) {
    every i, reading in after.list {
      every number in 0..number_limit {
        was = before.fate(boot.id, i, number)
        fate = after.fate(boot.id, i, number)
        fate == was
          or (was is :missing
            and if fate is :received {
              has_record(records, i, number)
            } else {
              says_is_gone(frame, boot.id, number * reading.fresh_ms)
            })
      }
    }
  }
}

// Each of these samples was missing and is now received, and none is there twice.
spec fn are_news(before: Tuner, after: Tuner, records: [Record]) -> Bool {
  every j, record in records {
    id = record.sample.id
    before.fate(record.boot, id.reading, id.number) is :missing
      and after.fate(record.boot, id.reading, id.number) is :received
      and every i in 0..j { records[i].sample.id != id }
  }
}

// Every other sample's fate is as it was.
spec fn changes_only(before: Tuner, after: Tuner, records: [Record]) -> Bool {
  every i, track in after.recovery.tracks {
    before.recovery.tracks.get(i) is some(was) and every number in 0..number_limit {
      track.fate(number) == was.fate(number) or has_record(records, i, number)
    }
  }
}

// Each record is one of the frame's samples, and is new.
pub spec fn records_only_news(
  before: Tuner,
  after: Tuner,
  frame: Frame,
  records: [Record],
) -> Bool {
  are_news(before, after, records) and every record in records {
    record.boot == frame.boot and frame.body is :samples(_, samples) and samples.has(record.sample)
  }
}

// Nothing stays missing once it has come, or once an answer says that it's gone and it has had a
// second to arrive.
pub spec fn closes_gaps(before: Tuner, after: Tuner, frame: Frame, now: MonotonicTime) -> Bool {
  match frame.body {
    :samples(_, samples) => if before.link.is_current(frame, now) {
      every sample in samples {
        after.fate(frame.boot, sample.id.reading, sample.id.number) is not :missing
      }
    }
    :status(status) => if before.link.is_answer(frame) {
      every i, reading in after.list {
        every number in 0..number_limit {
          if number * reading.fresh_ms < min(status.oldest, frame.uptime - 1000) {
            after.fate(frame.boot, i, number) is not :missing
          }
        }
      }
    }
  }
}

// Only a change of boot changes what the other boots have lost. The one that's left is taken to
// have got as far as it can have, and each of the others as far as before. The new one began when
// its uptime says.
pub spec fn keeps_losses(before: Tuner, after: Tuner, frame: Frame, now: MonotonicTime) -> Bool {
  (if after.link.boot?.id == before.link.boot?.id {
    identical(after.boots, before.boots)
  } else {
    began = now - Duration.from_ms(frame.uptime)
    boots.notes_only_start(before.boots.accounts, after.boots.accounts, frame.boot, began)
  })
    and every id, was in before.boots.accounts {
      after.boots.accounts.get(id) is some(account)
        and account.reached
          == if before.link.boot is some(ended) and ended.id == id and after.link.boot?.id != id {
            max(was.reached, ended.uptime_at(sync.latest_start(frame.uptime, now)))
          } else {
            was.reached
          }
    }
}

// The sample is in an excursion of each limit that it breaks.
pub spec fn is_checked(watched: Watch, boot: u32, sample: Sample) -> Bool {
  SampleId { reading, number } = sample.id
  watched.list.get(reading) is some(listed)
    and watched.has_checked(boot, reading, number, listed.numbers(sample.value))
}

spec fn are_checked(watched: Watch, boot: u32, samples: [Sample]) -> Bool {
  every sample in samples { is_checked(watched, boot, sample) }
}
