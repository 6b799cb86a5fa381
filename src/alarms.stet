// Sums up each limit that's been broken, for its line on the screen.
import ./board { Board }
import ./excursions { Breach, Excursions }
import ./readings { Readings }
import ./watch { Limit, Watch, breaks }

// It's active while the displayed value breaks the limit. The rest covers all of its excursions.
pub data Alarm { limit: Limit, is_active: Bool, worst: Breach, count: Int, last: Moment }

// The value on the display breaks this limit.
pub spec fn is_showing(list: Readings, shown: Board, limit: Limit) -> Bool {
  list.get(limit.reading) is some(reading)
    and shown.values.get(limit.reading) is some(some(value))
    and breaks(reading, limit.side, reading.numbers(value.bytes))
}

fn is_active(list: Readings, shown: Board, limit: Limit) -> Bool {
  claim result == is_showing(list, shown, limit)

  reading = list[limit.reading]
  shown.values[limit.reading] is some(value)
    and watch.worst_position(reading, limit.side, reading.numbers(value.bytes)) is not none
}

// Samples of different boots can only be put in order by their times.
fn sum_up(limit: Limit, is_active: Bool, by_boot: Map<u32, Excursions>) -> Alarm {
  claim result.limit == limit and result.is_active == is_active

  wholes = by_boot.filter_map((_, found) => found.whole())
  first = wholes.first() else panic("a limit that's been broken has an excursion")
  var worst = first.worst, last = first.last.taken_at
  for whole in wholes {
    other = whole.worst
    is_earlier = (other.taken_at, other.position) < (worst.taken_at, worst.position)
    if limit.side.is_beyond(other.value, worst.value)
        or (other.value == worst.value and is_earlier) {
      worst = other
    }

    last = max(last, whole.last.taken_at)
  }

  Alarm { limit, is_active, worst, count: by_boot.map((_, found) => found.all.size).sum(), last }
}

// The active ones are first, then safety readings, and then it goes by the list, low before high.
pub fn by_urgency(watched: Watch, shown: Board) -> List<Alarm> {
  claim result.size == watched.broken.size
  claim every limit, _ in watched.broken {
    any alarm in result { alarm.limit == limit }
  }

  claim every alarm in result {
    alarm.is_active == is_showing(watched.list, shown, alarm.limit)
  }

  list = watched.list
  var all = watched.broken.map((limit, by_boot) => {
    sum_up(limit, is_active(list, shown, limit), by_boot)
  })

  all.sort_by(alarm => {
    Limit { reading, side } = alarm.limit
    (not alarm.is_active, not list[reading].is_safety(), reading, Int(side))
  })

  all
}
