// A tuner that starts from the history which earlier runs left.
import time
import server/scenarios { checkpoint, start_command, wait, write_file }
import ../helpers/machines {
  expect_whole_history, follow, is_fresh_and_complete, last_screen, run_arguments, start_car,
  voltage_in,
}
import ../helpers/samples_file { numbers_of, samples_header, saved_rows, saved_text }
import ../helpers/screen { row }
import ../main { with_tool }

with scenarios

type CarName = car | other
type Pause = Int where 0 <= it <= 20

// After a pause, in which the car may reboot, a new tuner follows it for a while.
data Visit { name: CarName, pause: Pause, reboots: Bool }

type Visits = List<Visit> where it.size <= 5

// Returns the last screen, from a visit to the first car that's long enough to fetch everything.
fn make_visits(visits: [Visit]) -> Text {
  var cars = CarName.all.map(name => {
    wait(3s)
    start_car("1000:999s", name.name)
  })

  _ = follow("car", 6s)
  for Visit { name, pause, reboots } in visits {
    if reboots { cars[Int(name)].signal(:kill) }
    wait(1s + 1s * pause)
    if reboots { cars[Int(name)] = start_car("1000:999s", name.name) }
    _ = follow(name.name, 6s)
  }

  follow("car", 30s)
}

// What the file lacks of the pack's voltage, from each boot but the one in its last row. A boot
// lasts until the next began, and at least until its own last sample.
fn voltage_lacking() -> Duration {
  rows = saved_rows()
  expect rows.size == saved_text().lines().size - 1  // Nothing has crashed, so all are whole.
  var starts = Map<Text, Moment>(), ends = Map<Text, Moment>()
  for each in rows {
    taken_at = time.parse(each.time) else panic("a row has a time")
    period = if each.reading == "cell_voltages" { 1s } else { 500ms }
    starts[each.boot] = taken_at - period * each.number
    ends[each.boot] = max(ends.get(each.boot) else taken_at, taken_at)
  }

  var lacking = 0s
  for boot, start in starts {
    if boot == rows.last()?.boot { continue }
    next = starts.values().filter(other => other > start).min() else start
    kept = rows.count(each => each.boot == boot and each.reading == "pack_voltage")
    lacking += 500ms * ((max(next, ends[boot]) - start) / 500ms + 1 - kept)
  }

  lacking
}

// A row for this sample of the speed, in a boot that began this long before `now`.
fn speed_row(now: Moment, boot: Int, age: Duration, number: Int) -> Text {
  "{time.format(now - age + 500ms * number)},speed,1.0,{boot},{number},live\n"
}

test "a tuner that's restarted fetches only what its history lacks" {
  with_tool(() => {
    _ = start_car("1000:999s")
    first = start_command(run_arguments)
    wait(15s)
    first.signal(:kill)
    wait(10s)

    // The last row is torn inside its number.
    torn = saved_text().cut_last(',').0
    write_file("log/samples.csv", torn[..torn.size - 1])

    _ = start_command(run_arguments)
    wait(20s)
    expect_whole_history(43)
  })
}

test "a row that a power cut left zeros in is fetched again" {
  with_tool(() => {
    _ = start_car("1000:999s")
    first = start_command(run_arguments)
    wait(15s)
    first.signal(:kill)
    wait(1s)
    expect not saved_rows().is_empty()
    write_file("log/samples.csv", saved_text().replace(":00:05", "\0\0\0\0\0\0"))
    _ = start_command(run_arguments)
    wait(20s)
    expect_whole_history(30)
  })
}

test "a whole row whose time or value can't be read isn't fetched again" {
  is_time = each(true, false)
  with_tool(() => {
    _ = start_car("1000:999s")
    _ = follow("car", 15s)
    var rows = saved_rows()
    if is_time { rows[0].time = "junk" } else { rows[0].value = "junk" }
    write_file("log/samples.csv", samples_header + rows.map(each => each.line()).join(""))
    expect is_fresh_and_complete(follow("car", 20s))
    expect_whole_history(30)
  })
}

test "a history from an earlier boot hides nothing of this one" {
  with_tool(() => {
    car = start_car("1000:999s")
    first = start_command(run_arguments)
    wait(15s)
    for process in [first, car] { process.signal(:kill) }
    wait(1s)
    _ = start_car("1000:999s")
    _ = start_command(run_arguments)
    wait(15s)
    expect numbers_of("speed", saved_rows()).count(number => number == 3) == 2
  })
}

test "going to another car and back saves nothing twice, and fetches what was missed" {
  with_tool(() => {
    _ = start_car("1000:999s")
    _ = follow("car", 25s)
    _ = start_car("1000:999s", "other")
    _ = follow("other", 10s)
    expect is_fresh_and_complete(follow("car", 35s))
    expect_whole_history(68)
  })
}

test "what a reboot wiped is still shown as lost after the tuner is restarted" {
  (stop_at, start_at) = each((40s, 48s), (60s, 60s))
  with_tool(() => {
    _ = start_car("3000:20s,0:25s,reboot,3000:60s")
    _ = follow("car", stop_at)
    wait(start_at - stop_at)
    expect 24s <= row(follow("car", 80s - start_at), "pack_voltage").time_lost() <= 28s
  })
}

test "a boot lasts through a night, or years, and at least until its own last sample" {
  (rows, lost): (List<(Int, Duration, Int)>, Str) = each(
    ([(1, 10h, 0)], "10h00m"),
    ([(1, 30_000h, 0)], "30000h00m"),
    ([(2, 30s, 0), (1, 50s, 0)], "50s"),
    ([(1, -1h, 0), (1, -1h, 20)], "9.5s"),             // The date has been set back since.
    ([(1, 90s, 0), (2, 70s, 0), (2, 30s, 2)], "49s"),  // It was set forward during the second boot.
  )

  with_tool(() => {
    now = Moment.from_ms(checkpoint().at)
    saved = rows.map(((boot, age, number)) => speed_row(now + 250ms, boot, age, number)).join("")
    write_file("log/samples.csv", "{samples_header}{saved}")
    _ = start_car("1000:999s")
    expect row(follow("car", 10s), "speed").lost == lost
  })
}

test "whichever boots the runs meet, nothing is saved twice, and what's lacking is lost" (
  visits: Visits,
) {
  with_tool(() => {
    screen = make_visits(visits)
    expect is_fresh_and_complete(screen)
    expect_whole_history(28)
    (shown, lacking) = (row(screen, "pack_voltage").time_lost(), voltage_lacking())
    expect lacking - 2s <= shown <= (lacking + 2s).round_up(if shown < 2m { 1s } else { 1m })
  })
}

test "whenever the tuner is restarted, in contact or not, all that isn't saved shows as a gap" {
  (stop_at, pause) = (1s * each(5, 14, 24, 38), 1s * each(0, 12))
  with_tool(() => {
    _ = start_car("1000:10s,0:10s,reboot,1000:8s,0:6s,reboot,0:4s,1000:999s")
    _ = follow("car", stop_at)
    wait(pause)
    tuner = start_command(run_arguments)
    wait(100ms)
    for seconds in 1..=15 by 2 {
      wait(1s)
      shown = row(last_screen(tuner), "pack_voltage")
      (elapsed, saved_then) = (stop_at + pause + 1s * seconds, voltage_in(saved_rows()))

      // What had come by then is in the file a second later. The screen doesn't count the last
      // second, and takes three more to notice a dropout. It rounds both times up, and each of the
      // three boots has a sample at 0 s.
      wait(1s)
      expect elapsed - voltage_in(saved_rows()) - 4s
        <= shown.time_missing() + shown.time_lost()
        <= elapsed + 1.5s - saved_then + 2s
    }
  })
}
