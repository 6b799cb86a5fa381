// These tests run the real main on simulated machines.
import sim
import time
import server/scenarios {
  CommandResult, HostProcess, checkpoint, main_host, remove_file, run_command, set_disk_fault,
  start_command, udp_connect_to, wait, write_bytes, write_file,
}
import ./helpers/machines {
  default_list, expect_whole_history, follow, is_fresh_and_complete, last_screen, limited_list,
  run_arguments, start_car, start_demo, voltage_in,
}
import ./helpers/samples_file {
  numbers_of, replace_history, samples_header, saved_rows, saved_text, whole_rows,
}
import ./helpers/screen { limit_lines, row }
import ./wire

with scenarios

// Runs a scene on a simulated machine that has this program installed.
pub fn with_tool(scene: fn()) {
  scenarios.run(main, autostart: false, files: [("readings.csv", default_list)], scene)
}

test "the simulated car answers a request over UDP" {
  with_tool(() => {
    _ = start_command("car --readings readings.csv --listen 127.0.0.1:7411 --route 1000:9s")
    wait(1s)
    udp_connect_to("van", 7411)
    parsed = readings.parse(default_list)
    ticket = wire.Ticket { run: 1, number: 1 }
    request = wire.Request {
      ticket,
      list_id: wire.list_id(parsed),
      plan: plan.choose(parsed, 0),
      wanted: [],
    }

    reply = wire.decode_frame(write_bytes("van", request.encode(), 1s).bytes(), parsed)
    expect reply?.body is some(:status(status)) and status.ticket == ticket
  })
}

test "run refuses an unknown focus" {
  with_tool(() => {
    expect run_command("{run_arguments} --focus motor_temp") == CommandResult {
      exit_code: 2,
      stderr: "tuner: --focus: the list has no reading named \"motor_temp\"\n",
    }
  })
}

test "the help shows the focus" {
  command = each("--help", "run --help", "plan --help")
  with_tool(() => { expect run_command(command).stdout.contains("--focus NAME") })
}

test "a terminal is redrawn in place" {
  with_tool(() => {
    _ = start_car("1000:999s")
    tuner = start_command(run_arguments, has_terminal: true)
    wait(5s)
    expect tuner.terminal_output().contains("\u{1b}[HLINK UP")
  })
}

test "a tuner that's restarted fetches only what its history lacks" {
  with_tool(() => {
    _ = start_car("1000:999s")
    first = start_command(run_arguments)
    wait(15s)
    first.signal(:kill)
    wait(10s)

    // The last row is torn inside its number.
    torn = saved_text().cut_last(',').0
    write_file("log/samples.csv", torn[..torn.size - 1])

    _ = start_command(run_arguments)
    wait(20s)
    expect_whole_history(43)
  })
}

test "a history from an earlier boot hides nothing of this one" {
  with_tool(() => {
    car = start_car("1000:999s")
    first = start_command(run_arguments)
    wait(15s)
    for process in [first, car] { process.signal(:kill) }
    wait(1s)
    _ = start_car("1000:999s")
    _ = start_command(run_arguments)
    wait(15s)
    expect numbers_of("speed", saved_rows()).count(number => number == 3) == 2
  })
}

test "going to another car and back saves nothing twice, and fetches what was missed" {
  with_tool(() => {
    _ = start_car("1000:999s")
    _ = follow("car", 25s)
    _ = start_car("1000:999s", "other")
    _ = follow("other", 10s)
    expect is_fresh_and_complete(follow("car", 35s))
    expect_whole_history(68)
  })
}

test "what a reboot wiped is still shown as lost after the tuner is restarted" {
  (stop_at, start_at) = each((40s, 48s), (60s, 60s))
  with_tool(() => {
    _ = start_car("3000:20s,0:25s,reboot,3000:60s")
    _ = follow("car", stop_at)
    wait(start_at - stop_at)
    expect 24s <= row(follow("car", 80s - start_at), "pack_voltage").time_lost() <= 28s
  })
}

type CarName = car | other
type Pause = Int where 0 <= it <= 20

// After a pause, in which the car may reboot, a new tuner follows it for a while.
data Visit { name: CarName, pause: Pause, reboots: Bool }

type Visits = List<Visit> where it.size <= 5

// Returns the last screen, from a visit to the first car that's long enough to fetch everything.
fn make_visits(visits: [Visit]) -> Text {
  var cars = CarName.all.map(name => {
    wait(3s)
    start_car("1000:999s", name.name)
  })

  _ = follow("car", 6s)
  for Visit { name, pause, reboots } in visits {
    if reboots { cars[Int(name)].signal(:kill) }
    wait(1s + 1s * pause)
    if reboots { cars[Int(name)] = start_car("1000:999s", name.name) }
    _ = follow(name.name, 6s)
  }

  follow("car", 30s)
}

// What the file lacks of the pack's voltage, from each boot but the one in its last row. A boot
// lasts until the next began, and at least until its own last sample.
fn voltage_lacking() -> Duration {
  rows = saved_rows()
  expect rows.size == saved_text().lines().size - 1  // Nothing has crashed, so all are whole.
  var starts = Map<Text, Moment>(), ends = Map<Text, Moment>()
  for each in rows {
    taken_at = time.parse(each.time) else panic("a row has a time")
    period = if each.reading == "cell_voltages" { 1s } else { 500ms }
    starts[each.boot] = taken_at - period * each.number
    ends[each.boot] = max(ends.get(each.boot) else taken_at, taken_at)
  }

  var lacking = 0s
  for boot, start in starts {
    if boot == rows.last()?.boot { continue }
    next = starts.values().filter(other => other > start).min() else start
    kept = rows.count(each => each.boot == boot and each.reading == "pack_voltage")
    lacking += 500ms * ((max(next, ends[boot]) - start) / 500ms + 1 - kept)
  }

  lacking
}

test "whichever boots the runs meet, nothing is saved twice, and what's lacking is lost" (
  visits: Visits,
) {
  with_tool(() => {
    screen = make_visits(visits)
    expect is_fresh_and_complete(screen)
    expect_whole_history(28)
    (shown, lacking) = (row(screen, "pack_voltage").time_lost(), voltage_lacking())
    expect lacking - 2s <= shown <= (lacking + 2s).round_up(if shown < 2m { 1s } else { 1m })
  })
}

test "whenever the tuner is restarted, in contact or not, all that isn't saved shows as a gap" {
  (stop_at, pause) = (1s * each(5, 14, 24, 38), 1s * each(0, 12))
  with_tool(() => {
    _ = start_car("1000:10s,0:10s,reboot,1000:8s,0:6s,reboot,0:4s,1000:999s")
    _ = follow("car", stop_at)
    wait(pause)
    tuner = start_command(run_arguments)
    wait(100ms)
    for seconds in 1..=15 by 2 {
      wait(1s)
      shown = row(last_screen(tuner), "pack_voltage")
      (elapsed, saved_then) = (stop_at + pause + 1s * seconds, voltage_in(saved_rows()))

      // What had come by then is in the file a second later. The screen doesn't count the last
      // second, and takes three more to notice a dropout. It rounds both times up, and each of the
      // three boots has a sample at 0 s.
      wait(1s)
      expect elapsed - voltage_in(saved_rows()) - 4s
        <= shown.time_missing() + shown.time_lost()
        <= elapsed + 1.5s - saved_then + 2s
    }
  })
}

// A row for this sample of the speed, in a boot that began this long before `now`.
fn speed_row(now: Moment, boot: Int, age: Duration, number: Int) -> Text {
  "{time.format(now - age + 500ms * number)},speed,1.0,{boot},{number},live\n"
}

test "a boot lasts through a night, or years, and at least until its own last sample" {
  (rows, lost): (List<(Int, Duration, Int)>, Str) = each(
    ([(1, 10h, 0)], "10h00m"),
    ([(1, 30_000h, 0)], "30000h00m"),
    ([(2, 30s, 0), (1, 50s, 0)], "50s"),
    ([(1, -1h, 0), (1, -1h, 20)], "9.5s"),             // The date has been set back since.
    ([(1, 90s, 0), (2, 70s, 0), (2, 30s, 2)], "49s"),  // It was set forward during the second boot.
  )

  with_tool(() => {
    now = Moment.from_ms(checkpoint().at)
    saved = rows.map(((boot, age, number)) => speed_row(now + 250ms, boot, age, number)).join("")
    write_file("log/samples.csv", "{samples_header}{saved}")
    _ = start_car("1000:999s")
    expect row(follow("car", 10s), "speed").lost == lost
  })
}

test "a row that a power cut left zeros in is fetched again" {
  with_tool(() => {
    _ = start_car("1000:999s")
    first = start_command(run_arguments)
    wait(15s)
    first.signal(:kill)
    wait(1s)
    expect not saved_rows().is_empty()
    write_file("log/samples.csv", saved_text().replace(":00:05", "\0\0\0\0\0\0"))
    _ = start_command(run_arguments)
    wait(20s)
    expect_whole_history(30)
  })
}

test "a whole row whose time or value can't be read isn't fetched again" {
  is_time = each(true, false)
  with_tool(() => {
    _ = start_car("1000:999s")
    _ = follow("car", 15s)
    var rows = saved_rows()
    if is_time { rows[0].time = "junk" } else { rows[0].value = "junk" }
    write_file("log/samples.csv", samples_header + rows.map(each => each.line()).join(""))
    expect is_fresh_and_complete(follow("car", 20s))
    expect_whole_history(30)
  })
}

test "samples are fetched again if an older copy is renamed over the history" {
  with_tool(() => {
    tuner = start_demo()
    wait(20s)
    older = saved_text()
    wait(28s)
    replace_history(older)
    wait(17s)
    shown = row(last_screen(tuner), "pack_voltage")
    expect shown.rate != "off" and shown.has_no_gaps() and shown.lost == "-"
    numbers = numbers_of("pack_voltage", saved_rows())
    expect numbers == List.filled_by(numbers.size, i => i) and numbers.size >= 320
  })
}

type Percent = Int where 0 <= it <= 100

// `undo` puts back what the file had before the last change, which may be more than it has now.
type Change =
  | remove
  | keep_start(Percent, is_renamed: Bool)
  | drop_every_third_row(is_renamed: Bool)
  | spoil_rows_in_place
  | undo(is_renamed: Bool)

fn Change.apply(self, before_last: Str) {
  saved = saved_text()
  (text, is_renamed): (Text, Bool) = match self {
    :remove => return remove_file("log/samples.csv")
    :keep_start(percent, is_renamed) => {
      rows = saved.trim_prefix(samples_header)
      (samples_header + rows[..rows.size * percent / 100], is_renamed)
    }
    :drop_every_third_row(is_renamed) => {
      var kept = ""
      for i, line in saved.lines() {
        if i % 3 != 2 { kept += "{line}\n" }
      }

      (kept, is_renamed)
    }
    :spoil_rows_in_place => (saved.replace("0,live", "0,gone"), false)
    :undo(is_renamed) => (before_last, is_renamed)
  }

  if is_renamed { replace_history(text) } else { write_file("log/samples.csv", text) }
}

type Tenths = Int where 0 <= it <= 45

data Tampering { pause: Tenths, change: Change }

type Tamperings = List<Tampering> where it.size <= 4

// Each pause is in tenths of a second, so some changes come between the same two saves.
fn tamper(tamperings: [Tampering]) {
  var before_last = saved_text()
  for Tampering { pause, change } in tamperings {
    wait(100ms * pause)
    change.apply(replace(edit before_last, saved_text()))
  }
}

// The screen's MISSING and LOST are what the file lacks of this long a drive.
fn expect_gaps_are_shown(tuner: HostProcess, elapsed: Duration) {
  shown = row(last_screen(tuner), "pack_voltage")
  expect (
    shown.time_missing() + shown.time_lost() - (elapsed - 1s - voltage_in(whole_rows(saved_text())))
  ).abs() <= 2s
}

test "whatever is done to the history file, what it lacks is shown and fetched, once" (
  tamperings: Tamperings,
  is_in_contact: Bool,
) {
  with_tool(() => {
    _ = start_car(if is_in_contact { "1000:999s" } else { "1000:20s,0:35s,1000:999s" })
    tuner = start_command(run_arguments)
    wait(25.05s)
    tamper(tamperings)
    wait(5s)
    elapsed = 30s + 100ms * tamperings.sum(each => each.pause)
    if not is_in_contact { expect_gaps_are_shown(tuner, elapsed) }
    wait(100s - elapsed)
    expect is_fresh_and_complete(last_screen(tuner))
      and row(last_screen(tuner), "pack_voltage").time_lost() == 0s
    expect_whole_history(98)
  })
}

test "what it lacks is lost if the car has rebooted, or its log doesn't go back that far" (
  tamperings: Tamperings,
  has_rebooted: Bool,
) {
  with_tool(() => {
    _ = start_car(
      if has_rebooted { "1000:15s,reboot,1000:10s,0:999s" } else { "1000:25s,0:999s --log 10s" }
    )

    tuner = start_command(run_arguments)
    wait(30.05s)
    tamper(tamperings)
    wait(5s)
    expect_gaps_are_shown(tuner, 35s + 100ms * tamperings.sum(each => each.pause))

    // Either way, the car no longer has the first 15 seconds.
    early = whole_rows(saved_text()).filter(each => {
      time.parse(each.time) is some(taken_at) and time.time_of_day(taken_at).second < 15
    })

    expect (row(last_screen(tuner), "pack_voltage").time_lost() - (15s - voltage_in(early))).abs()
      <= 1.5s
  })
}

test "a change in the middle of a save or a second reading hides no gap, and repeats no row" {
  operation = each(1..=45)
  change = each(Change.remove, :keep_start(0, false), :undo(true), :undo(false))
  with_tool(() => {
    _ = start_car("1000:999s")
    _ = start_command(run_arguments)
    wait(15.5s)

    // What's put back has the samples that the tuner is fetching again.
    whole = saved_text()
    replace_history(samples_header)
    wait(1s * each(0, 2))
    (_, changed) =
      sim.pause_at_file_operation(operation, 1m, () => wait(9s), _ => { change.apply(whole) })

    expect changed is not none
    wait(15s)
    expect_whole_history(37)
  })
}

test "the gaps follow a file that's cut short while the disk is full" {
  with_tool(() => {
    _ = start_car("1000:20s,0:15s,1000:999s")
    tuner = start_command(run_arguments)
    wait(18s)
    set_disk_fault(:full)
    wait(7s)
    main_host().edit_disk(disk => disk.write_file("log/samples.csv", samples_header[..9]))
    wait(5s)
    expect 25s <= row(last_screen(tuner), "pack_voltage").time_missing() <= 28s
    set_disk_fault(:ok)
    wait(30s)
    expect is_fresh_and_complete(last_screen(tuner)) and voltage_in(whole_rows(saved_text())) >= 58s
  })
}

test "values and their lines stay when the history is removed, and ring no second bell" {
  with_tool(() => {
    write_file("readings.csv", limited_list)
    _ = start_car("1000:18s,0:12s,1000:999s")
    tuner = start_command(run_arguments, has_terminal: true)
    wait(22s)
    remove_file("log/samples.csv")
    wait(5s)
    screen = tuner.terminal_output().split_text("\u{1b}[H").last() else panic("a split has a part")
    expect screen.contains("ALARM: speed above 83.4, worst 83.6, count 1,")
    expect screen.contains("83.6 km/h")
    wait(25s)
    expect_whole_history(50)
    expect tuner.terminal_output().count("\u{7}") == 1
  })
}

test "a breach in a file that's put in the history's place gets its line, with no bell" {
  with_tool(() => {
    write_file("readings.csv", limited_list)
    _ = start_car("1000:999s")
    tuner = start_command(run_arguments, has_terminal: true)
    wait(5s)
    replace_history("{samples_header}2027-01-08T10:00:00.125Z,pack_voltage,99.00,7,0,live\n")
    wait(5s)
    expect tuner.terminal_output().contains("EARLIER: pack_voltage below 100.00, worst 99.00")
    expect tuner.terminal_output().count("\u{7}") == 0
  })
}

test "a restart checks only a sample's first readable row, but a changed file has all checked" {
  rows = """
    2027-01-08T10:00:00.125Z,pack_voltage,junk,7,0,live
    2027-01-08T10:00:00.125Z,pack_voltage,99.00,7,0,live
    2027-01-08T10:00:00.125Z,pack_voltage,98.00,7,0,live
    junk,pack_voltage,97.00,7,1,live
    2027-01-08T10:00:30.125Z,pack_voltage,130.00,7,60,live
    2027-01-08T10:00:30.125Z,pack_voltage,99.50,7,60,live

    """

  with_tool(() => {
    write_file("readings.csv", limited_list)
    write_file("log/samples.csv", "{samples_header}{rows}")
    tuner = start_command(run_arguments)
    wait(3s)
    expect limit_lines(last_screen(tuner))
      == ["EARLIER: pack_voltage below 100.00, worst 99.00, count 1, last 10:00:00"]

    replace_history("{samples_header}{rows}")
    wait(3s)
    expect limit_lines(last_screen(tuner))
      == ["EARLIER: pack_voltage below 100.00, worst 98.00, count 2, last 10:00:30"]
  })
}
