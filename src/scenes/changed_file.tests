// Someone else replaces, removes or edits samples.csv while the tuner is running.
import sim
import time
import server/scenarios {
  HostProcess, main_host, remove_file, set_disk_fault, start_command, wait, write_file,
}
import ../helpers/machines {
  expect_whole_history, is_fresh_and_complete, last_screen, limited_list, run_arguments, start_car,
  start_demo, voltage_in,
}
import ../helpers/samples_file {
  numbers_of, replace_history, samples_header, saved_rows, saved_text, whole_rows,
}
import ../helpers/screen { limit_lines, row }
import ../main { with_tool }
import ../percent { Percent }

with scenarios

// `undo` puts back what the file had before the last change, which may be more than it has now.
type Change =
  | remove
  | keep_start(Percent, is_renamed: Bool)
  | drop_every_third_row(is_renamed: Bool)
  | spoil_rows_in_place
  | undo(is_renamed: Bool)

fn Change.apply(self, before_last: Str) {
  saved = saved_text()
  (text, is_renamed): (Text, Bool) = match self {
    :remove => return remove_file("log/samples.csv")
    :keep_start(percent, is_renamed) => {
      rows = saved.trim_prefix(samples_header)
      (samples_header + rows[..rows.size * percent / 100], is_renamed)
    }
    :drop_every_third_row(is_renamed) => {
      var kept = ""
      for i, line in saved.lines() {
        if i % 3 != 2 { kept += "{line}\n" }
      }

      (kept, is_renamed)
    }
    :spoil_rows_in_place => (saved.replace("0,live", "0,gone"), false)
    :undo(is_renamed) => (before_last, is_renamed)
  }

  if is_renamed { replace_history(text) } else { write_file("log/samples.csv", text) }
}

type Tenths = Int where 0 <= it <= 45

data Tampering { pause: Tenths, change: Change }

type Tamperings = List<Tampering> where it.size <= 4

// Each pause is in tenths of a second, so some changes come between the same two saves.
fn tamper(tamperings: [Tampering]) {
  var before_last = saved_text()
  for Tampering { pause, change } in tamperings {
    wait(100ms * pause)
    change.apply(replace(edit before_last, saved_text()))
  }
}

// The screen's MISSING and LOST are what the file lacks of this long a drive.
fn expect_gaps_are_shown(tuner: HostProcess, elapsed: Duration) {
  shown = row(last_screen(tuner), "pack_voltage")
  expect (
    shown.time_missing() + shown.time_lost() - (elapsed - 1s - voltage_in(whole_rows(saved_text())))
  ).abs() <= 2s
}

test "samples are fetched again if an older copy is renamed over the history" {
  with_tool(() => {
    tuner = start_demo()
    wait(20s)
    older = saved_text()
    wait(28s)
    replace_history(older)
    wait(17s)
    shown = row(last_screen(tuner), "pack_voltage")
    expect shown.rate != "off" and shown.has_no_gaps() and shown.lost == "-"
    numbers = numbers_of("pack_voltage", saved_rows())
    expect numbers == List.filled_by(numbers.size, i => i) and numbers.size >= 320
  })
}

test "whatever is done to the history file, what it lacks is shown and fetched, once" (
  tamperings: Tamperings,
  is_in_contact: Bool,
) {
  with_tool(() => {
    _ = start_car(if is_in_contact { "1000:999s" } else { "1000:20s,0:35s,1000:999s" })
    tuner = start_command(run_arguments)
    wait(25.05s)
    tamper(tamperings)
    wait(5s)
    elapsed = 30s + 100ms * tamperings.sum(each => each.pause)
    if not is_in_contact { expect_gaps_are_shown(tuner, elapsed) }
    wait(100s - elapsed)
    expect is_fresh_and_complete(last_screen(tuner))
      and row(last_screen(tuner), "pack_voltage").time_lost() == 0s
    expect_whole_history(98)
  })
}

test "what a changed file lacks is lost if the car has rebooted, or its log has dropped it" (
  tamperings: Tamperings,
  has_rebooted: Bool,
) {
  with_tool(() => {
    _ = start_car(
      if has_rebooted { "1000:15s,reboot,1000:10s,0:999s" } else { "1000:25s,0:999s --log 10s" }
    )

    tuner = start_command(run_arguments)
    wait(30.05s)
    tamper(tamperings)
    wait(5s)
    expect_gaps_are_shown(tuner, 35s + 100ms * tamperings.sum(each => each.pause))

    // Either way, the car no longer has the first 15 seconds.
    early = whole_rows(saved_text()).filter(each => {
      time.parse(each.time) is some(taken_at) and time.time_of_day(taken_at).second < 15
    })

    expect (row(last_screen(tuner), "pack_voltage").time_lost() - (15s - voltage_in(early))).abs()
      <= 1.5s
  })
}

test "a change in the middle of a save or a second reading hides no gap, and repeats no row" {
  operation = each(1..=45)
  change = each(Change.remove, :keep_start(0, false), :undo(true), :undo(false))
  with_tool(() => {
    _ = start_car("1000:999s")
    _ = start_command(run_arguments)
    wait(15.5s)

    // What's put back has the samples that the tuner is fetching again.
    whole = saved_text()
    replace_history(samples_header)
    wait(1s * each(0, 2))
    (_, changed) =
      sim.pause_at_file_operation(operation, 1m, () => wait(9s), _ => { change.apply(whole) })

    expect changed is not none
    wait(15s)
    expect_whole_history(37)
  })
}

test "the gaps follow a file that's cut short while the disk is full" {
  with_tool(() => {
    _ = start_car("1000:20s,0:15s,1000:999s")
    tuner = start_command(run_arguments)
    wait(18s)
    set_disk_fault(:full)
    wait(7s)
    main_host().edit_disk(disk => disk.write_file("log/samples.csv", samples_header[..9]))
    wait(5s)
    expect 25s <= row(last_screen(tuner), "pack_voltage").time_missing() <= 28s
    set_disk_fault(:ok)
    wait(30s)
    expect is_fresh_and_complete(last_screen(tuner)) and voltage_in(whole_rows(saved_text())) >= 58s
  })
}

test "values and their lines stay when the history is removed, and ring no second bell" {
  with_tool(() => {
    write_file("readings.csv", limited_list)
    _ = start_car("1000:18s,0:12s,1000:999s")
    tuner = start_command(run_arguments, has_terminal: true)
    wait(22s)
    remove_file("log/samples.csv")
    wait(5s)
    screen = tuner.terminal_output().split_text("\u{1b}[H").last() else panic("a split has a part")
    expect screen.contains("ALARM: speed above 83.4, worst 83.6, count 1,")
    expect screen.contains("83.6 km/h")
    wait(25s)
    expect_whole_history(50)
    expect tuner.terminal_output().count("\u{7}") == 1
  })
}

test "a breach in a file that's put in the history's place gets its line, with no bell" {
  with_tool(() => {
    write_file("readings.csv", limited_list)
    _ = start_car("1000:999s")
    tuner = start_command(run_arguments, has_terminal: true)
    wait(5s)
    replace_history("{samples_header}2027-01-08T10:00:00.125Z,pack_voltage,99.00,7,0,live\n")
    wait(5s)
    expect tuner.terminal_output().contains("EARLIER: pack_voltage below 100.00, worst 99.00")
    expect tuner.terminal_output().count("\u{7}") == 0
  })
}

test "a restart checks only a sample's first readable row, but a changed file has all checked" {
  rows = """
    2027-01-08T10:00:00.125Z,pack_voltage,junk,7,0,live
    2027-01-08T10:00:00.125Z,pack_voltage,99.00,7,0,live
    2027-01-08T10:00:00.125Z,pack_voltage,98.00,7,0,live
    junk,pack_voltage,97.00,7,1,live
    2027-01-08T10:00:30.125Z,pack_voltage,130.00,7,60,live
    2027-01-08T10:00:30.125Z,pack_voltage,99.50,7,60,live

    """

  with_tool(() => {
    write_file("readings.csv", limited_list)
    write_file("log/samples.csv", "{samples_header}{rows}")
    tuner = start_command(run_arguments)
    wait(3s)
    expect limit_lines(last_screen(tuner))
      == ["EARLIER: pack_voltage below 100.00, worst 99.00, count 1, last 10:00:00"]

    replace_history("{samples_header}{rows}")
    wait(3s)
    expect limit_lines(last_screen(tuner))
      == ["EARLIER: pack_voltage below 100.00, worst 98.00, count 2, last 10:00:30"]
  })
}
