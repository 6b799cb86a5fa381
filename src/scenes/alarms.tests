// The limits' lines and the bell, in a tuner that's running or has been restarted.
import server/scenarios { run_command, start_command, wait, write_file }
import ../helpers/machines { follow, last_screen, limited_list, run_arguments, start_car }
import ../helpers/screen { limit_lines }
import ../main { with_tool }

with scenarios

test "an excursion in a dropout is shown, reported, and still shown by a restarted tuner" {
  with_tool(() => {
    write_file("readings.csv", limited_list)
    car = start_car("1000:12s,0:12s,1000:999s")
    tuner = start_command(run_arguments)
    wait(23s)
    expect limit_lines(last_screen(tuner)) == []
    wait(21s)
    [line] = limit_lines(last_screen(tuner))[..] else panic("one limit was broken")
    expect line.starts_with("EARLIER: speed above 83.4, worst 83.6, count 1, last ")

    [excursion, _, checked] = run_command("report --readings readings.csv --history log").stdout
        .lines()[..]
      else panic("the report has one excursion")
    expect excursion.ends_with(" speed above 83.4 for 5.000s, worst 83.6")
    expect excursion.cut_text(" to ").1?.cut('T').1?.first_bytes(8) == line.last_bytes(8)
    expect checked.words().list() is ["speed:", "checked", some_of, "of", all, "samples"]
      and some_of == all

    for process in [tuner, car] { process.signal(:kill) }
    wait(1s)
    screen = follow("car", 2s)
    expect screen.contains("SEARCHING") and limit_lines(screen) == [line]

    // It's the present limits that count.
    write_file("readings.csv", limited_list.replace("83.4", "83.6"))
    expect limit_lines(follow("car", 2s)) == []
  })
}

test "a restarted tuner carries on with an excursion, and adds those of a new boot" {
  with_tool(() => {
    write_file("readings.csv", limited_list)
    _ = start_car("1000:30s,reboot,1000:999s")
    expect follow("car", 18s).contains("ALARM: speed above 83.4, worst 83.6, count 1,")
    expect follow("car", 10s).contains("EARLIER: speed above 83.4, worst 83.6, count 1,")
    expect follow("car", 21s).contains("ALARM: speed above 83.4, worst 83.6, count 2,")
  })
}

test "a terminal's bell rings once for each new excursion, live or recovered" {
  with_tool(() => {
    write_file("readings.csv", limited_list)
    _ = start_car(each("1000:999s", "1000:12s,0:12s,1000:999s"))
    first = start_command(run_arguments, has_terminal: true)
    wait(15s)
    expect first.terminal_output().count("\u{7}") == 0
    wait(30s)
    expect first.terminal_output().count("\u{7}") == 1
    first.signal(:kill)
    wait(1s)

    // What the file already has isn't new.
    second = start_command(run_arguments, has_terminal: true)
    wait(9s)
    expect second.terminal_output().count("\u{7}") == 0
    wait(10s)
    expect second.terminal_output().count("\u{7}") == 1
  })
}

test "there's no bell unless the output is a terminal" {
  with_tool(() => {
    write_file("readings.csv", limited_list)
    _ = start_car("1000:999s")
    tuner = start_command(run_arguments)
    wait(20s)
    expect tuner.stdout().contains("ALARM") and not tuner.stdout().contains("\u{7}")
  })
}
