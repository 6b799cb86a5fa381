// Saving samples, on a disk that may be full, slow or broken.
import time
import server/scenarios {
  CommandResult, DiskFault, checkpoint, run_command, set_disk_fault, start_command, wait,
}
import ../helpers/machines {
  expect_whole_history, is_fresh_and_complete, last_screen, run_arguments, start_car,
}
import ../helpers/samples_file { numbers_of, saved_rows }
import ../helpers/screen { row }
import ../main { with_tool }

with scenarios

// How long the car has been up, by the newest speed that's in the file.
fn saved_until() -> Duration { 500ms * (numbers_of("speed", saved_rows()).last() else 0) }

test "every sample is saved once, with the time when it was taken" {
  with_tool(() => {
    booted = Moment.from_ms(checkpoint().at)
    _ = start_car("1000:10s,0:15s,1000:999s")
    tuner = start_command(run_arguments)
    wait(50.7s)
    tuner.signal(:term)
    expect tuner.wait_for_exit(2s) == 143
    expect_whole_history(50)

    missed = saved_rows().first_where(each => each.reading == "speed" and each.number == 30)
      else panic("it wasn't saved")
    expect missed.value == "83.4" and missed.source == "recovered"
    expect time.parse(missed.time) is some(taken_at) and (taken_at - (booted + 15s)).abs() < 200ms
  })
}

test "two tuners can't share a history" {
  with_tool(() => {
    _ = start_command(run_arguments)
    wait(1s)
    expect run_command(run_arguments)
      == CommandResult { exit_code: 2, stderr: "tuner: another tuner is using that history\n" }
  })
}

test "a full disk doesn't stop the display, and nothing is missing once it has room" {
  with_tool(() => {
    _ = start_car("1000:999s")
    tuner = start_command(run_arguments)
    wait(5s)
    set_disk_fault(:full)
    wait(15s)
    expect last_screen(tuner).contains("can't save history")
    expect row(last_screen(tuner), "speed").is_fresh()
    set_disk_fault(:ok)
    wait(3s)
    expect not last_screen(tuner).contains("WARNING")
    expect_whole_history(20)

    set_disk_fault(:full)
    wait(2s)
    tuner.signal(:int)
    expect tuner.wait_for_exit(2s) == 1 and tuner.stderr().contains("some history wasn't saved")
  })
}

test "a slow disk doesn't hold up the radio" {
  with_tool(() => {
    _ = start_car("1000:999s")
    tuner = start_command(run_arguments)
    wait(5s)
    set_disk_fault(:slow(20s))
    wait(15s)
    warning = "WARNING: can't save history: the disk isn't answering\n"
    expect last_screen(tuner).strip_prefix(warning) is some(rest) and is_fresh_and_complete(rest)
    expect tuner.stdout().count("Budget") >= 19
  })
}

test "a disk that stops answering is warned of, and so are the rows that it never took" {
  with_tool(() => {
    _ = start_car("1000:999s")
    tuner = start_command(run_arguments)
    wait(5s)
    set_disk_fault(:slow(1h))
    wait(15s)
    expect last_screen(tuner).starts_with("WARNING: can't save history")
    tuner.signal(:int)
    expect tuner.wait_for_exit(10s) == 1
    expect tuner.stderr().ends_with("tuner: some history wasn't saved: the disk isn't answering\n")
  })
}

test "whatever the disk does, the history keeps up or the crew is told" {
  fault: DiskFault = each(:full, :error, :stalled("log"), :slow(each(100ms, 2s, 4s, 8s, 1h)))
  stop_at = each(17s, 19s, 25s)
  with_tool(() => {
    _ = start_car("1000:999s")
    tuner = start_command(run_arguments)
    wait(15s)
    set_disk_fault(fault, checks_next_run: false)
    wait(stop_at - 15s)
    is_warned = last_screen(tuner).contains("can't save history")
    tuner.signal(:term)
    exit_code = tuner.wait_for_exit(15s)
    set_disk_fault(:ok)
    if saved_until() < stop_at - 7s { expect is_warned }
    if exit_code == 1 {
      expect tuner.stderr().contains("some history wasn't saved") and fault != :slow(100ms)
    } else {
      expect exit_code == 143 and saved_until() >= stop_at - 1s
    }
  })
}

test "whatever fails, a later run completes the history" {
  with_tool(() => {
    car = start_car("1000:999s")
    simulate(() => {
      tuner = start_command(run_arguments)
      wait(4s)
      tuner.signal(:term)
      _ = tuner.wait_for_exit(1m)
    })

    // The simulation may have killed the car too.
    if car.exit_code() is not none { _ = start_car("1000:999s") }
    _ = start_command(run_arguments)
    wait(30s)
    expect_whole_history(25)
  })
}

test "a failed write that the disk won't undo isn't saved twice" {
  with_tool(() => {
    _ = start_car("1000:999s")
    faults = "error(Disk.sync_yielding, 4, failed(other)), error(Disk.truncate_and_reopen, 1, failed(other))"
    simulate(replay: faults, () => {
      tuner = start_command(run_arguments)
      wait(4s)
      tuner.signal(:term)
      _ = tuner.wait_for_exit(1m)
    })

    _ = start_command(run_arguments)
    wait(30s)
    expect_whole_history(25)
  })
}
