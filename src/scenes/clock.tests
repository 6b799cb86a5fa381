// What the laptop's sleep, or a change of its date, does to the screen.
import server/scenarios { move_clock, start_command, wait }
import ../helpers/machines { is_fresh_and_complete, last_screen, run_arguments, start_car }
import ../helpers/screen { row }
import ../main { with_tool }

with scenarios

test "time that the laptop spent asleep counts toward a value's age" {
  with_tool(() => {
    car = start_car("1000:999s")
    tuner = start_command(run_arguments)
    wait(10s)
    car.signal(:kill)
    wait(1s)
    move_clock(10m)
    wait(2s)
    expect row(last_screen(tuner), "speed").age == "11m!"
  })
}

test "a date that's set back doesn't make a value look fresher" {
  with_tool(() => {
    car = start_car("1000:999s")
    tuner = start_command(run_arguments)
    wait(10.2s)
    car.signal(:kill)
    wait(1s)
    move_clock(-10m)
    wait(20s)
    expect row(last_screen(tuner), "speed").age == "22s!"
  })
}

test "a date that's set forward by two seconds doesn't slow the readings" {
  with_tool(() => {
    _ = start_car("1000:999s")
    tuner = start_command(run_arguments)
    wait(30s)
    move_clock(2s)
    wait(20s)
    expect is_fresh_and_complete(last_screen(tuner))
  })
}

test "however the date moves, a clear link shows no queue, and its readings stay fresh" {
  jump = each(-24h, -2s, 900ms, 1.1s, 5s, 1m, 24h)
  jump_at = each(30s, 30.45s, 30.95s)
  with_tool(() => {
    _ = start_car("1000:999s")
    tuner = start_command(run_arguments)
    wait(jump_at)
    move_clock(jump)
    wait(5s)
    for _ in 0..8 {
      screen = last_screen(tuner)
      expect screen.contains(" 0 ms queued") and is_fresh_and_complete(screen)
      wait(5s)
    }
  })
}
