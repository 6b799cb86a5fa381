// Finding the car, and keeping in contact with it through dropouts and reboots.
import server/scenarios {
  heal_network, host, main_host, partition, read_file, start_command, wait, write_file,
}
import ../helpers/machines {
  default_list, five_readings, is_fresh_and_complete, last_screen, run_arguments, start_car,
  start_demo,
}
import ../helpers/samples_file { numbers_of, saved_rows }
import ../helpers/screen { row }
import ../main { with_tool }

with scenarios

type Seconds = Int where 0 <= it <= 45

// The car's frames reach the van again, but no request reaches the car.
fn heal_one_way() {
  heal_network()
  main_host().block_traffic_to(host("car"))
}

// The car's frames are lost for `one_way` seconds, and then the requests too. Only the frames come
// back.
fn expect_battery_is_heard(one_way: Seconds, both_ways: Seconds) {
  tuner = start_command(run_arguments)
  wait(5.5s)
  host("car").block_traffic_to(main_host())
  wait(1s * one_way)
  main_host().block_traffic_to(host("car"))
  wait(1s * both_ways)
  heal_one_way()
  wait(2s)
  for _ in 0..25 {
    screen = last_screen(tuner)
    expect screen.starts_with("LINK UP") and row(screen, "pack_voltage").is_fresh()
    wait(1s)
  }

  came_back = 6 + one_way + both_ways
  expect numbers_of("pack_voltage", saved_rows()).count(number => number >= came_back * 2) >= 25
}

test "the tuner finds a car that starts later, and rides out a dropout" {
  with_tool(() => {
    tuner = start_command(run_arguments)
    wait(15s)
    expect last_screen(tuner).contains("SEARCHING")

    _ = start_car("1000:999s")
    wait(15s)
    expect is_fresh_and_complete(last_screen(tuner))

    partition([host("car")])
    wait(25s)
    expect last_screen(tuner).contains("NO CONTACT")
    expect row(last_screen(tuner), "speed").age.ends_with("s!")

    heal_network()
    wait(30s)
    expect is_fresh_and_complete(last_screen(tuner))
    expect row(last_screen(tuner), "speed").lost == "-"

    tuner.signal(:int)
    expect tuner.wait_for_exit(2s) == 130
  })
}

test "a car with the wrong list is refused, and is found once it has the right one" {
  with_tool(() => {
    host("car").write_file("other.csv", default_list.replace("speed", "slope"))
    wrong =
      host("car").start_command("car --readings other.csv --listen 0.0.0.0:7411 --route 1000:99s")
    tuner = start_command(run_arguments)
    wait(5s)
    expect last_screen(tuner).starts_with("WRONG LIST") and read_file("log/samples.csv") is none
    wrong.signal(:kill)
    wait(1s)
    _ = start_car("1000:999s")
    wait(15s)
    expect is_fresh_and_complete(last_screen(tuner))
  })
}

test "a radio that can't be reached is warned of, and is tried until it can" {
  answer = each("denied", "too_many")
  with_tool(() => {
    _ = start_car("1000:999s")
    faults = [1, 2, 3, 4].map(call => "error(Udp.connect, {call}, {answer})").join(", ")
    simulate(replay: faults, () => {
      tuner = start_command(run_arguments)
      wait(3s)
      expect last_screen(tuner).starts_with("WARNING: can't reach the radio")
      wait(20s)
      expect is_fresh_and_complete(last_screen(tuner))
    })
  })
}

test "a car that's switched off and on gets its rates back" {
  with_tool(() => {
    car = start_car("1000:999s")
    tuner = start_command(run_arguments)
    wait(15s)
    car.signal(:kill)
    wait(5s)
    _ = start_car("1000:999s")
    wait(5s)
    screen = last_screen(tuner)
    expect screen.contains("the car rebooted") and row(screen, "speed").rate == "2 Hz"
    expect row(screen, "speed").lost != "-" and row(screen, "speed").is_fresh()
  })
}

test "a focus is on every screen, lasts through a dropout and a reboot, and isn't saved" {
  with_tool(() => {
    write_file("readings.csv", five_readings)
    _ = start_car("300:40s,0:10s,300:30s,reboot,300:999s", listed: five_readings)
    tuner = start_command("{run_arguments} --focus cell_voltages")
    for event in ["connected", "reconnected", "the car rebooted"] {
      wait(38s)
      screen = last_screen(tuner)
      expect screen.contains("ago: {event}") and row(screen, "cell_voltages").rate == "2 Hz"
      expect row(screen, "motor_current").rate != "10 Hz"
    }

    tuner.signal(:int)
    expect tuner.wait_for_exit(2s) == 130
    screens = tuner.stdout()
    expect screens.count("for history\nFocus: cell_voltages\n") == screens.count("Budget")

    next = start_command(run_arguments)
    wait(30s)
    expect not next.stdout().contains("Focus")
      and row(last_screen(next), "cell_voltages").rate != "2 Hz"
  })
}

test "battery readings are heard after a dropout of 12 seconds, though the car can't hear the van" {
  with_tool(() => {
    tuner = start_demo()
    wait(20s)
    partition([host("car")])
    wait(12s)
    heal_one_way()
    wait(68s)
    screen = last_screen(tuner)
    expect screen.starts_with("LINK UP") and screen.contains("above 40.5, worst 40.7, count 3")
    expect numbers_of("pack_voltage", saved_rows()).count(number => number >= 32 * 5) >= 66
  })
}

test "whenever the car stops hearing the van, its battery readings are shown as soon as they come" (
  one_way: Seconds,
  both_ways: Seconds,
) {
  with_tool(() => {
    _ = start_car("1000:999s")
    expect_battery_is_heard(one_way, both_ways)
  })
}

test "battery readings are heard if the radio's address seems to change, or no socket opens" {
  fault = each("error(Dns.lookup, 2, missing)", "error(Udp.connect, 2, too_many)")
  one_way = each(5, 15, 25)
  with_tool(() => {
    _ = start_car("1000:999s")
    simulate(replay: fault, () => expect_battery_is_heard(one_way, 30))
  })
}
