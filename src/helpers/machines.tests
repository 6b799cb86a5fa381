// Starts the van's and the car's programs on simulated machines, for the tests in src/scenes.
import server/scenarios {
  CommandResult, HostProcess, host, run_command, start_command, wait, write_file,
}
import ../main { with_tool }
import ./samples_file { SavedRow, numbers_of, saved_rows }
import ./screen { row }

// This is in readings.csv unless a test writes another, and the checks below go by it.
pub const default_list = """
  name,unit,bytes,count,decimals,importance,fresh_ms,safety_min_hz
  pack_voltage,V,2,1,2,10,500,1
  speed,km/h,2,1,1,8,500,
  cell_voltages,V,2,10,3,2,1000,
  """

// The simulated speed is above 83.4 from 16 s to 20.5 s after a boot, and again every 40 s.
pub const limited_list = """
  name,unit,bytes,count,decimals,importance,fresh_ms,safety_min_hz,low,high
  pack_voltage,V,2,1,2,10,500,1,100,
  speed,km/h,2,1,1,8,500,,,83.4
  cell_voltages,V,2,10,3,2,1000,,,
  """

pub const four_readings = """
  name,unit,bytes,count,decimals,importance,fresh_ms,safety_min_hz
  pack_voltage,V,3,1,2,1,500,1
  cell_temp_max,C,3,1,1,1,1000,0.5
  speed,km/h,3,1,1,40,100,
  motor_current,A,3,1,1,10,100,
  """

pub const five_readings = "{four_readings}\ncell_voltages,V,2,10,3,1,500,"

pub const demo_list: Str = embed "../../demo/readings.csv"

pub const limits_header =
  "name,unit,bytes,count,decimals,importance,fresh_ms,safety_min_hz,low,high\n"

pub const run_arguments = "run --readings readings.csv --car car:7411 --history log"

pub fn start_car(route: Str, name: Str = "car", listed: Str = default_list) -> HostProcess {
  host(name).write_file("readings.csv", listed)
  host(name).start_command("car --readings readings.csv --listen 0.0.0.0:7411 --route {route}")
}

// Starts the tuner and a car, both with the demo's list.
pub fn start_demo(route: Str = "3000:999s") -> HostProcess {
  write_file("readings.csv", demo_list)
  _ = start_car(route, listed: demo_list)
  start_command(run_arguments)
}

pub fn last_screen(tuner: HostProcess) -> Text {
  tuner.stdout().trim_end().split_text("\n\n").last() else panic("a split has a last part")
}

// Runs a tuner against the car on this host, and returns its last screen.
pub fn follow(name: Str, length: Duration) -> Text {
  tuner = start_command("run --readings readings.csv --car {name}:7411 --history log")
  wait(length)
  tuner.signal(:term)
  expect tuner.wait_for_exit(2s) == 143
  last_screen(tuner)
}

pub fn is_fresh_and_complete(screen: Str) -> Bool {
  screen.starts_with("LINK UP") and ["pack_voltage", "speed", "cell_voltages"].all(name => {
    shown = row(screen, name)
    shown.is_fresh() and shown.rate != "off" and shown.has_no_gaps()
  })
}

// No sample is saved twice, and none is missing from the car's last boot for at least this long.
pub fn expect_whole_history(seconds: Int) {
  rows = saved_rows()
  expect Set.of(rows.map(each => (each.reading, each.boot, each.number))).size == rows.size
  of_last_boot = rows.filter(each => each.boot == rows.last()?.boot)
  for (name, per_second) in [("pack_voltage", 2), ("speed", 2), ("cell_voltages", 1)] {
    numbers = numbers_of(name, of_last_boot)
    expect numbers == List.filled_by(numbers.size, i => i) and numbers.size >= seconds * per_second
  }
}

// How much of the drive these rows have the pack's voltage for.
pub fn voltage_in(rows: [SavedRow]) -> Duration { 500ms * numbers_of("pack_voltage", rows).size }

pub fn expect_plan(listed: Str, arguments: Str, printed: Str) {
  with_tool(() => {
    write_file("listed.csv", listed)
    expect run_command("plan {arguments} --readings listed.csv")
      == CommandResult { exit_code: 0, stdout: "{printed}\n" }
  })
}
