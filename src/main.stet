// Keeps a fading radio link to a solar car useful. README.md describes the commands.
import cli
import io
import net
import settings
import sockets
import system
import ./display
import ./drive
import ./history { History }
import ./instant { Instant }
import ./percent { Percent }
import ./plan { BytesPerSecond, Focus }
import ./readings { Readings }
import ./simulator
import ./van

// Tunes a solar car's telemetry to what its radio link can carry.
// To follow one reading closely, give run or plan --focus NAME.
data Options {
  readings: cli.File,  // the CSV file that lists the car's readings
  command: Command,
}

type Command =
  | run(RunOptions)                            // tune the link, and show the readings until Ctrl-C
  | plan(budget: BytesPerSecond, PlanOptions)  // print the rates for a budget, in bytes per second
  | report(ReportOptions)                      // list the times when a reading broke its limits
  | car(CarOptions)                            // simulate a car and its radio

data RunOptions {
  car: settings.Peer,  // the radio's UDP address
  history: cli.File,   // where to keep samples.csv
  focus: Text?,        // a reading to ask for at its full rate, after the safety minimums
}

data PlanOptions {
  focus: Text?,  // a reading to ask for at its full rate, after the safety minimums
}

data ReportOptions {
  history: cli.File,  // the folder that has samples.csv
}

data CarOptions {
  listen: net.Address,  // where the van can reach it
  route: drive.Route,   // the radio's bytes per second, as in 2000:20s,300:10s,0:5s,reboot
  noise: Percent = 0,   // the percentage of packets that are lost at random
  log: LogLength = 1h,  // how far back the car's log goes
}

type LogLength = Duration where it >= 0s

Options is cli.Cli { readings as "--readings FILE", command as "COMMAND" }

RunOptions is cli.Cli {
  car as "--car HOST:PORT"
  history as "--history FOLDER"
  focus as "--focus NAME"
}

PlanOptions is cli.Cli { focus as "--focus NAME" }

ReportOptions is cli.Cli { history as "--history FOLDER" }

CarOptions is cli.Cli {
  listen as "--listen HOST:PORT"
  route as "--route ROUTE"
}

fn complain(exit_code: u8, message: Str) -> u8 {
  io.report(exit_code, "tuner: {system.unquoted_line(message)}")
}

fn load_readings(file: cli.File) -> Readings {
  text = io.read_text(file.path()) catch e { fail readings.InvalidList { message: "{e.reason}" } }
  readings.parse(text)
}

data UnknownReading { message: Text }

fn find_focus(list: Readings, name: Text?) -> Focus {
  wanted = try name
  if list.find_where(reading => reading.name == wanted) is some(i) { return i }
  fail UnknownReading { message: "--focus: the list has no reading named \"{wanted}\"" }
}

fn run_tuner(list: Readings, options: RunOptions) -> u8 {
  focus = find_focus(list, options.focus) catch e { return complain(2, e.message) }
  var saved = History.open(options.history.path()) catch e {
    return complain(
      2,
      if e.reason is :busy { "another tuner is using that history" } else { "{e}" },
    )
  }

  (exit_code, received) = sockets.until_signal([:int, :term, :hup], 10s, () => {
    van.run(list, focus, options.car, edit saved) catch e { return complain(1, "{e}") }
    0
  })

  if exit_code == 0 and received is some(signal) { Signals.exit_with_signal(signal) }
  exit_code
}

fn print_plan(list: Readings, budget: BytesPerSecond, options: PlanOptions) -> u8 {
  focus = find_focus(list, options.focus) catch e { return complain(2, e.message) }
  io.write_stdout(display.plan_table(list, budget, focus)) catch e { return complain(1, "{e}") }
  0
}

fn print_report(list: Readings, options: ReportOptions) -> u8 {
  claim never uses files except [files.read]

  if not list.any(reading => reading.has_limit()) {
    return complain(2, "no reading in the list has a low or a high limit")
  }

  found = history.read_review(options.history.path(), list, Instant.now()) catch e {
    return complain(2, "{e}")
  }

  io.write_stdout(display.report(found)) catch e { return complain(1, "{e}") }
  0
}

fn simulate_car(list: Readings, options: CarOptions) -> u8 {
  CarOptions { listen, route, noise, log } = options
  socket = net.listen_udp(listen.host, listen.port) catch e { return complain(2, "{e}") }
  simulator.serve(socket, list, drive.Conditions { route, noise, log_length: log })
  complain(1, "the socket was closed")
}

fn main() -> u8 {
  options = cli.read<Options>("tuner") catch e { return cli.report(e) }
  list = load_readings(options.readings) catch e {
    return complain(2, "{options.readings.text()}: {e.message}")
  }

  match options.command {
    :run(run) => run_tuner(list, run)
    :plan(budget, planning) => print_plan(list, budget, planning)
    :report(report) => print_report(list, report)
    :car(car) => simulate_car(list, car)
  }
}
