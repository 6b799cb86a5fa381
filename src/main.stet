// Keeps a fading radio link to a solar car useful. README.md describes the commands.
import cli
import io
import system
import ./display
import ./plan
import ./readings { Readings }

// Tunes a solar car's telemetry to what its radio link can carry.
data Options {
  readings: cli.File,  // the CSV file that lists the car's readings
  command: Command,
}

type Command =
  | plan(budget: plan.BytesPerSecond)  // print the rates for a budget, in bytes per second

Options is cli.Cli { readings as "--readings FILE", command as "COMMAND" }

fn complain(exit_code: u8, message: Str) -> u8 {
  io.report(exit_code, "tuner: {system.unquoted_line(message)}")
}

fn load_readings(file: cli.File) -> Readings {
  text = io.read_text(file.path()) catch e { fail readings.InvalidList { message: "{e.reason}" } }
  readings.parse(text)
}

fn print_plan(list: Readings, budget: plan.BytesPerSecond) -> u8 {
  io.write_stdout(display.plan_table(list, budget)) catch e { return complain(1, "{e}") }
  0
}

fn main() -> u8 {
  options = cli.read<Options>("tuner") catch e { return cli.report(e) }
  list = load_readings(options.readings) catch e {
    return complain(2, "{options.readings.text()}: {e.message}")
  }

  match options.command {
    :plan(budget) => print_plan(list, budget)
  }
}
