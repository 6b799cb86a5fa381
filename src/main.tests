// These tests run the real main on simulated machines. Most such tests are in src/scenes, by topic.
import server/scenarios {
  CommandResult, run_command, start_command, udp_connect_to, wait, write_bytes,
}
import ./helpers/machines { default_list, run_arguments, start_car }
import ./wire

with scenarios

// Runs a scene on a simulated machine that has this program installed.
pub fn with_tool(scene: fn()) {
  scenarios.run(main, autostart: false, files: [("readings.csv", default_list)], scene)
}

test "the simulated car answers a request over UDP" {
  with_tool(() => {
    _ = start_command("car --readings readings.csv --listen 127.0.0.1:7411 --route 1000:9s")
    wait(1s)
    udp_connect_to("van", 7411)
    parsed = readings.parse(default_list)
    ticket = wire.Ticket { run: 1, number: 1 }
    request = wire.Request {
      ticket,
      list_id: wire.list_id(parsed),
      plan: plan.choose(parsed, 0),
      wanted: [],
    }

    reply = wire.decode_frame(write_bytes("van", request.encode(), 1s).bytes(), parsed)
    expect reply?.body is some(:status(status)) and status.ticket == ticket
  })
}

test "run refuses an unknown focus" {
  with_tool(() => {
    expect run_command("{run_arguments} --focus motor_temp") == CommandResult {
      exit_code: 2,
      stderr: "tuner: --focus: the list has no reading named \"motor_temp\"\n",
    }
  })
}

test "the help shows the focus" {
  command = each("--help", "run --help", "plan --help")
  with_tool(() => { expect run_command(command).stdout.contains("--focus NAME") })
}

test "a terminal is redrawn in place" {
  with_tool(() => {
    _ = start_car("1000:999s")
    tuner = start_command(run_arguments, has_terminal: true)
    wait(5s)
    expect tuner.terminal_output().contains("\u{1b}[HLINK UP")
  })
}
