// These tests run the real main on simulated machines.
import server/scenarios {
  CommandResult, run_command, start_command, udp_connect_to, wait, write_bytes,
}
import ./wire

with scenarios

const list = """
  name,unit,bytes,count,decimals,importance,fresh_ms,safety_min_hz
  pack_voltage,V,2,1,2,10,500,1
  speed,km/h,2,1,1,8,500,
  cell_voltages,V,2,10,3,2,1000,
  """

fn with_tool(scene: fn()) {
  scenarios.run(
    main,
    autostart: false,
    files: [("readings.csv", list), ("bad.csv", list.replace("speed", "pack_voltage"))],
    scene,
  )
}

test "plan prints the rates for a budget" {
  with_tool(() => {
    expect run_command("plan 100 --readings readings.csv").stdout == """
        READING        RATE  FULL RATE   B/s
      * pack_voltage   2 Hz       2 Hz  14.0
        speed          2 Hz       2 Hz  14.0
        cell_voltages  1 Hz       1 Hz  25.0
        (history)                       47.0

      """
  })
}

test "plan warns when the safety minimums don't fit" {
  with_tool(() => {
    expect not run_command("plan 7 --readings readings.csv").stdout.contains("WARNING")
    expect run_command("plan 6 --readings readings.csv").stdout.contains("WARNING")
    expect run_command("plan -1 --readings readings.csv").exit_code == 2
  })
}

test "a list that can't be used is refused" {
  with_tool(() => {
    expect run_command("plan 1 --readings x")
      == CommandResult { exit_code: 2, stderr: "tuner: x: no such file or folder\n" }
    expect run_command("plan 1 --readings bad.csv")
      == CommandResult { exit_code: 2, stderr: "tuner: bad.csv: pack_voltage is listed twice\n" }
  })
}

test "the simulated car answers a request over UDP" {
  with_tool(() => {
    _ = start_command("car --readings readings.csv --listen 127.0.0.1:7411 --route 1000:9s")
    wait(1s)
    udp_connect_to("van", 7411)
    parsed = readings.parse(list)
    ticket = wire.Ticket { run: 1, number: 1 }
    request = wire.Request {
      ticket,
      list_id: wire.list_id(parsed),
      plan: plan.choose(parsed, 0),
      wanted: [],
    }

    reply = wire.decode_frame(write_bytes("van", request.encode(), 1s).bytes(), parsed)
    expect reply?.body is some(:status(status)) and status.ticket == ticket
  })
}
