// These tests run the real main on simulated machines.
import server/scenarios { CommandResult, run_command }

with scenarios

const list = """
  name,unit,bytes,count,decimals,importance,fresh_ms,safety_min_hz
  pack_voltage,V,2,1,2,10,500,1
  speed,km/h,2,1,1,8,500,
  cell_voltages,V,2,10,3,2,1000,
  """

fn with_tool(scene: fn()) {
  scenarios.run(
    main,
    autostart: false,
    files: [("readings.csv", list), ("bad.csv", list.replace("speed", "pack_voltage"))],
    scene,
  )
}

test "the list of readings is read" {
  with_tool(() => {
    expect run_command("--readings readings.csv").stdout == "pack_voltage\nspeed\ncell_voltages\n"
  })
}

test "a list that can't be used is refused" {
  with_tool(() => {
    expect run_command("--readings x")
      == CommandResult { exit_code: 2, stderr: "tuner: x: no such file or folder\n" }
    expect run_command("--readings bad.csv")
      == CommandResult { exit_code: 2, stderr: "tuner: bad.csv: pack_voltage is listed twice\n" }
  })
}
