// Which lists of readings the commands accept, and how they refuse the others.
import server/scenarios { CommandResult, main_host, run_command, start_command, write_file }
import ../helpers/machines { default_list, expect_plan }
import ../helpers/samples_file { samples_header }
import ../main { with_tool }

with scenarios

// The list of three readings, with these headings after the minimum's, and these cells under them.
fn list_with(headings: Str, cells: [Str] = ["100,151.2", ",40.5", ","]) -> Text {
  """
    name,unit,bytes,count,decimals,importance,fresh_ms,safety_min_hz,{headings}
    pack_voltage,V,3,1,2,1,500,1,{cells[0]}
    cell_temp_max,C,3,1,1,1,1000,0.5,{cells[1]}
    speed,km/h,3,1,1,100,100,,{cells[2]}
    """
}

const four_rows = """
  2027-01-08T10:00:00.125Z,pack_voltage,130.00,7,0,live
  2027-01-08T10:00:00.125Z,cell_temp_max,40.5,7,0,live
  2027-01-08T10:00:02.125Z,cell_temp_max,40.7,7,2,live
  2027-01-08T10:00:01.125Z,cell_temp_max,40.6,7,1,recovered
  """

test "a list that can't be used is refused" {
  with_tool(() => {
    expect run_command("plan 1 --readings x")
      == CommandResult { exit_code: 2, stderr: "tuner: x: no such file or folder\n" }

    write_file("bad.csv", default_list.replace("speed", "pack_voltage"))
    expect run_command("plan 1 --readings bad.csv")
      == CommandResult { exit_code: 2, stderr: "tuner: bad.csv: pack_voltage is listed twice\n" }
  })
}

test "limits change no rate, and one with too many places is refused" {
  limited = """
    name,unit,bytes,count,decimals,importance,fresh_ms,safety_min_hz,low,high
    pack_voltage,V,3,1,2,1,500,1,100,151.2
    cell_temp_max,C,3,1,1,1,1000,0.5,-10,60
    speed,km/h,3,1,1,100,100,,,110
    """

  expect_plan(
    limited,
    "12",
    """
        READING          RATE  FULL RATE  B/s
      * pack_voltage     1 Hz       2 Hz  8.0
      * cell_temp_max  0.5 Hz       1 Hz  4.0
        speed             off      10 Hz  0.0
        (history)                         0.0
      """,
  )

  with_tool(() => {
    write_file("limited.csv", limited.replace("-10,60", ",60.05"))
    expect run_command("plan 300 --readings limited.csv") == CommandResult {
      exit_code: 2,
      stderr: "tuner: limited.csv: cell_temp_max: high must be a number with at most 1 decimal place\n",
    }
  })
}

test "every command refuses a list whose limits have other headings, and names the first" {
  headings = each("Low,High", "LOW,HIGH", " low, high", "min,max", "lower_limit,upper_limit")
  command = each(
    "plan 32",
    "run --car car:7411 --history day2",
    "report --history day1",
    "car --listen 0.0.0.0:7411 --route 1000:9s",
  )

  with_tool(() => {
    write_file("readings.csv", list_with(headings))
    write_file("day1/samples.csv", "{samples_header}{four_rows}")
    process = start_command("{command} --readings readings.csv")
    expect process.wait_for_exit(1s) == 2 and process.stdout() == ""
    expect process.stderr().contains("\"{headings.cut(',').0}\"")
    expect not main_host().edit_disk(disk => disk.is_folder("day2"))
  })
}

test "a list with a high column and no low one is refused" {
  with_tool(() => {
    write_file("readings.csv", list_with("high", ["", "60", ""]))
    refused = run_command("plan 100 --readings readings.csv")
    expect refused.exit_code == 2 and refused.stdout == "" and refused.stderr.contains("low")
  })
}

test "a list with both columns of limits may have others, in any order" {
  expect_plan(
    list_with("low,high,notes", [",,main pack", ",,hottest cell", ",,"]),
    "32",
    """
        READING          RATE  FULL RATE   B/s
      * pack_voltage     1 Hz       2 Hz   8.0
      * cell_temp_max  0.5 Hz       1 Hz   4.0
        speed          2.5 Hz      10 Hz  20.0
        (history)                          0.0
      """,
  )
}

test "the limits are used in a list that has other columns too" {
  with_tool(() => {
    cells: [Str] = ["151.2,main pack,100", "40.5,hottest cell,", ",,"]
    write_file("limited.csv", list_with("high,notes,low", cells))
    write_file("log/samples.csv", "{samples_header}{four_rows}")
    expect run_command("report --readings limited.csv --history log") == CommandResult {
      exit_code: 0,
      stdout: """
        2027-01-08T10:00:01.125Z to 2027-01-08T10:00:02.125Z cell_temp_max above 40.5 for 2.000s, worst 40.7
        pack_voltage: checked 1 of 5 samples
        cell_temp_max: checked 3 of 3 samples

        """,
    }
  })
}

test "a list may end its lines with CR LF, and have a column with no heading" {
  listed = """
    name,unit,bytes,count,decimals,importance,fresh_ms,safety_min_hz,
    pack_voltage,V,3,1,2,1,500,1,
    speed,km/h,3,1,1,40,200,,

    """

  expect_plan(
    listed.replace("\n", "\r\n"),
    "100",
    """
        READING       RATE  FULL RATE   B/s
      * pack_voltage  2 Hz       2 Hz  16.0
        speed         5 Hz       5 Hz  40.0
        (history)                      44.0
      """,
  )
}
