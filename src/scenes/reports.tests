// What the report command finds in a history file.
import server/scenarios { CommandResult, run_command, write_file }
import ../helpers/machines { limits_header }
import ../helpers/samples_file { samples_header }
import ../main { with_tool }

with scenarios

const report_arguments = "report --readings limited.csv --history log"

const voltage_and_heat = """
  pack_voltage,V,2,1,2,10,1000,1,100,151.2
  cell_temp_max,C,2,1,1,10,500,0.5,,60
  """

fn expect_report(listed: Str, saved: Str, report: Str) {
  with_tool(() => {
    write_file("limited.csv", "{limits_header}{listed}")
    write_file("log/samples.csv", "{samples_header}{saved}")
    expect run_command(report_arguments) == CommandResult { exit_code: 0, stdout: "{report}\n" }
  })
}

test "the report has the excursions that were recovered, and how much was checked" {
  expect_report(
    """
      pack_voltage,V,2,1,2,10,1000,1,100,151.2
      cell_temp_max,C,2,1,1,10,500,0.5,,60
      speed,km/h,2,1,1,8,100,,,
      """,
    """
      2027-01-08T10:00:00.125Z,pack_voltage,130.00,7,0,live
      2027-01-08T10:00:00.125Z,cell_temp_max,58.0,7,0,live
      2027-01-08T10:00:00.625Z,cell_temp_max,60.0,7,1,live
      2027-01-08T10:00:10.125Z,pack_voltage,100.00,7,10,live
      2027-01-08T10:00:10.125Z,cell_temp_max,57.5,7,20,live
      2027-01-08T10:00:11.425Z,speed,82.0,7,113,live
      2027-01-08T10:00:09.625Z,cell_temp_max,60.0,7,19,recovered
      2027-01-08T10:00:09.125Z,cell_temp_max,60.1,7,18,recovered
      2027-01-08T10:00:04.625Z,cell_temp_max,59.0,7,9,recovered
      2027-01-08T10:00:02.125Z,cell_temp_max,61.2,7,4,recovered
      2027-01-08T10:00:01.625Z,cell_temp_max,60.4,7,3,recovered
      """,
    """
      2027-01-08T10:00:01.625Z to 2027-01-08T10:00:09.125Z cell_temp_max above 60.0 for 1.500s, worst 61.2
      pack_voltage: checked 2 of 12 samples
      cell_temp_max: checked 8 of 23 samples
      """,
  )
}

test "excursions are parted by 10 seconds or a skipped number, and are in order of their starts" {
  expect_report(
    """
      pack_current,A,2,1,2,10,500,1,-20,40
      tire_pressure,bar,1,1,1,3,30000,,4.5,
      """,
    """
      2027-01-08T10:00:00.125Z,tire_pressure,4.4,7,0,live
      2027-01-08T10:00:00.125Z,pack_current,41.00,7,0,live
      2027-01-08T10:00:05.125Z,pack_current,-20.01,7,10,live
      2027-01-08T10:00:20.125Z,pack_current,40.01,7,40,live
      2027-01-08T10:00:30.125Z,tire_pressure,4.3,7,1,live
      2027-01-08T10:00:30.625Z,pack_current,45.50,7,61,live
      2027-01-08T10:00:10.125Z,pack_current,42.25,7,20,recovered
      2027-01-08T10:01:30.125Z,tire_pressure,4.2,7,3,live
      """,
    """
      2027-01-08T10:00:00.125Z to 2027-01-08T10:00:20.125Z pack_current above 40.00 for 1.500s, worst 42.25
      2027-01-08T10:00:00.125Z to 2027-01-08T10:00:30.125Z tire_pressure below 4.5 for 60.000s, worst 4.3
      2027-01-08T10:00:05.125Z to 2027-01-08T10:00:05.125Z pack_current below -20.00 for 0.500s, worst -20.01
      2027-01-08T10:00:30.625Z to 2027-01-08T10:00:30.625Z pack_current above 40.00 for 0.500s, worst 45.50
      2027-01-08T10:01:30.125Z to 2027-01-08T10:01:30.125Z tire_pressure below 4.5 for 30.000s, worst 4.2
      pack_current: checked 5 of 181 samples
      tire_pressure: checked 3 of 4 samples
      """,
  )
}

test "the worst of several numbers has its position, and ties go to the earliest" {
  expect_report(
    """
      cell_voltages,V,2,4,3,3,500,,2.8,4.2
      """,
    """
      2027-01-08T10:00:00.125Z,cell_voltages,2.800 3.600 4.200 3.600,7,0,live
      2027-01-08T10:00:01.625Z,cell_voltages,2.710 3.600 3.600 4.201,7,3,live
      2027-01-08T10:00:01.125Z,cell_voltages,2.790 3.600 2.710 2.710,7,2,recovered
      2027-01-08T10:00:00.625Z,cell_voltages,3.600 4.250 2.799 3.600,7,1,recovered
      """,
    """
      2027-01-08T10:00:00.625Z to 2027-01-08T10:00:01.625Z cell_voltages below 2.800 for 1.500s, worst 2.710 #3
      2027-01-08T10:00:00.625Z to 2027-01-08T10:00:01.625Z cell_voltages above 4.200 for 1.000s, worst 4.250 #2
      cell_voltages: checked 4 of 4 samples
      """,
  )
}

test "no excursion spans a reboot, and each boot lasts until the next began" {
  expect_report(
    """
      cell_temp_max,C,2,1,1,10,1000,0.5,,60
      array_power,W,2,1,0,6,2000,,,1200
      """,
    """
      2027-01-08T10:00:00.125Z,cell_temp_max,55.0,900,0,live
      2027-01-08T10:00:02.125Z,cell_temp_max,61.0,900,2,live
      2027-01-08T10:00:03.125Z,cell_temp_max,62.0,900,3,live
      2027-01-08T10:00:02.125Z,array_power,1201,900,1,live
      2027-01-08T10:00:11.625Z,cell_temp_max,63.0,12,4,live
      2027-01-08T10:00:07.625Z,cell_temp_max,60.5,12,0,recovered
      """,
    """
      2027-01-08T10:00:02.125Z to 2027-01-08T10:00:03.125Z cell_temp_max above 60.0 for 2.000s, worst 62.0
      2027-01-08T10:00:02.125Z to 2027-01-08T10:00:02.125Z array_power above 1200 for 2.000s, worst 1201
      2027-01-08T10:00:07.625Z to 2027-01-08T10:00:11.625Z cell_temp_max above 60.0 for 2.000s, worst 63.0
      cell_temp_max: checked 5 of 13 samples
      array_power: checked 1 of 7 samples
      """,
  )
}

test "the report passes over damaged rows, unreadable values, unlisted readings and repeats" {
  expect_report(
    """
      pack_voltage,V,2,1,2,10,1000,1,100,151.2
      cell_temp_max,C,2,1,1,10,500,0.5,,60
      speed,km/h,2,1,1,8,100,,,
      """,
    """
      2027-01-08T10:00:00.125Z,cell_temp_max,50.0,7,0,live
      2027-01-08T10:00:00.625Z,cell_temp_max,51.0,7,1,live
      2027-01-08T10:00:00.625Z,cell_temp_max,99.0,7,1,recovered
      2027-01-08T10:00:01.125Z,cell_temp_max,9x.0,7,2,live
      2027-01-08T10:00:50.125Z,brake_temp,400.0,7,50,live
      2027-01-08T10:00:01.625Z,cell_temp_max,99.0,7,3,li
      2027-01-08T10:00:02.625Z,cell_temp_max,52.0,7,5,live
      2027-01-08T10:00:03.125Z,cell_temp_max,9
      """,
    """
      No excursions found
      pack_voltage: checked 0 of 3 samples
      cell_temp_max: checked 3 of 6 samples
      """,
  )
}

test "a row that's passed over doesn't lengthen its boot, or hide a later one" {
  expect_report(
    "cells,V,2,2,1,10,1000,,,4.2",
    """
      2027-01-08T10:00:00.000Z,cells,4.25 4.0,7,0,live
      2027-01-08T10:00:00.000Z,cells,5 4.0,7,0,recovered
      2027-01-08T10:00:01.000Z,cells,9.0,7,1,live
      2027-01-08T10:00:02.000Z,cells,9.0 9.0 9.0,7,2,live
      2027-01-08T10:00:03.000Z,cells,,7,3,live
      27-01-08T10:00:04.000Z,cells,9.0 9.0,7,4,live
      """,
    """
      2027-01-08T10:00:00.000Z to 2027-01-08T10:00:00.000Z cells above 4.2 for 1.000s, worst 5.0 #1
      cells: checked 1 of 1 samples
      """,
  )
}

test "of a sample's rows, the report takes the first that it can read" {
  expect_report(
    voltage_and_heat,
    """
      2027-01-08T10:00:00.125Z,pack_voltage,130.00,7,0,live
      2027-01-08T10:00:00.625Z,cell_temp_max,61.25,7,1,live
      2027-01-08T10:00:00.625Z,cell_temp_max,61,7,1,recovered
      2027-01-08T10:00:02.125Z,cell_temp_max,59.0,7,4,live
      junk,cell_temp_max,99.0,7,40,live
      2027-01-08T10:00:30.125Z,pack_voltage,,7,30,live
      """,
    """
      2027-01-08T10:00:00.625Z to 2027-01-08T10:00:00.625Z cell_temp_max above 60.0 for 0.500s, worst 61.0
      pack_voltage: checked 1 of 3 samples
      cell_temp_max: checked 2 of 5 samples
      """,
  )
}

test "a history with no rows has nothing to check" {
  expect_report("heat,C,2,1,1,10,500,,,60", "", "No excursions found\nheat: checked 0 of 0 samples")
  expect_report(
    voltage_and_heat,
    "",
    """
      No excursions found
      pack_voltage: checked 0 of 0 samples
      cell_temp_max: checked 0 of 0 samples
      """,
  )
}

test "a report needs a limit, and a history file that it can read" {
  with_tool(() => {
    write_file("limited.csv", "{limits_header}heat,C,2,1,1,10,500,0.5,,60")
    expect run_command(report_arguments) == CommandResult {
      exit_code: 2,
      stderr: "tuner: \"log/samples.csv\": no such file or folder\n",
    }

    write_file("log/samples.csv/x", "")
    refused = run_command(report_arguments)
    expect refused.exit_code == 2
      and refused.stdout == ""
      and refused.stderr.contains("samples.csv")

    for rows in ["", "2027-01-08T10:00:00.125Z,pack_voltage,130.00,7,0,live\n"] {
      write_file("other/samples.csv", "{samples_header}{rows}")
      expect run_command("report --readings readings.csv --history other") == CommandResult {
        exit_code: 2,
        stderr: "tuner: no reading in the list has a low or a high limit\n",
      }
    }
  })
}
