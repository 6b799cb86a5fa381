// What the plan command prints, with a focus and without.
import server/scenarios { CommandResult, run_command }
import ../helpers/machines { default_list, expect_plan, five_readings, four_readings }
import ../main { with_tool }

with scenarios

test "plan prints the rates for a budget" {
  expect_plan(
    default_list,
    "100",
    """
        READING        RATE  FULL RATE   B/s
      * pack_voltage   2 Hz       2 Hz  14.0
        speed          2 Hz       2 Hz  14.0
        cell_voltages  1 Hz       1 Hz  25.0
        (history)                       47.0
      """,
  )
}

test "plan warns when the safety minimums don't fit" {
  with_tool(() => {
    expect not run_command("plan 7 --readings readings.csv").stdout.contains("WARNING")
    expect run_command("plan 6 --readings readings.csv").stdout.contains("WARNING")
    expect run_command("plan -1 --readings readings.csv").exit_code == 2
  })
}

test "plan shares out each budget, from below the minimums to above the full rates" {
  three_readings = """
    name,unit,bytes,count,decimals,importance,fresh_ms,safety_min_hz
    pack_voltage,V,3,1,2,1,500,1
    cell_temp_max,C,3,1,1,1,1000,0.5
    speed,km/h,3,1,1,100,100,
    """

  expect_plan(
    three_readings,
    "6",
    """
        READING           RATE  FULL RATE  B/s
      * pack_voltage    0.5 Hz       2 Hz  4.0
      * cell_temp_max  0.25 Hz       1 Hz  2.0
        speed              off      10 Hz  0.0
        (history)                          0.0
      WARNING: the budget can't cover the battery safety minimums
      """,
  )

  expect_plan(
    three_readings,
    "12",
    """
        READING          RATE  FULL RATE  B/s
      * pack_voltage     1 Hz       2 Hz  8.0
      * cell_temp_max  0.5 Hz       1 Hz  4.0
        speed             off      10 Hz  0.0
        (history)                         0.0
      """,
  )

  expect_plan(
    three_readings,
    "32",
    """
        READING          RATE  FULL RATE   B/s
      * pack_voltage     1 Hz       2 Hz   8.0
      * cell_temp_max  0.5 Hz       1 Hz   4.0
        speed          2.5 Hz      10 Hz  20.0
        (history)                          0.0
      """,
  )

  expect_plan(
    three_readings,
    "104",
    """
        READING         RATE  FULL RATE   B/s
      * pack_voltage    2 Hz       2 Hz  16.0
      * cell_temp_max   1 Hz       1 Hz   8.0
        speed          10 Hz      10 Hz  80.0
        (history)                         0.0
      """,
  )

  expect_plan(
    three_readings,
    "3000",
    """
        READING         RATE  FULL RATE     B/s
      * pack_voltage    2 Hz       2 Hz    16.0
      * cell_temp_max   1 Hz       1 Hz     8.0
        speed          10 Hz      10 Hz    80.0
        (history)                        2896.0
      """,
  )
}

test "plan gives a focused reading its full rate, and the others share the rest" {
  expect_plan(
    five_readings,
    "110 --focus cell_voltages",
    """
        READING          RATE  FULL RATE   B/s
      * pack_voltage     1 Hz       2 Hz   8.0
      * cell_temp_max  0.5 Hz       1 Hz   4.0
        speed            4 Hz      10 Hz  32.0
        motor_current    2 Hz      10 Hz  16.0
        cell_voltages    2 Hz       2 Hz  50.0
        (history)                          0.0
      """,
  )

  expect_plan(
    five_readings,
    "74 --focus cell_voltages",
    """
        READING          RATE  FULL RATE   B/s
      * pack_voltage     1 Hz       2 Hz   8.0
      * cell_temp_max  0.5 Hz       1 Hz   4.0
        speed            1 Hz      10 Hz   8.0
        motor_current  0.5 Hz      10 Hz   4.0
        cell_voltages    2 Hz       2 Hz  50.0
        (history)                          0.0
      """,
  )

  expect_plan(
    four_readings,
    "100 --focus motor_current",
    """
        READING          RATE  FULL RATE   B/s
      * pack_voltage     1 Hz       2 Hz   8.0
      * cell_temp_max  0.5 Hz       1 Hz   4.0
        speed            1 Hz      10 Hz   8.0
        motor_current   10 Hz      10 Hz  80.0
        (history)                          0.0
      """,
  )
}

test "a battery reading is raised above its minimum by a focus" {
  expect_plan(
    four_readings,
    "60",
    """
        READING          RATE  FULL RATE   B/s
      * pack_voltage     1 Hz       2 Hz   8.0
      * cell_temp_max  0.5 Hz       1 Hz   4.0
        speed            4 Hz      10 Hz  32.0
        motor_current    2 Hz      10 Hz  16.0
        (history)                          0.0
      """,
  )

  expect_plan(
    four_readings,
    "68 --focus pack_voltage",
    """
        READING          RATE  FULL RATE   B/s
      * pack_voltage     2 Hz       2 Hz  16.0
      * cell_temp_max  0.5 Hz       1 Hz   4.0
        speed            4 Hz      10 Hz  32.0
        motor_current    2 Hz      10 Hz  16.0
        (history)                          0.0
      """,
  )
}

test "on a wide link, a focus changes no rate" {
  expect_plan(
    five_readings,
    "300 --focus cell_voltages",
    """
        READING         RATE  FULL RATE   B/s
      * pack_voltage    2 Hz       2 Hz  16.0
      * cell_temp_max   1 Hz       1 Hz   8.0
        speed          10 Hz      10 Hz  80.0
        motor_current  10 Hz      10 Hz  80.0
        cell_voltages   2 Hz       2 Hz  50.0
        (history)                        66.0
      """,
  )
}

test "on a narrow link, a focus gets what the safety minimums leave" {
  expect_plan(
    five_readings,
    "37 --focus cell_voltages",
    """
        READING          RATE  FULL RATE   B/s
      * pack_voltage     1 Hz       2 Hz   8.0
      * cell_temp_max  0.5 Hz       1 Hz   4.0
        speed             off      10 Hz   0.0
        motor_current     off      10 Hz   0.0
        cell_voltages    1 Hz       2 Hz  25.0
        (history)                          0.0
      """,
  )

  expect_plan(
    five_readings,
    "47 --focus cell_voltages",
    """
        READING          RATE  FULL RATE   B/s
      * pack_voltage     1 Hz       2 Hz   8.0
      * cell_temp_max  0.5 Hz       1 Hz   4.0
        speed             off      10 Hz   0.0
        motor_current     off      10 Hz   0.0
        cell_voltages  1.4 Hz       2 Hz  35.0
        (history)                          0.0
      """,
  )
}

test "below the safety minimums, a focus on a battery reading changes no rate" {
  expect_plan(
    five_readings,
    "9 --focus cell_temp_max",
    """
        READING            RATE  FULL RATE  B/s
      * pack_voltage    0.75 Hz       2 Hz  6.0
      * cell_temp_max  0.375 Hz       1 Hz  3.0
        speed               off      10 Hz  0.0
        motor_current       off      10 Hz  0.0
        cell_voltages       off       2 Hz  0.0
        (history)                           0.0
      WARNING: the budget can't cover the battery safety minimums
      """,
  )
}

test "plan refuses a focus that isn't exactly a name in the list" {
  name = each("Speed", "spee", "speeds", "speed,pack_voltage", "1", "")
  with_tool(() => {
    expect run_command("plan 110 --readings readings.csv --focus={name}") == CommandResult {
      exit_code: 2,
      stderr: "tuner: --focus: the list has no reading named \"{name}\"\n",
    }
  })
}
