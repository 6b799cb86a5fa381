// Lays out what the crew sees, as plain text.
import time
import unicode
import ./alarms { Alarm }
import ./board { Value }
import ./excursions { Breach }
import ./plan { BytesPerSecond, Focus }
import ./readings { Rate, Reading, Readings, Side }
import ./review { Finding, Review }
import ./tuner { Tuner }

type Thousandths = Decimal(3)

fn thousandths(units: Int) -> Text { Thousandths.units(units).text().without_trailing_zeros() }

fn rate_text(rate: Rate) -> Text {
  if rate == 0 { "off" } else { "{thousandths(rate)} Hz" }
}

fn name_text(reading: Reading) -> Text {
  if reading.is_safety() { "* {reading.name}" } else { "  {reading.name}" }
}

fn shortfall_warning(list: Readings, budget: BytesPerSecond) -> Str {
  is_short = budget < plan.budget_for(list, plan.min_rates(list))
  if is_short {
    "WARNING: the budget can't cover the battery safety minimums\n"
  } else {
    ""
  }
}

// Shows what the tuner would ask for with this budget.
pub fn plan_table(list: Readings, budget: BytesPerSecond, focus: Focus) -> Text {
  chosen = plan.choose(list, budget, focus)
  var rows: List<List<Text>> = [["  READING", "RATE", "FULL RATE", "B/s"]]
  for i, reading in list {
    rate = chosen.rates[i]
    cost = F64(rate * reading.size()) / 1000.0
    rows.push([
      name_text(reading),
      rate_text(rate),
      rate_text(reading.full_rate()),
      cost.to_fixed(1),
    ])
  }

  rows.push(["  (history)", "", "", "{chosen.history}.0"])
  unicode.format_table(rows, [:left, :right, :right, :right]) + shortfall_warning(list, budget)
}

fn limit_text(reading: Reading, side: Side) -> Text {
  limit = reading.limit(side) else panic("only a limit that's in the list can be broken")
  "{reading.name} {side.word} {reading.number_text(limit)}"
}

fn worst_text(reading: Reading, worst: Breach) -> Text {
  text = "worst {reading.number_text(worst.value)}"
  if reading.count == 1 { text } else { "{text} #{worst.position + 1}" }
}

fn report_line(list: Readings, finding: Finding) -> Text {
  (reading, excursion) = (list[finding.limit.reading], finding.excursion)
  times = "{time.format(excursion.first.taken_at)} to {time.format(excursion.last.taken_at)}"
  limit = limit_text(reading, finding.limit.side)
  length = Thousandths.units(excursion.samples * reading.fresh_ms)
  "{times} {limit} for {length}s, {worst_text(reading, excursion.worst)}\n"
}

pub fn report(found: Review) -> Text {
  var text = ""
  for finding in found.findings() { text += report_line(found.list, finding) }
  if text.is_empty() { text += "No excursions found\n" }
  taken = found.taken()
  for i, reading in found.list {
    if reading.has_limit() {
      text += "{reading.name}: checked {found.checked[i]} of {taken[i]} samples\n"
    }
  }

  text
}

// This rounds up, so that nothing looks fresher or more complete than it is.
fn duration_text(length: Duration) -> Text {
  tenths = max(length, 0s).micros().ceil_div(100_000)
  if tenths < 100 { return "{tenths / 10}.{tenths % 10}s" }
  seconds = tenths.ceil_div(10)
  if seconds < 120 { return "{seconds}s" }
  minutes = seconds.ceil_div(60)
  if minutes < 120 { "{minutes}m" } else { "{minutes / 60}h{(minutes % 60).zero_pad(2)}m" }
}

// A value of several numbers is shown as their range.
fn value_text(reading: Reading, value: Value) -> Text {
  numbers = reading.numbers(value.bytes).sorted()
  low = reading.number_text(numbers[0])
  range = if numbers.size == 1 {
    low
  } else {
    "{low}..{reading.number_text(numbers[numbers.size - 1])}"
  }

  "{range} {reading.unit}"
}

// Even at its full rate, a value is as old as its target plus the trip before the next one comes.
const trip_allowance = 1s

fn reading_row(state: Tuner, i: Size, now: MonotonicTime) -> List<Text> {
  reading = state.list[i]
  period = Duration.from_ms(reading.fresh_ms)
  (value, age) = if state.board.values[i] is some(shown) {
    mark = if now - shown.taken_at > period + trip_allowance { "!" } else { " " }
    (value_text(reading, shown), "{duration_text(now - shown.taken_at)}{mark}")
  } else {
    ("-", "-!")
  }

  tally = state.tally_to_show(i, now)
  [
    name_text(reading),
    value,
    age,
    rate_text(state.plan.rates[i]),
    if tally.gaps == 0 { "-" } else { "{tally.gaps}" },
    if tally.missing == 0 { "-" } else { duration_text(period * tally.missing) },
    if tally.lost == 0 { "-" } else { duration_text(period * tally.lost) },
  ]
}

fn link_line(state: Tuner, now: MonotonicTime) -> Text {
  silence = duration_text(now - state.link.heard_at)
  match state.link.state {
    :searching => "SEARCHING for the car for {silence}"
    :down => "NO CONTACT for {silence}, reconnecting"
    :wrong_list => "WRONG LIST: the car's readings aren't the ones in this file"
    :repeated_boot => "NO SAMPLES for {silence}, waiting for a new boot number"
    :up => if state.measured is some(it) {
      "LINK UP: {it.through} B/s through, {it.loss}% lost, {it.delay.ms()} ms queued"
    } else {
      "LINK UP: measuring"
    }
  }
}

fn alarm_line(list: Readings, alarm: Alarm) -> Text {
  reading = list[alarm.limit.reading]
  state = if alarm.is_active { "ALARM" } else { "EARLIER" }
  (limit, worst) = (limit_text(reading, alarm.limit.side), worst_text(reading, alarm.worst))
  time.TimeOfDay { hour, minute, second, .. } = time.time_of_day(alarm.last)
  last = "{hour.zero_pad(2)}:{minute.zero_pad(2)}:{second.zero_pad(2)}"
  "{state}: {limit}, {worst}, count {alarm.count}, last {last}\n"
}

const max_alarm_lines = 6

fn alarm_lines(state: Tuner) -> Text {
  all = state.alarms()
  lines = all.first_items(max_alarm_lines).map(alarm => alarm_line(state.list, alarm)).join("")
  if all.size > max_alarm_lines { "{lines}and {all.size - max_alarm_lines} more\n" } else { lines }
}

const repeated_boot_warning =
  "WARNING: the car rebooted without a new boot number, so its samples aren't used\n"

// `warnings` has a line for each problem that the van has of its own.
pub fn live_screen(state: Tuner, now: MonotonicTime, warnings: Str = "") -> Text {
  (list, budget) = (state.list, state.budget.current)
  live = plan.budget_for(list, state.plan.rates)
  var screen = ""
  if state.link.state is :repeated_boot { screen += repeated_boot_warning }
  screen += "{warnings}{link_line(state, now)}\n"
  screen += "Budget {budget} B/s: {live} for live values, {state.plan.history} for history\n"
  if state.focus is some(i) { screen += "Focus: {list[i].name}\n" }
  screen += shortfall_warning(list, budget)
  if state.link.is_one_way(now) {
    screen += "WARNING: the car isn't answering requests, so its rates may differ from these\n"
  }

  screen += alarm_lines(state)
  var rows: List<List<Text>> = [["  READING", "VALUE", "AGE ", "RATE", "GAPS", "MISSING", "LOST"]]
  for i in List.filled_by(list.size, i => i).sorted_by(i => not list[i].is_safety()) {
    rows.push(reading_row(state, i, now))
  }

  screen += unicode.format_table(rows, [:left, :left, :right, :right, :right, :right, :right])
  screen += "* battery safety   ! older than its target\n"
  for event in state.events {
    screen += "{duration_text(now - event.at)} ago: {event.change.message}\n"
  }

  screen
}

// A line that's too long ends after a whole word, since part of a number reads as another number.
fn fit_line(line: Str, width: Int) -> Text {
  if unicode.display_width(line) <= width { return line }
  start = unicode.truncate(line, width - 1, "")
  if start.cut_last(' ') is (words, some(_)) { "{words} >" } else { ">" }
}

// Draws over the last screen. What doesn't fit is left out, or the safety readings would scroll off
// the top.
pub fn for_terminal(screen: Str, columns: Int, height: Int) -> Text {
  lines = screen.lines()
  (width, room) = (max(columns - 1, 1), max(height - 1, 1))
  shown = if lines.size <= room { lines.size } else { room - 1 }
  var out = "\u{1b}[H"
  for line in lines[..shown] { out += "{fit_line(line, width)}\u{1b}[K\n" }
  if shown < lines.size { out += "({lines.size - shown} more lines)\u{1b}[K\n" }
  "{out}\u{1b}[J"
}
