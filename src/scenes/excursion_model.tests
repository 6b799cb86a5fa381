// Compares the report and the screen's lines with a plain model, which shares no code with them.
import time
import server/scenarios { read_file, run_command, write_file }
import ../helpers/machines { follow, limits_header }
import ../helpers/samples_file { samples_header }
import ../helpers/screen { limit_lines }
import ../main { with_tool }
import ../readings

with scenarios

type SampleNumber = Int where 0 <= it < 40
type Digit = Int where 0 <= it <= 9

// Both readings have two numbers, and limits of 2 and 7.
table Probe | period: Duration {
  quick     | 2s
  slow      | 20s
}

data DrawnRow { is_second_boot: Bool, probe: Probe, number: SampleNumber, numbers: [Digit; 2] }

// The second boot begins 1,000 seconds after the first.
fn DrawnRow.taken_at(self) -> Moment {
  Moment.epoch() + (if @is_second_boot { 1000s } else { 0s }) + @probe.period * @number
}

fn DrawnRow.text(self) -> Text {
  (date, boot) = (time.format(@taken_at()), if @is_second_boot { 3 } else { 9 })
  "{date},{@probe.name},{@numbers[0]} {@numbers[1]},{boot},{@number},recovered\n"
}

fn DrawnRow.excess(self, side: readings.Side, at: Size) -> Int {
  if side is :low { 2 - @numbers[at] } else { @numbers[at] - 7 }
}

// One limit's excursions, by the 10-second rule in README.md.
data DrawnLimit { probe: Probe, side: readings.Side, excursions: List<List<DrawnRow>> }

fn DrawnLimit.new(probe: Probe, side: readings.Side, in_order: [DrawnRow]) -> DrawnLimit {
  var excursions = List<List<DrawnRow>>()
  for each in in_order {
    if each.probe != probe or max(each.excess(side, 0), each.excess(side, 1)) <= 0 { continue }
    follows = excursions.last()?.last() is some(last)
      and last.is_second_boot == each.is_second_boot
      and (each.number == last.number + 1 or each.taken_at() - last.taken_at() <= 10s)
    if follows { excursions[excursions.size - 1].push(each) } else { excursions.push([each]) }
  }

  DrawnLimit { probe, side, excursions }
}

fn DrawnLimit.text(self) -> Text {
  "{@probe.name} {if @side is :low { "below 2" } else { "above 7" }}"
}

fn DrawnLimit.worst(self, rows: [DrawnRow]) -> Text {
  var furthest = 0, text = ""
  for each in rows {
    for at in 0..2 {
      if each.excess(@side, at) <= furthest { continue }
      (furthest, text) = (each.excess(@side, at), "worst {each.numbers[at]} #{at + 1}")
    }
  }

  text
}

fn plain_report(limits: [DrawnLimit], in_order: [DrawnRow]) -> List<Text> {
  var found = List<Text>()
  for limit in limits {
    for rows in limit.excursions {
      times = "{time.format(rows[0].taken_at())} to {time.format(rows[rows.size - 1].taken_at())}"
      seconds = (limit.probe.period * rows.size).seconds()
      found.push("{times} {limit.text()} for {seconds}.000s, {limit.worst(rows)}")
    }
  }

  found.sort_by(line => copy line.cut(' ').0)
  if found.is_empty() { found.push("No excursions found") }
  for probe in Probe.all {
    var total = 0
    if in_order.last() is some(last) {
      total += last.probe.period * last.number / probe.period + 1
      if in_order[0].is_second_boot != last.is_second_boot { total += 1000s / probe.period + 1 }
    }

    checked = in_order.count(each => each.probe == probe)
    found.push("{probe.name}: checked {checked} of {total} samples")
  }

  found
}

fn plain_lines(limits: [DrawnLimit]) -> List<Text> {
  limits.filter_map(limit => {
    rows = limit.excursions.flat_map(each => copy each)
    last = time.format((try rows.last()).taken_at())[11..19]
    "EARLIER: {limit.text()}, {limit.worst(rows)}, count {limit.excursions.size}, last {last}"
  })
}

test "for rows in any order, the report and a restarted tuner's lines match a plain model" (
  rows: List<DrawnRow>,
) {
  var in_order = rows.sorted_by(each => (each.taken_at(), Int(each.probe)))
  in_order.dedup_by(each => (each.taken_at(), each.probe))
  limits = Probe.all.flat_map(probe => {
    readings.Side.all.map(side => DrawnLimit.new(probe, side, in_order))
  })

  with_tool(() => {
    write_file("readings.csv", "{limits_header}quick,,1,2,,1,2000,,2,7\nslow,,1,2,,1,20000,,2,7")
    saved = samples_header + rows.map(each => each.text()).join("")
    write_file("log/samples.csv", saved)
    expect run_command("report --readings readings.csv --history log").stdout
      == "{plain_report(limits, in_order).join("\n")}\n"
    expect read_file("log/samples.csv") == saved
    expect limit_lines(follow("car", 2s)) == plain_lines(limits)
  })
}
