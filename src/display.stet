// Lays out what the crew sees, as plain text.
import unicode
import ./plan { BytesPerSecond }
import ./readings { Rate, Reading, Readings }

type Thousandths = Decimal(3)

fn thousandths(units: Int) -> Text { Thousandths.units(units).text().without_trailing_zeros() }

fn rate_text(rate: Rate) -> Text {
  if rate == 0 { "off" } else { "{thousandths(rate)} Hz" }
}

fn name_text(reading: Reading) -> Text {
  if reading.is_safety() { "* {reading.name}" } else { "  {reading.name}" }
}

const shortfall_warning = "WARNING: the budget can't cover the battery safety minimums\n"

// Shows what the tuner would ask for with this budget.
pub fn plan_table(list: Readings, budget: BytesPerSecond) -> Text {
  chosen = plan.choose(list, budget)
  var rows: List<List<Text>> = [["  READING", "RATE", "FULL RATE", "B/s"]]
  for i, reading in list {
    rate = chosen.rates[i]
    cost = F64(rate * reading.size()) / 1000.0
    rows.push([
      name_text(reading),
      rate_text(rate),
      rate_text(reading.full_rate()),
      cost.to_fixed(1),
    ])
  }

  rows.push(["  (history)", "", "", "{chosen.history}.0"])
  is_short = budget < plan.budget_for(list, plan.min_rates(list))
  warning = if is_short { shortfall_warning } else { "" }
  "{unicode.format_table(rows, [:left, :right, :right, :right])}{warning}"
}
