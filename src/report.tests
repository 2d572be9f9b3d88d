// Reads a printed breakdown as an owner would, and checks its sentences against its own table.
import ./half_hour { Output, Prices, settle }

// Energy comes in a few sizes, so that a pool is often on target.
type Steps = Int where -3 <= it <= 3
type LimitSteps = Int where 0 <= it <= 3

data Roof { promised: Steps, metered: Steps, battery: Steps, limit: LimitSteps? }

fn kwh(steps: Int) -> Kwh { Kwh.units(steps * 1250) }

fn Roof.output(self) -> Output {
  Output {
    promised: kwh(@promised),
    metered: kwh(@metered),
    battery: kwh(@battery),
    limit: if @limit is some(limit) { kwh(limit) } else { none },
  }
}

fn printed(roofs: [Roof]) -> Text {
  outputs = roofs.map(roof => roof.output())
  breakdown_text(
    Period { number: 0 },
    Breakdown {
      sites: List.filled_by(roofs.size, i => "site {i}"),
      outputs,
      half_hour: settle(outputs, Prices { energy: 10, shortage: 30, surplus: 5 }),
    },
  )
}

fn cells(line: Str) -> List<Text> {
  line.split_text("  ").filter(cell => not cell.is_blank()).map(cell => "{cell.trim()}")
}

fn number(text: Str) -> Kwh {
  Kwh.read(text) else panic("\"{text}\" isn't an amount of energy")
}

fn column_total(rows: [Str], heading: Str) -> Kwh {
  column = cells(rows[0]).find(heading) else panic("there's no column \"{heading}\"")
  rows[1..].sum(row => number(cells(row)[column]))
}

fn between(text: Str, before: Str, after: Str) -> Str {
  rest = text.cut_text(before).1 else panic("there's no `{before}` in: {text}")
  rest.cut_text(after).0
}

fn miss_from(words: Str) -> Kwh {
  match words.words().list() {
    ["on", "target"] => 0
    [amount, "kWh", "short"] => -number(amount)
    [amount, "kWh", "over"] => number(amount)
    else => panic("\"{words}\" isn't a miss")
  }
}

// The energy that a sentence's words stand for: a column that they name, or else all the
// batteries'.
fn energy_meant(words: Str, rows: [Str], roofs: [Roof]) -> Kwh {
  if words.has('"') { return column_total(rows, between(words, "\"", "\"")) }
  roofs.sum(roof => kwh(roof.battery))
}

test "what a breakdown says of the pool's miss is true" (roofs: List<Roof>) {
  text = printed(roofs)
  paragraphs = text.split_text("\n\n")
  (rows, summary) = (paragraphs[1].lines(), paragraphs[2])

  miss = miss_from(between(summary, "The pool was ", ","))
  expect miss == column_total(rows, "Error")

  taken_away = energy_meant(between(summary, "Without ", " it would"), rows, roofs)
  expect miss_from(between(summary, "would have been ", ".\n")) == miss - taken_away
}
