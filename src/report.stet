// Lays out results for people to read.
import time
import unicode { Align }
import ./contract { Earnings }
import ./correction { Correction, Total }
import ./estimates { EstimatedRun }
import ./half_hour { Role }
import ./period { Period }
import ./pool { Breakdown, OwnerStatement, Statement }
import ./units { ExactYen, Kwh, Yen }

fn yen(amount: Yen) -> Text { amount.text().with_commas() }

fn exact_yen(amount: ExactYen) -> Text { amount.text().without_trailing_zeros().with_commas() }

// Aligns the first `text_columns` to the left, and the rest, which hold numbers, to the right.
fn layout(rows: [List<Text>], text_columns: Size = 1) -> Text {
  alignments =
    List.filled_by(rows[0].size, i => if i < text_columns { Align.left } else { Align.right })
  unicode.format_table(rows, alignments)
}

fn earnings_row(owner: Str, earnings: Earnings) -> List<Text> {
  [
    owner,
    yen(earnings.sales),
    yen(-earnings.fee),
    yen(earnings.battery_reward),
    yen(-earnings.penalty),
    yen(earnings.absorbed),
    yen(earnings.payment),
  ]
}

fn record_row(line: OwnerStatement) -> List<Text> {
  [line.owner, "{line.misses_caused}", "{line.misses_softened}", "{line.excused}"]
}

// A blank line and a table, or nothing if there are no estimates.
fn estimates_text(runs: [EstimatedRun]) -> Text {
  if runs.is_empty() { return "" }
  var rows: List<List<Text>> = [["Estimated site", "Owner", "First", "Last", "Half hours", "kWh"]]
  for run in runs {
    rows.push([run.site, run.owner, "{run.first}", "{run.last}", "{run.half_hours()}", "{run.kwh}"])
  }

  "\n{layout(rows, text_columns: 4)}"
}

// A blank line and these lines, or nothing if there are none. They're laid out as a table, so that
// a name is shown as it is in the others, and can't break its line.
fn notices_text(lines: [Text]) -> Text {
  if lines.is_empty() { "" } else { "\n{layout(lines.map(line => [line]))}" }
}

fn statement_notices(statement: Statement) -> List<Text> {
  statement.sites.filter_map(line => {
    count = statement.half_hours_without(line)
    if count > 0 { "Half hours without {line.site}: {count.with_commas()}" } else { none }
  })
}

fn correction_notices(corrected: Correction) -> List<Text> {
  var lines = List<Text>()
  for loss in corrected.losses {
    lines.push("Half hours lost for {loss.site}: {loss.half_hours.with_commas()}")
  }

  for change in corrected.owner_changes {
    lines.push("Owner changed for {change.site}: {change.paid} to {change.now}")
  }

  for change in corrected.terms_changes {
    terms = change.terms.map(term => term.name).join(", ")
    lines.push("Terms changed for {change.owner}: {terms}")
  }

  lines
}

// Each amount is signed so that a row of the owners' table adds up to its payment.
pub fn statement_text(month: time.YearMonth, statement: Statement) -> Text {
  var earnings: List<List<Text>> = [
    ["Owner", "Sales", "Fee", "Battery reward", "Penalty", "Absorbed", "Payment"],
  ]
  var records: List<List<Text>> = [["Owner", "Misses caused", "Misses softened", "Excused kWh"]]
  for line in statement.owners {
    earnings.push(earnings_row(line.owner, line.earnings))
    records.push(record_row(line))
  }

  totals: List<List<Text>> = [
    ["Sales to the grid", yen(statement.sales)],
    ["Grid's penalty", yen(-statement.penalty)],
    ["Net settlement", yen(statement.net_settlement)],
    [],
    ["Fees", yen(statement.aggregator.fees)],
    ["Battery rewards", yen(-statement.aggregator.battery_rewards)],
    ["Absorbed under caps", yen(-statement.aggregator.absorbed)],
    ["Aggregator's share", yen(statement.aggregator.share)],
    ["Owners' payments", yen(statement.owners.sum(line => line.earnings.payment))],
  ]

  title =
    "Statement for {month}, in yen: {statement.half_hours.with_noun("half hour", "half hours")}\n"
  [title, layout(earnings), layout(records), layout(totals)].join("\n")
    + estimates_text(statement.estimates)
    + notices_text(statement_notices(statement))
}

fn total_row(label: Str, total: Total) -> List<Text> {
  [label, yen(total.change()), yen(total.paid), yen(total.now)]
}

pub fn correction_text(month: time.YearMonth, corrected: Correction) -> Text {
  var changes: List<List<Text>> = [
    ["Owner", "Sales", "Fee", "Battery reward", "Penalty", "Absorbed", "Correction", "Paid", "Now"],
  ]
  for line in corrected.owners {
    changes.push(earnings_row(line.owner, line.change) + [yen(line.paid), yen(line.now)])
  }

  totals: List<List<Text>> = [
    ["Total", "Correction", "Paid", "Now"],
    total_row("Net settlement", corrected.net_settlement),
    total_row("Aggregator's share", corrected.aggregator_share),
    total_row("Owners' payments", corrected.owners_payments),
  ]

  title = "Correction for {month}, in yen\n"
  [title, layout(changes), layout(totals)].join("\n")
    + estimates_text(corrected.estimates)
    + notices_text(correction_notices(corrected))
}

table role_text(role: Role) -> Str {
  :on_target => "on target"
  :offset    => "offset"
  :caused    => "caused"
  :softened  => "softened"
  :estimated => "estimated"
}

fn miss_text(miss: Kwh) -> Text {
  if miss < 0 { "{-miss} kWh short" } else if miss > 0 { "{miss} kWh over" } else { "on target" }
}

pub fn breakdown_text(start: Period, breakdown: Breakdown) -> Text {
  settled = breakdown.half_hour
  var rows: List<List<Text>> = [
    ["Site", "Role", "Promised", "Excused", "Metered", "Error", "By battery", "Penalty", "Saved"],
  ]
  for i, share in settled.shares {
    rows.push([
      breakdown.sites[i],
      role_text(share.role),
      "{breakdown.outputs[i].promised}",
      "{share.excused}",
      "{breakdown.outputs[i].metered}",
      "{share.error}",
      "{share.by_battery}",
      exact_yen(share.penalty),
      exact_yen(share.saved),
    ])
  }

  summary = """
    The pool was {miss_text(settled.miss)}, for a penalty of {exact_yen(settled.penalty)} yen.
    Without the kWh under "By battery", it would have been {miss_text(settled.unaided_miss)}.
    """
  "Half hour from {start}, in kWh and yen\n\n{layout(rows, text_columns: 2)}\n{summary}\n"
}
