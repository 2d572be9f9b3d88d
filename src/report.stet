// Lays out results for people to read.
import time
import unicode { Align }
import ./ledger { OwnerStatement, Statement }
import ./units { Yen }

fn yen(amount: Yen) -> Text { amount.text().with_commas() }

// Aligns the first `text_columns` to the left, and the rest, which hold numbers, to the right.
fn layout(rows: [List<Text>], text_columns: Size = 1) -> Text {
  alignments =
    List.filled_by(rows[0].size, i => if i < text_columns { Align.left } else { Align.right })
  unicode.format_table(rows, alignments)
}

fn earnings_row(line: OwnerStatement) -> List<Text> {
  earnings = line.earnings
  [
    line.owner,
    yen(earnings.sales),
    yen(-earnings.fee),
    yen(earnings.battery_reward),
    yen(-earnings.penalty),
    yen(earnings.absorbed),
    yen(earnings.payment),
  ]
}

fn record_row(line: OwnerStatement) -> List<Text> {
  [line.owner, "{line.misses_caused}", "{line.misses_softened}", "{line.excused}"]
}

// Each amount is signed so that a row of the owners' table adds up to its payment.
pub fn statement_text(month: time.YearMonth, statement: Statement) -> Text {
  var earnings: List<List<Text>> = [
    ["Owner", "Sales", "Fee", "Battery reward", "Penalty", "Absorbed", "Payment"],
  ]
  var records: List<List<Text>> = [["Owner", "Misses caused", "Misses softened", "Excused kWh"]]
  for line in statement.owners {
    earnings.push(earnings_row(line))
    records.push(record_row(line))
  }

  totals: List<List<Text>> = [
    ["Sales to the grid", yen(statement.sales)],
    ["Grid's penalty", yen(-statement.penalty)],
    ["Net settlement", yen(statement.net_settlement)],
    [],
    ["Fees", yen(statement.aggregator.fees)],
    ["Battery rewards", yen(-statement.aggregator.battery_rewards)],
    ["Absorbed under caps", yen(-statement.aggregator.absorbed)],
    ["Aggregator's share", yen(statement.aggregator.share)],
    ["Owners' payments", yen(statement.owners.sum(line => line.earnings.payment))],
  ]

  title =
    "Statement for {month}, in yen: {statement.half_hours.with_noun("half hour", "half hours")}\n"
  [title, layout(earnings), layout(records), layout(totals)].join("\n")
}
