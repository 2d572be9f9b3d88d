// The example in README.md.
import ./contract { Contract }
import ./half_hour { Prices }
import ./period { Period }
import ./pool { Pool, Reading }

test "an owner is paid for 4 kWh, less the fee and a capped penalty" {
  noon = Period.parse("2027-04-10T12:00") else panic("that's a half hour")
  var roofs = Pool.new()
  roofs.add_contract(Contract { owner: "Aoki", fee_percent: 5, battery_percent: 0, penalty_cap: 9 })
  roofs.add_site("barn", "Aoki")
  roofs.add_prices(noon, Prices { energy: 10, shortage: 30, surplus: 5 })
  roofs.add_promise("barn", noon, 5)
  roofs.add_reading("barn", noon, Reading { metered: 4 })

  statement = roofs.statement(noon.date().year_month())
  expect statement.owners[0].earnings.payment == 40 - 2 - 9
  expect statement.aggregator.absorbed == 30 - 9
}
