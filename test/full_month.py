#!/usr/bin/env python3
"""Settles a whole 31-day month with the built program, and checks it against totals kept here.
Then pays the same month with many readings missing, and corrects it.

The optional argument is the number of sites.
"""
import os
import random
import re
import subprocess
import sys

SITES = int(sys.argv[1]) if len(sys.argv) > 1 else 1000
OWNERS = SITES // 2
CAP = 3000
rng = random.Random(1)
os.makedirs("paid", exist_ok=True)


def create(name, header):
    file = open(name, "w")
    print(header, file=file)
    return file


def start_of(period):
    return f"2027-05-{period // 48 + 1:02}T{period % 48 // 2:02}:{period % 2 * 30:02}"


def midday_limit(site):
    """In Wh. Some are full stops, and the partial orders fall on both sides of the promises."""
    return {0: 0, 1: 1000}.get(site % 7)


def limit_in(site, period):
    return midday_limit(site) if 20 <= period % 48 < 28 else None


def is_missing(site, period):
    """When the month was paid, some meters had been out all month, and some for 2 hours in 3."""
    return site % 10 == 0 or (site % 10 == 1 and period % 6 < 4)


def estimate_percent(owner):
    """The contract's cell, and what it means in hundredths of a percent."""
    return [("", 10_000), ("90", 9000), ("62.55", 6255), ("0", 0), ("100", 10_000)][owner // 10 % 5]


def run(*arguments):
    command = [os.environ["PROGRAM"], *arguments, "2027-05"]
    return subprocess.check_output(command, text=True).replace(",", "")


def rows_of(table):
    return [[int(cell) for cell in line.split()[1:]] for line in table.splitlines()[1:]]


terms = "fee_percent,battery_percent,penalty_cap,estimate_percent"
with create("contracts.csv", f"owner,{terms}") as contracts:
    for owner in range(OWNERS):
        print(f"owner-{owner},6.5,40,{CAP},{estimate_percent(owner)[0]}", file=contracts)
with create("sites.csv", "site,owner") as sites:
    sites.writelines(f"site-{site},owner-{site % OWNERS}\n" for site in range(SITES))
with create("shutdowns.csv", "site,from,until,limit_kwh") as shutdowns:
    for site in range(SITES):
        if (limit := midday_limit(site)) is None:
            continue
        for midnight in range(0, 31 * 48, 48):
            start, end = start_of(midnight + 20), start_of(midnight + 28)
            print(f"site-{site},{start},{end},{limit / 1000}", file=shutdowns)

# Energy is in Wh and prices are in sen, so these totals are in 100,000ths of a yen.
sales = penalty = 0
estimated_half_hours = estimated_wh = 0
with (
    create("prices.csv", "start,energy,shortage,surplus") as prices,
    create("promises.csv", "site,start,kwh") as promises,
    create("readings.csv", "site,start,kwh,battery_kwh") as readings,
    create("paid/readings.csv", "site,start,kwh,battery_kwh") as early_readings,
):
    for period in range(31 * 48):
        start = start_of(period)
        price, shortage, surplus = (rng.randint(1, 3000) for _ in range(3))
        print(f"{start},{price / 100},{shortage / 100},{surplus / 100}", file=prices)
        weather, miss = rng.uniform(0.8, 1.2), 0
        for site in range(SITES):
            promised = 500 + site % 2500
            battery = rng.randint(-300, 300) if site % 5 == 0 else 0
            metered = int(promised * weather * rng.uniform(0.7, 1.3)) + battery
            limit = limit_in(site, period)
            if limit is None:
                miss += metered - promised
            elif limit == 0:
                metered = battery = 0
            else:
                metered = min(metered, limit)
                miss += metered - min(promised, limit)
            sales += metered * price
            promises.write(f"site-{site},{start},{promised / 1000}\n")
            reading = f"site-{site},{start},{metered / 1000},{battery / 1000}\n"
            readings.write(reading)
            if is_missing(site, period):
                early_readings.write(f"site-{site},{start},,\n" if period % 2 else "")
                estimated_half_hours += 1
                expected = promised * estimate_percent(site % OWNERS)[1] // 10_000
                estimated_wh += expected if limit is None else min(expected, limit)
            else:
                early_readings.write(reading)
        penalty += -miss * shortage if miss < 0 else miss * surplus

text = run("statement", ".")
title, earnings = text.split("\n\n")[:2]
totals = {label: int(amount) for label, amount in re.findall(r"^([A-Z]\D+?) +(-?\d+)$", text, re.M)}
rows = rows_of(earnings)

assert title.endswith("1488 half hours"), title
assert len(rows) == OWNERS
assert totals["Net settlement"] == sales // 100_000 - penalty // 100_000
assert totals["Owners' payments"] == sum(row[-1] for row in rows)
assert totals["Owners' payments"] + totals["Aggregator's share"] == totals["Net settlement"]
assert totals["Absorbed under caps"] < 0 and totals["Battery rewards"] < 0
for sold, fee, reward, charged, absorbed, payment in rows:
    assert sold + fee + reward + charged + absorbed == payment
    assert -(charged + absorbed) == min(-charged, CAP)

for name in ["contracts", "sites", "prices", "promises", "shutdowns"]:
    os.link(f"{name}.csv", f"paid/{name}.csv")
paid_tables = run("statement", "--estimate", "paid").split("\n\n")
runs = [line.split() for line in paid_tables[-1].splitlines()[1:]]
assert len(runs) == len(range(0, SITES, 10)) + len(range(1, SITES, 10)) * 31 * 8
assert runs[0][:5] == ["site-0", "owner-0", start_of(0), start_of(1487), "1488"]
assert sum(int(cells[4]) for cells in runs) == estimated_half_hours
assert sum(int(cells[5].replace(".", "")) for cells in runs) == estimated_wh

_, changes, _ = run("correct", "paid", ".").split("\n\n")
for paid, change, now in zip(rows_of(paid_tables[1]), rows_of(changes), rows, strict=True):
    assert change == [after - before for before, after in zip(paid, now)] + [paid[-1], now[-1]]
