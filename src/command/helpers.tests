// What the command's tests share. They run the real main on a simulated machine, and edit the
// records in its folder "pool".
import server/scenarios { CommandResult, read_file, write_file }
import ../main { with_main }
import ../units { Kwh }

pub const example = embed "../../example/"

pub const expected_statement: Str = embed "../../test/statement.out"
pub const expected_breakdown: Str = embed "../../test/explain.out"

pub const april = "statement pool 2027-04"
pub const explain_noon = "explain pool 2027-04-10T12:00"

// What a refusal says of a bad cell.
pub const not_a_time = "must be the start of a half hour, such as 2027-01-08T12:30"
pub const not_energy = "must be a number with at most 3 decimal places"
pub const empty_energy = "is empty, but {not_energy}"

pub fn at(clock: Str) -> Text { "2027-04-10T{clock}" }

pub fn printed(lines: Str) -> CommandResult { CommandResult { stdout: "{lines}\n" } }

pub fn refusal(message: Str) -> CommandResult {
  CommandResult { exit_code: 1, stderr: "solar-pool: {message}\n" }
}

pub fn contents_of(name: Str) -> Text {
  read_file("pool/{name}") else panic("the example has that file")
}

pub fn append(name: Str, line: Str) { write_file("pool/{name}", "{contents_of(name)}{line}\n") }

pub fn replace_in(name: Str, was: Str, now: Str) {
  write_file("pool/{name}", contents_of(name).replace(was, now))
}

// Removes the promises and readings whose lines have `words`, such as a site's name or a time.
pub fn lose_rows(words: Str, names: [Str] = ["promises.csv", "readings.csv"]) {
  for name in names {
    kept = contents_of(name).lines().filter(line => not line.contains(words))
    write_file("pool/{name}", "{kept.join("\n")}\n")
  }
}

// Leaves each file with just its header.
pub fn empty_files() {
  for (name, _) in example {
    write_file("pool/{name}", "{contents_of(name).lines()[0]}\n")
  }
}

pub fn copy_pool_to(folder: Path) {
  for (name, _) in example { write_file("{folder}/{name}", contents_of(name)) }
}

pub fn add_owner(owner: Str, sites: [Str], terms: Str = "5,50,") {
  append("contracts.csv", "{owner},{terms}")
  for site in sites { append("sites.csv", "{site},{owner}") }
}

pub fn add_output(site: Str, promised: Kwh, metered: Kwh, battery: Str = "", clock: Str = "12:00") {
  append("promises.csv", "{site},{at(clock)},{promised}")
  append("readings.csv", "{site},{at(clock)},{metered},{battery}")
}

pub fn add_readings(site: Str, readings: [(Str, Str)]) {
  for (clock, figures) in readings { append("readings.csv", "{site},{at(clock)},{figures}") }
}

pub fn add_order(site: Str, limit: Kwh, from: Str = "12:00", until: Str = "12:30") {
  append("shutdowns.csv", "{site},{at(from)},{at(until)},{limit}")
}

pub fn with_example(scene: fn()) {
  with_main(() => {
    for (name, contents) in example { write_file("pool/{name}", contents) }
    scene()
  })
}

// Starts from files that hold only their headers, and prices for three half hours from noon.
pub fn with_empty_pool(scene: fn()) {
  with_example(() => {
    empty_files()
    for clock in ["12:00", "12:30", "13:00"] { append("prices.csv", "{at(clock)},10,30,5") }
    scene()
  })
}

// Two owners, and one half hour on 4 July in which the barn is short.
pub fn with_july(scene: fn()) {
  with_example(() => {
    empty_files()
    add_owner("Aoki", ["barn"], terms: "5.00,0.00,")
    add_owner("Baba", ["school"], terms: "5.00,0.00,")
    append("prices.csv", "2027-07-04T12:00,10.00,30.00,5.00")
    append("promises.csv", "barn,2027-07-04T12:00,20.000\nschool,2027-07-04T12:00,10.000")
    append("readings.csv", "barn,2027-07-04T12:00,18.000,\nschool,2027-07-04T12:00,10.000,")
    scene()
  })
}

// Four sites and four half hours. The barn lacks two readings, and the school three.
pub fn with_gaps(scene: fn()) {
  with_empty_pool(() => {
    add_owner("Aoki", ["barn", "house"], terms: "5.00,0.00,250")
    add_owner("Baba", ["school"], terms: "5.00,0.00,")
    add_owner("Chiba", ["shop"], terms: "7.50,50.00,1000")
    write_file("pool/prices.csv", "start,energy,shortage,surplus\n")
    for clock in ["11:00", "11:30", "12:00", "12:30"] {
      append("prices.csv", "{at(clock)},10.00,20.00,5.00")
      for (site, kwh) in [("barn", 20), ("house", 3), ("school", 40), ("shop", 10)] {
        append("promises.csv", "{site},{at(clock)},{kwh}")
      }
    }

    add_readings("barn", [("11:00", "10,"), ("12:00", "19,")])
    add_readings("house", [("11:00", "3,"), ("11:30", "3,"), ("12:00", "4,"), ("12:30", "3,")])
    add_readings("school", [("11:00", "40,")])
    add_readings("shop", [("11:00", "10,"), ("11:30", "15,5"), ("12:00", "8,"), ("12:30", "10,")])
    add_order("school", 25)
    add_order("school", 0, from: "12:30", until: "13:00")
    scene()
  })
}
