// Compares the lines to check before paying with a plain model, on generated folders.
import server/scenarios { run_command, write_file }
import ./helpers { add_owner, append, copy_pool_to, empty_files, with_example }
import ./notices { expect_told }

// These aren't in order of name, and one has a line break, which mustn't start a line of output.
const site_names: List<Text> = ["shop", "納屋", "barn\nroof", "Mill"]
const owner_names: List<Text> = ["aoki", "Doi", "Aoki"]

const starts: List<Text> = [
  "2027-03-31T23:30", "2027-04-01T00:00", "2027-04-10T12:00", "2027-04-30T23:30",
  "2027-05-01T00:00",
]

const in_april = [1, 2, 3]

type Rows = promise_and_reading | promise | neither
type OwnerNumber = Int where 0 <= it < 3

// What a folder has for a site, in each of `starts`.
data DrawnSite { is_unlisted: Bool, owner: OwnerNumber, rows: [Rows; 5] }

// A term has one of three values, and each value has two spellings.
type TermValue = Int where 0 <= it < 3
data DrawnTerm { value: TermValue, is_respelled: Bool }

const term_names: List<Text> = ["fee_percent", "battery_percent", "penalty_cap", "estimate_percent"]

const spellings: List<List<(Text, Text)>> = [
  [("5", "5.00"), ("5.01", "05.01"), ("0", "0.0")],
  [("5", "5.00"), ("7.5", "7.50"), ("100", "100.00")],
  [("", ""), ("0", "00"), ("200", "0200")],
  [("", "100"), ("99.9", "99.90"), ("0", "0.00")],
]

// An owner who has a site has a contract, even if they've left.
data DrawnOwner { has_left: Bool, terms: [DrawnTerm; 4] }
data DrawnFolder { sites: [DrawnSite; 4], owners: [DrawnOwner; 3] }

fn DrawnSite.has_promise(self, n: Int) -> Bool { not @is_unlisted and @rows[n] is not :neither }

fn DrawnFolder.has_contract(self, owner: Int) -> Bool {
  not @owners[owner].has_left or @sites.any(site => not site.is_unlisted and site.owner == owner)
}

fn DrawnFolder.is_unread(self) -> Bool {
  @sites.all(
    site => site.is_unlisted or in_april.all(n => site.rows[n] is not :promise_and_reading)
  )
}

fn DrawnFolder.write(self, folder: Path) {
  empty_files()
  write_file("pool/contracts.csv", "owner,{term_names.join(",")}\n")
  for i, owner in @owners {
    cells = List.filled_by(term_names.size, n => {
      (plain, respelled) = spellings[n][owner.terms[n].value]
      if owner.terms[n].is_respelled { respelled } else { plain }
    })

    if @has_contract(i) { add_owner(owner_names[i], [], cells.join(",")) }
  }

  for start in starts { append("prices.csv", "{start},10,30,5") }
  for i, site in @sites {
    if site.is_unlisted { continue }
    name = "\"{site_names[i]}\""
    append("sites.csv", "{name},{owner_names[site.owner]}")
    for n, rows in site.rows {
      if rows is not :neither { append("promises.csv", "{name},{starts[n]},{n % 2}") }
      if rows is :promise_and_reading { append("readings.csv", "{name},{starts[n]},1,") }
    }
  }

  copy_pool_to(folder)
}

// Each name's place in its list, and how it's printed, in order of name.
fn by_name(names: [Text]) -> List<(Int, Text)> {
  List
    .filled_by(names.size, i => (i, names[i].replace("\n", "\u{fffd}")))
    .sorted_by(((_, name)) => name)
}

test "a statement tells of each half hour that a site has no part in" (drawn: DrawnFolder)
    with scenarios {
  if drawn.is_unread() { return }
  counted = in_april.filter(n => drawn.sites.any(site => site.has_promise(n)))
  var lines = List<Text>()
  for (i, name) in by_name(site_names) {
    without = counted.count(n => not drawn.sites[i].has_promise(n))
    if without > 0 and not drawn.sites[i].is_unlisted {
      lines.push("Half hours without {name}: {without}")
    }
  }

  with_example(() => {
    drawn.write("now")
    expect_told(run_command("statement now 2027-04 --estimate"), :statement, lines)
  })
}

test "a correction tells of every change" (paid: DrawnFolder, now: DrawnFolder) with scenarios {
  if paid.is_unread() or now.is_unread() { return }
  var lines = List<Text>()
  for (i, name) in by_name(site_names) {
    lost = in_april.count(n => paid.sites[i].has_promise(n) and not now.sites[i].has_promise(n))
    if lost > 0 { lines.push("Half hours lost for {name}: {lost}") }
  }

  for (i, name) in by_name(site_names) {
    (before, after) = (paid.sites[i], now.sites[i])
    if before.is_unlisted or after.is_unlisted or before.owner == after.owner { continue }
    lines.push(
      "Owner changed for {name}: {owner_names[before.owner]} to {owner_names[after.owner]}"
    )
  }

  for (i, name) in by_name(owner_names) {
    if not (paid.has_contract(i) and now.has_contract(i)) { continue }
    var changed = List<Text>()
    for n, term in term_names {
      if paid.owners[i].terms[n].value != now.owners[i].terms[n].value { changed.push(term) }
    }

    if not changed.is_empty() { lines.push("Terms changed for {name}: {changed.join(", ")}") }
  }

  with_example(() => {
    paid.write("paid")
    now.write("now")
    expect_told(run_command("correct paid now 2027-04 --estimate"), :correction, lines)
  })
}
