// Helpers for the tests that run the real main, from the listings to what's printed.
import csv
import random
import server/scenarios { CommandResult, run_command, write_file }
import ../helpers { week }
import ../main { with_tool }

pub fn write_listings(name: Str, rows: [Text]) {
  write_file(name, "date,category,product,seller,price,shipping,in_stock\n" + rows.join("\n"))
}

pub fn write_sales(name: Str, rows: [Text]) {
  write_file(name, "date,category,product,sales\n" + rows.join("\n"))
}

pub fn refused(message: Str) -> CommandResult {
  CommandResult { exit_code: 1, stderr: "price-index: {message}\n" }
}

// Runs a command that has to succeed.
pub fn output_of(command: Str) -> Text {
  run = run_command(command)
  expect run.exit_code == 0
  run.stdout
}

pub fn kind_option(weighted: Bool) -> Str {
  if weighted { "--weighted" } else { "" }
}

pub fn sales_option(weighted: Bool) -> Str {
  if weighted { "--sales sales.csv --allow-thin" } else { "" }
}

// How `published` starts a series, and whether each week's rows get a run of their own.
pub data Setup {
  file: Text = "index.json",
  settings: Text = "",
  weighted: Bool = false,
  is_weekly: Bool = false,
}

pub const weekly = Setup { settings: "--window 4 --min-links 2", is_weekly: true }

// Publishes one category's rows in a new series, and returns the CSV of all its weeks.
pub fn published(rows: [Text], setup: Setup = Setup {}) -> Text {
  Setup { file, settings, weighted, is_weekly } = setup
  expect run_command("init {file} {settings} {kind_option(weighted)}") == CommandResult {}
  if weighted { write_sales("sales.csv", sales_for(rows)) }
  options = "--through 2023-12-31 --csv --allow-empty {sales_option(weighted)}"
  batches: List<List<Text>> = if is_weekly {
    rows.sorted().group_by(line => Text(line.first_bytes(10))).values()
  } else {
    [rows]
  }

  var printed = List<Text>()
  for batch in batches {
    write_listings("batch.csv", batch)
    printed += csv_lines(output_of("publish {file} batch.csv {options}"))
  }

  shown = output_of("show {file} --csv")
  expect csv_lines(shown) == printed
  shown
}

// Returns the rows below the header, without their quotes.
pub fn csv_lines(printed: Str) -> List<Text> {
  csv.rows(printed, ',')[1..].map(cells => cells.join(","))
}

// Returns those rows without their category.
pub fn weeks_in(printed: Str) -> List<Text> {
  csv.rows(printed, ',')[1..].map(cells => cells[1..].join(","))
}

pub fn columns_in(printed: Str, columns: [Str]) -> List<Text> {
  sheet = csv.rows(printed, ',')
  positions = columns.map(column => sheet[0].find(column) else panic("the column is printed"))
  sheet[1..].map(cells => positions.map(at => cells[at]).join(","))
}

pub fn index_in(printed: Str) -> Text { columns_in(printed, ["index"]).join(" ") }

pub fn row(number: Int, product: Str, seller: Str, price: Int, shipping: Int) -> Text {
  "{week(number)},laptops,{product},{seller},{price},{shipping},yes"
}

// A week's listings of products such as p0, p1 and p2, with one seller and free shipping.
pub fn rows_of(number: Int, prefix: Str, products: Size, price: Int = 100_000) -> List<Text> {
  List.filled_by(products, at => row(number, "{prefix}{at}", "s", price, 0))
}

// Nothing is listed in the 23 weeks from 2021-01-25.
pub fn rows_with_gap() -> List<Text> {
  var last = rows_of(26, "p", 6)
  last[0] = row(26, "p0", "s", 90_000, 0)
  rows_of(0, "p", 6) + rows_of(1, "p", 5) + rows_of(2, "p", 4) + last
}

// Five products whose prices never change.
pub fn steady_rows(weeks: Size) -> List<Text> {
  List.filled_by(5 * weeks, at => row(at / 5, "p{at % 5}", "a", 10_000 * (at % 5 + 1), 3000))
}

// The steady products, and a lamp that has these prices and fees in turn.
pub fn rows_with_lamp(costs: [(Int, Int)], sellers: Size = 1) -> List<Text> {
  var rows = steady_rows(costs.size)
  for number, (price, fee) in costs {
    for seller in 0..sellers { rows.push(row(number, "lamp", "s{seller}", price, fee)) }
  }

  rows
}

// Five weeks of a lamp that's listed daily, with a slipped fee from the Sunday of week `number` to
// the next Thursday.
pub fn daily_lamp(number: Int) -> List<Text> {
  List.filled_by(35, day => {
    date = week(0).plus_days(day) else panic("the date is in range")
    fee = if 6 <= day - 7 * number <= 10 { 30_000 } else { 3000 }
    "{date},laptops,lamp,a,20000,{fee},yes"
  })
}

pub const five_steady_weeks = "100.00 100.00 100.00 100.00 100.00"

// Six weeks of five products. Sellers come and go, and now and then add a zero.
pub fn busy_market(edit rng: random.Rng) -> List<Text> {
  var rows = List<Text>()
  for number in 0..6 {
    rows.push("{week(number)},laptops,sold out,a,,,no")
    for product in 1..=5 {
      for seller in ["a", "b", "c"] {
        if rng.chance(0.6) { continue }
        price = product * rng.between(10_000, 15_000) * if rng.chance(0.1) { 10 } else { 1 }
        rows.push(row(number, "p{product}", seller, price, 3000 * rng.below(2)))
      }
    }
  }

  rows
}

// Gives each listing's product sales of 1 to 1,000 million won, which go by its name and the date.
pub fn sales_for(rows: [Text]) -> List<Text> {
  rows.map(line => {
    sale = line.split(',').list()[..3].join(",")
    var rng = random.new(sale.bytes.sum(byte => Int(byte)))
    "{sale},{(10).pow(rng.between(6, 9))}"
  })
}

pub const publish_first = "publish index.json first.csv --through 2021-01-17"
pub const publish_next = "publish index.json next.csv --through 2021-01-31"

// Starts with an empty series, two weeks of listings in first.csv and two more in next.csv.
pub fn with_series(scene: fn()) {
  with_tool(() => {
    write_listings("first.csv", [
      "2021-01-04,laptops,gram,a,1000,0,yes",
      "2021-01-04,laptops,book,a,1900,100,yes",
      "2021-01-11,laptops,gram,a,810,0,yes",
      "2021-01-11,laptops,book,a,2000,0,yes",
    ])
    write_listings("next.csv", [
      "2021-01-11,laptops,gram,b,500,0,yes",
      "2021-01-18,laptops,gram,a,810,0,yes",
      "2021-01-18,laptops,book,a,2000,0,no",
      "2021-01-25,laptops,gram,a,810,0,yes",
      "2021-01-25,laptops,book,a,1620,0,yes",
    ])
    expect run_command("init index.json --min-links 2") == CommandResult {}
    scene()
  })
}

const weighted_listings: Str = embed "../fixtures/weighted-listings.csv"
const first_sales: Str = embed "../fixtures/sales-first.csv"
const second_sales: Str = embed "../fixtures/sales-second.csv"
pub const weigh_first = "publish s.json l.csv --through 2026-01-25 --csv --sales first.csv"
pub const weigh_second = "publish s.json l.csv --through 2026-02-08 --csv --sales second.csv"

// Starts with an empty weighted series and five weeks of listings. The first three weeks' sales are
// in first.csv, and the fourth's in second.csv.
pub fn with_weighted_series(scene: fn()) {
  with_tool(() => {
    write_file("l.csv", weighted_listings)
    write_file("first.csv", first_sales)
    write_file("second.csv", second_sales)
    expect run_command("init s.json --weighted --window 4 --min-links 3") == CommandResult {}
    scene()
  })
}

// A build that weighed every product from its first price saved these files' first five weeks.
pub const five_launch_weeks: Str = embed "../fixtures/series-launch-5-weeks.json"
pub const launch_listings: Str = embed "../fixtures/launch-listings.csv"
pub const launch_sales: Str = embed "../fixtures/launch-sales.csv"
pub const publish_launches = "publish s.json l.csv --sales sales.csv --csv --through"

pub fn with_launches(saved: Str, scene: fn()) {
  with_tool(() => {
    write_file("s.json", saved)
    write_file("l.csv", launch_listings)
    write_file("sales.csv", launch_sales)
    scene()
  })
}
