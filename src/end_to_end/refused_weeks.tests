// A week that lacks listings, days or sales is refused, and so is one whose sales are thin.
import random
import time { Date }
import server/scenarios { CommandResult, read_file, run_command }
import ../helpers { week }
import ../main { with_tool }
import ./scenes {
  csv_lines, index_in, output_of, refused, row, rows_with_gap, weigh_first, with_weighted_series,
  write_listings, write_sales,
}

test "a run that would close a forgotten week is refused" with scenarios {
  command = "publish index.json all.csv --through 2021-07-11 --csv" + each("", " --dry-run")
  with_tool(() => {
    write_listings("all.csv", rows_with_gap())
    expect run_command("init index.json") == CommandResult {}
    before = read_file("index.json")
    run = run_command(command)
    expect run.exit_code == 1
    expect run.stdout == ""
    expect run.stderr.contains("laptops") and run.stderr.contains("2021-01-25")
    expect read_file("index.json") == before
  })
}

type Stock = unlisted | sold_out | mistyped | priced

// A price of 0 is screened out, but its listing is still in stock.
fn rows_with(stock: Stock, category: Str, number: Int) -> List<Text> {
  cells = match stock {
    :unlisted => return []
    :sold_out => ",,no"
    :mistyped => "0,0,yes"
    :priced => "1000,0,yes"
  }

  ["a", "b"].map(product => "{week(number)},{category},{product},s,{cells}")
}

const advice_on_empty = "nothing was published: add the missing listings, or use --allow-empty"

test "a run is refused just when it would close a week with nothing in stock" (seed: Int)
    with scenarios {
  var rng = random.new(seed)
  with_tool(() => {
    expect run_command("init index.json --window 3 --min-links 2").exit_code == 0
    var first_open = Map<Text, Int>(), first_unfinished = Map<Text, Int>()
    for ended in 1..=6 {
      // Every run gets new listings, also for weeks that are closed or haven't ended.
      var rows = List<Text>(), complaints = ""
      for category in ["laptops", "phones"] {
        stocks = List.filled_by(7, _ => Stock.all[min(rng.below(7), 3)])
        for number, stock in stocks { rows.append(rows_with(stock, category, number)) }
        if stocks[ended] is not :unlisted { _ = first_unfinished.get_or_insert(category, ended) }
        starts: List<Int?> = [
          first_unfinished.get(category),
          stocks.find_where(stock => stock is not :unlisted),
        ]
        first = first_open.get(category) else starts.filter_map(start => start).min()
        last = stocks[..ended].find_last_where(stock => stock is not :unlisted)
        (some(from), some(to)) = (first, last) else continue
        if to < from { continue }
        first_open[category] = to + 1
        if stocks[from..to + 1].find_where(stock => stock is :unlisted | :sold_out) is some(at) {
          complaints.add(
            "price-index: {category}: no listing is in stock in the week of {week(from + at)}\n"
          )
        }
      }

      write_listings("all.csv", rows)
      var command = "publish index.json all.csv --through {week(ended)}"
      if not complaints.is_empty() {
        before = read_file("index.json")
        for option in ["", " --dry-run"] {
          expect run_command(command + option)
            == CommandResult { exit_code: 1, stderr: complaints + refused(advice_on_empty).stderr }
          expect read_file("index.json") == before
        }

        command.add(" --allow-empty")
      }

      expect run_command(command).exit_code == 0
    }
  })
}

// Five monitors are listed daily from 12 January to 8 February, and are 20% cheaper on Sundays.
fn write_monthly_files() {
  rows = List.filled_by(5 * 28, at => {
    date =
      Date { year: 2026, month: 1, day: 12 }.plus_days(at / 5) else panic("the date is in range")
    "{date},monitors,p{at % 5},s,{if date.weekday() == 7 { 80_000 } else { 100_000 }},0,yes"
  })

  write_listings("january.csv", rows[..5 * 20])
  write_listings("february.csv", rows[5 * 20..])
}

test "a week that two monthly files share isn't published from the second alone" with scenarios {
  february = "publish s.json february.csv --through 2026-02-08 --csv"
  (addition, index) = each(("january.csv", "100.00 100.00"), ("--allow-empty", "80.00 100.00"))
  with_tool(() => {
    write_monthly_files()
    expect run_command("init s.json").exit_code == 0
    expect run_command("publish s.json january.csv --through 2026-01-31").exit_code == 0
    before = read_file("s.json")
    run = run_command(february)
    expect (run.exit_code, run.stdout, read_file("s.json")) == (1, "", before)
    expect run.stderr.lines() == [
      "price-index: monitors: a day that an earlier run had listings for has none in the week of 2026-01-26",
      "price-index: nothing was published: add the missing days, or use --allow-empty",
    ]

    expect index_in(output_of("{february} {addition}")) == index
  })
}

test "a run that would close a week without sales is refused" with scenarios {
  command = "publish s.json l.csv --through 2026-02-08 --sales first.csv" + each("", " --dry-run")
  with_weighted_series(() => {
    before = read_file("s.json")
    run = run_command(command)
    expect (run.exit_code, run.stdout) == (1, "")
    expect run.stderr.lines() == [
      "price-index: laptops: there's no sales row in the week of 2026-01-26",
      "price-index: tablets: there's no sales row in the week of 2026-01-26",
      "price-index: nothing was published: add the missing sales, or use --allow-empty",
    ]
    expect read_file("s.json") == before
  })
}

test "a refusal names each category's first week that lacks listings or sales" with scenarios {
  with_weighted_series(() => {
    write_listings("more.csv", ["2025-12-29,tablets,T1,s,,,no", "2025-12-29,laptops,B,s,9,0,yes"])
    expect run_command("{weigh_first} more.csv").stderr.lines() == [
      "price-index: laptops: there's no sales row in the week of 2025-12-29",
      "price-index: tablets: no listing is in stock in the week of 2025-12-29",
      "price-index: nothing was published: add the missing listings and sales, or use --allow-empty",
    ]
  })
}

test "sparse sales aren't published as inflation" with scenarios {
  // Products last 30 weeks, and their prices only change by going 20% off in one week of ten. They
  // sell in half of those weeks, and in a tenth of the others.
  var rng = random.new(1), listed = List<Text>(), sales = List<Text>()
  for number in 0..52 {
    for product in 3 * number..3 * (number + 30) {
      is_promoted = rng.chance(0.1)
      listed.push(row(number, "p{product}", "s", if is_promoted { 8000 } else { 10_000 }, 0))
      won = if rng.chance(if is_promoted { 0.5 } else { 0.1 }) { 10_000 } else { 0 }
      sales.push("{week(number)},laptops,p{product},{won}")
    }
  }

  with_tool(() => {
    write_listings("l.csv", listed)
    write_sales("sales.csv", sales)
    expect run_command("init s.json --weighted").exit_code == 0
    before = read_file("s.json")
    run = run_command("publish s.json l.csv --sales sales.csv --through 2022-01-02")
    expect (run.exit_code, run.stdout, read_file("s.json")) == (1, "", before)
  })
}

// Eight cameras' prices and sales in three weeks. Sales are in millions, and prices in thousands.
fn write_cameras() {
  prices = [
    [1000, 800, 600, 500, 400, 300, 200, 100],
    [980, 790, 610, 480, 390, 300, 190, 98],
    [950, 770, 600, 470, 395, 280, 185, 90],
  ]
  sold: List<List<Int?>> = [
    [6, 9, 9, 6, 2, 3, 4, 3],
    [8, 0, -1, 2, 1, 1, none, 1],
    [7, 0, 0, none, 1, 2, 1, 1],
  ]
  var listed = List<Text>(), sales = List<Text>()
  for number in 0..3 {
    for at, product in "ABCDEFGH".char_list() {
      listed.push("{week(number)},cameras,{product},s,{prices[number][at]}000,0,yes")
      if sold[number][at] is some(won) {
        sales.push("{week(number)},cameras,{product},{won}000000")
      }
    }
  }

  write_listings("l.csv", listed)
  write_sales("sales.csv", sales)
  expect run_command("init s.json --weighted").exit_code == 0
}

const publish_cameras = "publish s.json l.csv --sales sales.csv --csv --through"
const thin_cameras = "price-index: cameras: products with no sales hold over half of the shares in the week of 2021-01-18"

const advice_on_thin =
  "sales this thin make the index climb, so start an unweighted series, or use --allow-thin"

test "a thin week is refused, unless that's allowed" with scenarios {
  option = each("", " --dry-run", " --allow-empty")
  with_tool(() => {
    write_cameras()
    before = read_file("s.json")
    run = run_command("{publish_cameras} 2021-01-24{option}")
    expect (run.exit_code, run.stdout, read_file("s.json")) == (1, "", before)
    expect run.stderr.lines()
      == [thin_cameras, "price-index: nothing was published: {advice_on_thin}"]

    expect csv_lines(run_command("{publish_cameras} 2021-01-17").stdout)[1]
      == "cameras,2021-01-11,98.39,0.89,2021-01-04,-1.61,0.89,8,8,D (-0.607); G (-0.509); C (+0.328); A (-0.301); B (-0.250),"
    expect csv_lines(run_command("{publish_cameras} 2021-01-24 --allow-thin").stdout) == [
      "cameras,2021-01-18,95.45,1.15,2021-01-11,-2.98,0.68,8,8,H (-0.655); A (-0.612); F (-0.530); B (-0.444); D (-0.324),",
    ]
  })
}

test "a refusal names a category's first thin week, and an empty one after it" with scenarios {
  with_tool(() => {
    write_cameras()
    more = List.filled_by(
      16,
      at => "{week(3 + at / 8)},cameras,{"ABCDEFGH"[at % 8..at % 8 + 1]},s,300000,0,yes",
    )
    write_listings("more.csv", more)
    write_sales("more-sales.csv", ["{week(3)},cameras,A,0"])
    command = "{publish_cameras} 2021-02-07 more.csv --sales more-sales.csv"
    expect run_command(command).stderr.lines() == [
      "price-index: cameras: there's no sales row in the week of 2021-02-01",
      thin_cameras,
      "price-index: nothing was published: add the missing sales, or use --allow-empty; {advice_on_thin}",
    ]
    expect run_command("{command} --allow-thin").exit_code == 1
  })
}

test "a thin week that was closed before the base is published later without being judged"
    with scenarios {
  // Nothing sells in the third week. B's price links only the fourth to the first, which makes that
  // the base.
  a = [0, 2, 3].map(number => row(number, "A", "s", 90_000, 0))
  b = List.filled_by(4, at => row(at, "B", "s", [100_000, 250_000, 600_000, 110_000][at], 0))
  sales = (a + b).map(line => {
    sale = line.split(',').list()[..3].join(",")
    "{sale},{if line.starts_with("{week(2)}") { 0 } else { 5_000_000 }}"
  })

  command = "publish s.json l.csv --sales sales.csv --csv --through"
  with_tool(() => {
    write_listings("l.csv", (a + b))
    write_sales("sales.csv", sales)
    expect run_command("init s.json --weighted --min-links 2").exit_code == 0

    // A run that both closes the week and publishes it is refused.
    expect run_command("{command} 2021-01-31").stderr.lines() == [
      "price-index: laptops: products with no sales hold over half of the shares in the week of 2021-01-18",
      "price-index: nothing was published: {advice_on_thin}",
    ]

    first = run_command("{command} 2021-01-24")
    expect first.exit_code == 0 and first.stderr.contains("not started")
    expect csv_lines(first.stdout).is_empty()

    second = run_command("{command} 2021-01-31")
    expect second.exit_code == 0
    expect csv_lines(second.stdout) == [
      "laptops,2021-01-04,100.00,,,,,2,0,,",
      "laptops,2021-01-11,,,,,,1,1,,",
      "laptops,2021-01-18,244.95,219.44,2021-01-04,144.95,219.44,2,2,B (+144.949),",
      "laptops,2021-01-25,104.88,5.00,2021-01-18,-57.18,36.32,2,2,B (-57.183),",
    ]
  })
}
