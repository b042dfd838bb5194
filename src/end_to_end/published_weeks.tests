// A published week never changes, and a run that's refused changes nothing.
import csv
import random
import server/scenarios {
  check_all_or_nothing, check_concurrent, read_file, run_command, start_command, write_file,
}
import ../helpers { week }
import ../main { with_tool }
import ./scenes {
  busy_market, csv_lines, kind_option, output_of, publish_first, publish_next, refused, row,
  sales_for, sales_option, weigh_first, weigh_second, with_series, with_weighted_series,
  write_listings, write_sales,
}

test "publish prints the new weeks, and show prints them again unrevised" with scenarios {
  with_series(() => {
    first = run_command(publish_first)
    expect first.stdout.lines() == [
      "laptops      index     ±  change %     ±  links  moved most by",
      "2021-01-04  100.00                            0  (base week)",
      "2021-01-11   90.00  9.48    -10.00  9.48      2  gram (-10.000)",
    ]

    next = run_command(publish_next)
    expect next.stderr == "price-index: laptops: ignored the listings for 1 closed week\n"
    expect next.stdout.lines()[1..].map(line => line.first_bytes(10))
      == ["2021-01-18", "2021-01-25"]
    shown = run_command("show index.json").stdout
    expect shown.starts_with(first.stdout)
    expect shown.lines()[3] == "2021-01-18                                    1  (too few links)"
  })
}

test "what each run printed is what show prints after any later listings" (seed: Int)
    with scenarios {
  var rng = random.new(seed)
  weighted = each(false, true)
  with_tool(() => {
    expect run_command("init index.json --window 3 --min-links 2 {kind_option(weighted)}").exit_code
      == 0
    var printed = List<Text>()
    for number in 1..=6 {
      // Every run gets new prices for all the weeks, including those that are closed.
      write_listings("all.csv", busy_market(edit rng))
      if weighted { write_sales("sales.csv", sales_for(busy_market(edit rng))) }
      command = "publish index.json all.csv --csv --allow-empty {sales_option(weighted)}"
      run = run_command("{command} --through {week(number)}")
      expect run.exit_code == 0
      for line in run.stdout.lines()[1..] { printed.push(line) }
      expect run_command("show index.json --csv").stdout.lines()[1..].join("\n")
        == printed.join("\n")
    }

    // No week is published twice, or skipped.
    expect printed.map(line => csv.rows(line, ',')[0][1])
      == List.filled_by(printed.size, at => "{week(6 - printed.size + at)}")
  })
}

test "the CSV is the same whether the weeks were published in one run or two" with scenarios {
  with_series(() => {
    expect run_command(publish_first).exit_code == 0
    write_listings("next.csv", [
      "2021-01-18,laptops,gram,a,810,0,yes",
      "2021-01-18,laptops,gram,b,0,0,yes",
      "2021-01-18,laptops,book,a,20000,0,yes",
      "2021-01-25,laptops,gram,a,810,0,yes",
      "2021-01-25,laptops,book,a,1620,0,yes",
    ])
    expect run_command(publish_next).stderr.lines() == [
      "price-index: laptops: screened out 1 listing",
      "price-index: laptops: set aside 1 price that jumped",
    ]

    shown = run_command("show index.json --csv").stdout
    expect csv.rows(shown, ',').map(cells => cells.join(",")) == [
      "category,week,index,index_error,since,change_percent,change_error,products,links,movers,set_aside",
      "laptops,2021-01-04,100.00,,,,,2,0,,",
      "laptops,2021-01-11,90.00,9.48,2021-01-04,-10.00,9.48,2,2,gram (-10.000),",
      "laptops,2021-01-18,,,,,,2,1,,book",
      "laptops,2021-01-25,81.00,0.00,2021-01-11,-10.00,9.48,2,2,book (-10.000),",
    ]
    expect run_command("init once.json --min-links 2").exit_code == 0
    expect run_command("publish once.json first.csv next.csv --through 2021-01-31 --csv").stdout
      == shown
  })
}

test "a run that's refused or repeated leaves the series as it was" with scenarios {
  with_series(() => {
    expect run_command(publish_first).exit_code == 0
    before = read_file("index.json")
    write_listings("bad.csv", ["2021-01-25,laptops,gram,a,,0,yes"])

    expect run_command("init index.json").exit_code == 1
    expect run_command("{publish_next} bad.csv")
      == refused("bad.csv: price: must be a whole number of won, on line 2")
    expect run_command("publish index.json next.csv --through 9021-01-31")
      == refused("--through 9021-01-31 is in the future")
    expect run_command("publish index.json next.csv").exit_code == 2
    expect run_command(publish_first).stderr.ends_with("price-index: no new weeks\n")
    expect read_file("index.json") == before
  })
}

test "a dry run prints what a real one would, and saves nothing" with scenarios {
  with_series(() => {
    before = read_file("index.json")
    preview = run_command("{publish_first} --dry-run")
    expect read_file("index.json") == before
    expect preview == run_command(publish_first)
  })
}

test "show has none of the weeks that a dry run printed" with scenarios {
  // These are in thousands, and 0 is no listing.
  prices = [
    ("A", [1000, 950, 940, 900]),
    ("B", [800, 790, 0, 770]),
    ("C", [600, 620, 0, 600]),
    ("D", [500, 480, 470, 470]),
    ("E", [400, 400, 395, 398]),
    ("F", [0, 2000, 0, 1800]),
  ]
  var rows = List<Text>()
  for (product, own) in prices {
    for number, price in own {
      if price > 0 { rows.push(row(number, product, "s", 1000 * price, 0)) }
    }
  }

  with_tool(() => {
    write_listings("l.csv", rows)
    write_file("s.json", `{"rules": {"window": 26, "min_links": 5}, "categories": {}}`)
    expect output_of("publish s.json l.csv --through 2021-01-31 --dry-run").lines() == [
      "laptops      index     ±  change %     ±  links  moved most by",
      "2021-01-04  100.00                            0  (base week)",
      "2021-01-11   98.57  1.48     -1.43  1.48      5  A (-1.019); D (-0.811); C (+0.651)",
      "2021-01-18                                    3  (too few links)",
      "2021-01-25   94.65  2.13     -3.98  1.39      6  F (-1.721); A (-0.883); C (-0.536)",
    ]
    expect csv_lines(output_of("show s.json --csv")).is_empty()
  })
}

test "a missing or damaged series is never replaced by a new one" with scenarios {
  with_series(() => {
    expect run_command("publish other.json first.csv --through 2021-01-17")
      == refused("other.json is missing: create it with init")
    write_file("index.json", "[]")
    expect run_command(publish_first).stderr.contains("index.json isn't a series file")
    expect read_file("index.json") == "[]"
  })
}

test "weeks are published even if nobody reads the output" with scenarios {
  with_series(() => {
    process = start_command(publish_first)
    process.close_output()
    expect process.wait_for_exit(1m) == 141
    expect run_command("show index.json").stdout.contains("2021-01-11")
  })
}

test "two commands at once act as if one ran after the other" with scenarios {
  other = each(publish_first, publish_next, "show index.json", "init index.json")
  with_series(() => check_concurrent(publish_first, other))
}

test "two commands on a weighted series act as if one ran after the other" with scenarios {
  other = each(weigh_first, "{weigh_second} --allow-empty", "weights s.json")
  with_weighted_series(() => check_concurrent(weigh_first, other))
}

test "whatever fails, a run publishes all its weeks or none" with scenarios {
  with_series(() => {
    expect run_command(publish_first).exit_code == 0
    check_all_or_nothing(publish_next, reads: ["show index.json"])
  })
}

test "whatever fails, a weighted run publishes all its weeks or none" with scenarios {
  with_weighted_series(() => {
    check_all_or_nothing(weigh_first, reads: ["show s.json", "weights s.json"])
  })
}
