// A weighted series weighs each product by its sales, up to a cap.
import server/scenarios { CommandResult, read_file, run_command, write_file }
import ../helpers { week }
import ../main { with_tool }
import ./scenes {
  csv_lines, five_launch_weeks, launch_listings, launch_sales, output_of, publish_first,
  publish_launches, refused, row, weigh_first, weigh_second, with_launches, with_series,
  with_weighted_series, write_listings, write_sales,
}

test "a weighted series is published from each run's own sales" with scenarios {
  with_weighted_series(() => {
    write_sales("overlap.csv", [
      "2026-01-11,laptops,B,1000000",
      "2026-01-05,laptops,그램 14,9000000",
    ])
    first = run_command("{weigh_first} --sales overlap.csv")
    expect first.exit_code == 0
    expect first.stderr.lines() == [
      "price-index: laptops: ignored the sales of 1 product with no price that week",
      "price-index: laptops: left 2 unfinished weeks for a later run: give their listings again",
      "price-index: laptops: set aside 1 price that jumped",
      "price-index: tablets: left 2 unfinished weeks for a later run: give their listings again",
    ]
    expect csv_lines(first.stdout) == [
      "laptops,2026-01-05,100.00,,,,,5,0,,",
      "laptops,2026-01-12,97.45,3.53,2026-01-05,-2.55,3.53,6,4,그램 14 (-3.467); C (+0.917),",
      "laptops,2026-01-19,96.21,3.37,2026-01-12,-1.27,1.34,5,3,B (-1.274),D",
      "tablets,2026-01-05,100.00,,,,,4,0,,",
      "tablets,2026-01-12,97.82,4.22,2026-01-05,-2.18,4.22,4,3,T1 (-3.474); T3 (+1.293),",
      "tablets,2026-01-19,,,,,,3,2,,",
    ]

    second = run_command("{weigh_second} --allow-empty")
    expect second.exit_code == 0
    expect csv_lines(second.stdout) == [
      "laptops,2026-01-26,97.27,1.95,2026-01-19,1.11,4.01,4,3,그램 14 (+3.195); D (-1.368); C (-0.720),",
      "laptops,2026-02-02,95.20,3.07,2026-01-26,-2.13,2.72,5,5,B (-1.641); E (+1.584); 그램 14 (-1.573); C (-0.498),",
      "tablets,2026-01-26,94.96,5.00,2026-01-12,-2.92,1.49,4,3,T2 (-1.685); T1 (-1.240),",
      "tablets,2026-02-02,,,,,,3,2,,",
    ]
  })
}

test "sales that disagree or can't be read refuse the run, with the place" with scenarios {
  (amount, complaint) = each(
    ("1000001", "differs from an earlier row for this product and date"),
    ("9223372036854775808", "must be a whole number of won that fits in 64 bits"),
  )
  with_weighted_series(() => {
    before = read_file("s.json")
    write_sales("clash.csv", ["2026-01-11,laptops,B,{amount}"])
    expect run_command("{weigh_first} --sales clash.csv")
      == refused("clash.csv: sales: {complaint}, on line 2")
    expect read_file("s.json") == before
  })
}

test "an unweighted series takes no sales" with scenarios {
  saved = `{"rules":{"window":4,"min_links":3},"categories":{}}`
  options = each("", " --dry-run", " --sales missing.csv")
  with_weighted_series(() => {
    write_file("s.json", saved)
    expect run_command(weigh_first + options)
      == refused("--sales needs a series that was created with --weighted")
    expect read_file("s.json") == saved
  })
}

test "an unweighted series has no weights" with scenarios {
  with_series(() => {
    expect run_command(publish_first).exit_code == 0
    expect run_command("weights index.json")
      == refused("index.json has no weights: it wasn't created with --weighted")
  })
}

test "an unweighted series saves no weighting" with scenarios {
  with_series(() => {
    expect run_command(publish_first).exit_code == 0
    expect read_file("index.json") is some(saved) and not saved.contains("last_weighting")
  })
}

const weights_header = "category,week,product,weight,share"

test "weights lists the products in each category's last fit, unless that week is blank"
    with scenarios {
  with_weighted_series(() => {
    expect run_command("weights s.json") == CommandResult { stdout: "{weights_header}\n" }
    expect run_command(weigh_first).exit_code == 0
    expect run_command("weights s.json").stdout.lines() == [
      weights_header,
      "laptops,2026-01-19,B,3500000,25.00",
      "laptops,2026-01-19,C,1000000,25.00",
      "laptops,2026-01-19,D,1500000,25.00",
      "laptops,2026-01-19,그램 14,18000000,25.00",
    ]

    expect run_command("{weigh_second} --allow-empty").exit_code == 0
    expect run_command("weights s.json").stdout.lines() == [
      weights_header,
      "laptops,2026-02-02,B,4500000,30.67",
      "laptops,2026-02-02,그램 14,23500000,30.67",
      "laptops,2026-02-02,E,1500000,18.40",
      "laptops,2026-02-02,D,1000000,12.27",
      "laptops,2026-02-02,C,650000,7.98",
    ]
  })
}

test "weights rounds down to a won, and breaks a tie in the printed share by name" with scenarios {
  // Each name comes with its sales in the first two of three weeks.
  sold = [
    ("b", 1_000_001, 1_000_002),
    ("a", 1_000_000, 1_000_000),
    ("=c", 1, 0),
    ("d", 500_000, 500_000),
  ]
  var listed = List<Text>(), sales = List<Text>()
  for (product, first, second) in sold {
    for number, won in [first, second, 7] {
      listed.push(row(number, product, "s", 1000, 0))
      sales.push("{week(number)},laptops,{product},{won}")
    }
  }

  with_tool(() => {
    write_listings("all.csv", listed)
    write_sales("sales.csv", sales)
    expect run_command("init s.json --weighted --min-links 2").exit_code == 0
    expect run_command("publish s.json all.csv --through 2021-01-24 --sales sales.csv").exit_code
      == 0
    expect csv_lines(run_command("weights s.json").stdout) == [
      "laptops,2021-01-18,a,1000000,40.00",
      "laptops,2021-01-18,b,1000001,40.00",
      "laptops,2021-01-18,d,500000,20.00",
      "laptops,2021-01-18,'=c,0,0.00",
    ]
  })
}

test "a saved series weighs new products from their first sale, until they're no longer new"
    with scenarios {
  with_launches(five_launch_weeks, () => {
    expect output_of("{publish_launches} 2026-04-12").lines()[1..] == [
      `"laptops","2026-04-06","93.60","2.43","2026-03-30","-3.59","2.38","9","6","hit (-2.887); lull (-0.437); A (-0.290); B (+0.221); gap (-0.202)",""`,
    ]
    expect run_command("weights s.json").stdout.lines() == [
      weights_header,
      "laptops,2026-04-06,A,8000000,27.91",
      "laptops,2026-04-06,hit,8000000,27.91",
      "laptops,2026-04-06,B,5000000,17.44",
      "laptops,2026-04-06,lull,3000000,10.47",
      "laptops,2026-04-06,C,2666666,9.30",
      "laptops,2026-04-06,gap,2000000,6.98",
    ]

    expect output_of("{publish_launches} 2026-04-19").lines()[1..] == [
      `"laptops","2026-04-13","90.68","3.02","2026-04-06","-3.12","0.90","9","7","A (-1.177); hit (-1.125); prompt (-0.501); lull (-0.219); C (-0.152)",""`,
    ]
    expect run_command("weights s.json").stdout.lines() == [
      weights_header,
      "laptops,2026-04-13,A,8250000,27.50",
      "laptops,2026-04-13,hit,6000000,20.00",
      "laptops,2026-04-13,B,5000000,16.67",
      "laptops,2026-04-13,prompt,4500000,15.00",
      "laptops,2026-04-13,C,2750000,9.17",
      "laptops,2026-04-13,gap,2000000,6.67",
      "laptops,2026-04-13,lull,1500000,5.00",
    ]

    expect output_of("{publish_launches} 2026-04-26").lines()[1..] == [
      `"laptops","2026-04-20","89.13","3.02","2026-04-13","-1.71","1.19","9","8","B (-0.741); gap (-0.603); prompt (-0.514); A (+0.334); hit (-0.226)",""`,
    ]
    expect run_command("weights s.json").stdout.lines() == [
      weights_header,
      "laptops,2026-04-20,A,8000000,30.48",
      "laptops,2026-04-20,B,5000000,19.05",
      "laptops,2026-04-20,gap,3000000,11.43",
      "laptops,2026-04-20,prompt,2750000,10.48",
      "laptops,2026-04-20,C,2500000,9.52",
      "laptops,2026-04-20,hit,2000000,7.62",
      "laptops,2026-04-20,lull,1500000,5.71",
      "laptops,2026-04-20,slow,1500000,5.71",
    ]
  })
}

test "a week whose refunds cancel its sales isn't a new product's first sale" with scenarios {
  with_launches(five_launch_weeks, () => {
    canceled = "2026-04-06,laptops,late,500\n2026-04-07,laptops,late,{each(-500, -501)}\n"
    write_file("sales.csv", "{launch_sales}{canceled}2026-04-13,laptops,late,800\n")
    late = ["06", "13", "20"].map(day => "2026-04-{day},laptops,late,s,900000,0,yes\n")
    write_file("l.csv", launch_listings + late.join(""))
    expect csv_lines(output_of("{publish_launches} 2026-04-26")).size == 3
    expect csv_lines(run_command("weights s.json").stdout).has("laptops,2026-04-20,late,800,0.00")
  })
}

test "a hit doesn't set the index when the best sellers missed its launch" with scenarios {
  var listed = List<Text>(), sales = List<Text>()
  for number in 0..5 {
    minor = List.filled_by(5, at => "minor{at}")
    top = List.filled_by(if number == 1 { 0 } else { 4 }, at => "top{at}")
    for product in minor + top + List<Text>.filled(min(number, 1), "hit") {
      price = if product == "hit" and number == 2 { 700_000 } else { 1_000_000 }
      listed.push(row(number, product, "s", price, 0))
      sales.push(
        "{week(number)},laptops,{product},{if minor.has(product) { 1 } else { 100 }}000000"
      )
    }
  }

  with_tool(() => {
    write_listings("l.csv", listed)
    write_sales("sales.csv", sales)
    expect run_command("init s.json --weighted").exit_code == 0
    expect csv_lines(
      run_command("publish s.json l.csv --sales sales.csv --through 2021-02-07 --csv").stdout
    )[2..]
      == [
        "laptops,2021-01-18,93.80,5.63,2021-01-11,-6.20,5.63,10,10,hit (-3.839); top0 (-0.591); top1 (-0.591); top2 (-0.591); top3 (-0.591),",
        "laptops,2021-01-25,100.66,3.61,2021-01-18,7.32,7.15,10,10,hit (+7.318),",
        "laptops,2021-02-01,100.66,3.61,2021-01-25,0.00,0.00,10,10,,",
      ]
  })
}
