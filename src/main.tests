// These tests run the real main on a simulated machine. They cover the command line and its files,
// and end_to_end/ has those of the index's rules.
import csv
import random
import unicode
import server/scenarios { CommandResult, read_file, run_command, wait, write_file }
import ./end_to_end/scenes {
  busy_market, columns_in, csv_lines, daily_lamp, five_steady_weeks, index_in, kind_option,
  output_of, publish_first, published, refused, row, sales_for, sales_option, steady_rows, weekly,
  weigh_first, weigh_second, with_series, with_weighted_series, write_listings, write_sales,
}
import ./helpers { week }

pub fn with_tool(scene: fn()) { scenarios.run(main, autostart: false, scene) }

test "prices shows each product's weekly price and what was screened out" with scenarios {
  with_tool(() => {
    write_listings("one.csv", [
      "2021-01-04,laptops,gram,a,1000000,3000,yes",
      "2021-01-05,laptops,gram,b,1005000,0,yes",
      "2021-01-05,laptops,=1+1,a,0,3000,yes",
    ])
    write_listings("two.csv", [
      "2021-01-06,laptops,gram,c,100000,0,yes",
      "2021-01-06,laptops,gram,d,700000,0,no",
    ])
    expect run_command("prices one.csv two.csv").stdout.lines() == [
      "category,week,product,price,sellers,screened_out",
      `"laptops","2021-01-04","'=1+1","","0","an impossible price from a on 2021-01-05"`,
      "laptops,2021-01-04,gram,1004000,2,100000 from c on 2021-01-06",
    ]
  })
}

test "listings that can't be read are refused, with the place" with scenarios {
  with_tool(() => {
    write_listings("bad.csv", ["2021-01-04,laptops,gram,a,1o00,0,yes"])
    expect run_command("prices bad.csv")
      == refused("bad.csv: price: must be a whole number of won, on line 2")
    expect run_command("prices none.csv") == refused(`"none.csv": no such file or folder`)
    expect run_command("prices").exit_code == 2
  })
}

test "--through may be today in Korea, and no later" with scenarios {
  with_series(() => {
    // The clock starts at 18:00 on 1 March in Korea.
    tomorrow = "publish index.json first.csv --through 2027-03-02"
    wait(5h + 50m)
    expect run_command(tomorrow) == refused("--through 2027-03-02 is in the future")
    wait(10m)
    expect run_command(tomorrow).exit_code == 0
  })
}

test "publish says why weeks are waiting, and when a series has broken" with scenarios {
  with_series(() => {
    expect run_command("publish index.json first.csv --through 2021-01-16").stderr.lines() == [
      "price-index: laptops: left 1 unfinished week for a later run: give its listings again",
      "price-index: laptops: not started, since no two weeks share enough products yet",
      "price-index: no new weeks",
    ]

    write_listings("late.csv", [
      "2021-01-11,laptops,gram,a,810,0,yes", "2021-01-11,laptops,book,a,2000,0,yes",
      "2021-07-05,laptops,gram,a,810,0,yes",
    ])
    late = run_command("publish index.json late.csv --through 2021-07-18 --allow-empty")
    expect late.stderr.lines() == [
      "price-index: laptops: no listings after the week of 2021-07-05, so later weeks wait",
      "price-index: laptops: no week with an index is left in the window, so it needs a new series",
    ]
  })
}

test "a fall too small to show is printed as 0.00, with no sign" with scenarios {
  rows = [
    row(0, "a", "s", 1_000_000, 0),
    row(0, "b", "s", 500, 0),
    row(1, "a", "s", 999_990, 0),
    row(1, "b", "s", 500, 0),
  ]
  with_tool(() => {
    expect columns_in(published(rows, weekly), ["change_percent"]) == ["", "0.00"]
  })
}

test "a window or a link count below two is refused" with scenarios {
  with_tool(() => {
    expect run_command("init index.json --window 1").exit_code == 2
    expect run_command("init index.json --min-links 1").exit_code == 2
  })
}

// The program wrote each series file from first.csv, and what it printed then is beside them. They
// stand for the files that users hold, so never write them again. If the layout changes, add one.
const first_layout: Str = embed "fixtures/series-1.json"
const layout_with_parts: Str = embed "fixtures/series-2.json"
const shown_table: Str = embed "fixtures/shown.txt"
const shown_csv: Str = embed "fixtures/shown.csv"
const layout_with_shifts: Str = embed "fixtures/series-3.json"
const table_with_shifts: Str = embed "fixtures/shown-3.txt"
const csv_with_shifts: Str = embed "fixtures/shown-3.csv"
const carried_on_csv: Str = embed "fixtures/carried-on.csv"
const first_listings: Str = embed "fixtures/first.csv"
const next_listings: Str = embed "fixtures/next.csv"

test "a series that an earlier build saved prints the same, and can be carried on" with scenarios {
  (saved, as_table, as_csv) = each(
    (first_layout, shown_table, shown_csv),
    (layout_with_parts, shown_table, shown_csv),
    (layout_with_shifts, table_with_shifts, csv_with_shifts),
  )
  with_tool(() => {
    write_file("index.json", saved)
    expect run_command("show index.json") == CommandResult { stdout: as_table }
    expect run_command("show index.json --csv") == CommandResult { stdout: as_csv }

    write_file("next.csv", next_listings)
    expect run_command("publish index.json next.csv --through 2026-11-01 --csv --allow-empty")
      == CommandResult { stdout: carried_on_csv }
    expect run_command("show index.json --csv").stdout.lines()[1..].sorted()
      == (as_csv.lines()[1..] + carried_on_csv.lines()[1..]).sorted()
  })
}

test "a series whose weeks are out of order is refused, so none is published twice" with scenarios {
  (sound, changed) = each(
    (`"2026-10-05","prices":{"HDMI`, `"2026-09-29","prices":{"HDMI`),
    (`"2026-10-05","prices":{"HDMI`, `"2026-09-25","prices":{"HDMI`),
    (`"week":"2026-09-07"`, `"week":"2026-10-12"`),
    (`"entries":[],"window":[`, `"entries":[],"window":[{"week":"2026-10-05","prices":{}},`),
    (`"window":4`, `"window":3`),
  )
  damaged = first_layout.replace(sound, changed)
  with_tool(() => {
    write_file("index.json", damaged)
    write_file("first.csv", first_listings)
    expect run_command("publish index.json first.csv --through 2026-10-11")
      == refused("index.json is damaged: its weeks are out of order")
    expect read_file("index.json") == damaged
  })
}

test "the same listings still give the figures that an earlier build published" with scenarios {
  // That build left 비보북 15 out of the week in which it's set aside, where it's now unchanged.
  expected = shown_csv
    .replace(
      `"97.71","4.06","2026-09-14","-0.78","3.18"`,
      `"98.00","2.87","2026-09-14","-0.48","1.96"`,
    )
    .replace(
      "그램 14 (-2.094); 맥북 에어 13 (+1.097); 비보북 15 (+0.217)",
      "그램 14 (-1.215); 맥북 에어 13 (+0.732)",
    )
    .replace(
      `"94.34","3.34","2026-09-21","-3.45","1.21"`,
      `"94.29","2.44","2026-09-21","-3.79","1.05"`,
    )
    .replace(
      "그램 프로 17 (-1.702); 맥북 에어 13 (-1.005); 비보북 15 (-0.642); 그램 14 (-0.098)",
      "비보북 15 (-1.402); 그램 프로 17 (-1.352); 맥북 에어 13 (-0.770); 그램 14 (-0.265)",
    )
  with_tool(() => {
    write_file("first.csv", first_listings)
    expect run_command("init index.json --window 4 --min-links 2").exit_code == 0
    expect run_command("publish index.json first.csv --through 2026-10-11 --csv").stdout == expected
  })
}

test "a hidden slip is caught in the first week after an earlier build's" with scenarios {
  with_tool(() => {
    write_file("index.json", first_layout)
    write_listings("next.csv", [
      "2026-10-12,케이블,HDMI 2m,누리샵,500,3000,yes",
      "2026-10-12,케이블,USB-C 1m,누리샵,4000,3000,yes",
    ])
    printed = run_command("publish index.json next.csv --through 2026-10-18 --csv").stdout
    expect csv.rows(printed, ',')[1].join(",") == "케이블,2026-10-12,,,,,,2,1,,HDMI 2m"
  })
}

test "a name can't send control codes to the terminal" with scenarios {
  name = "x\u{1b}[2J\u{7}"
  command = each("prices all.csv", "show index.json", "show index.json --csv")
  rows = steady_rows(2) + [
    row(0, "{name} moved", name, 1000, 0),
    row(1, "{name} moved", name, 900, 0),
    row(1, "{name} moved", name, 0, 0),
    row(0, "{name} jumped", name, 1000, 0),
    row(1, "{name} jumped", name, 100, 0),
  ]
  listed = rows.map(line => line.replace("laptops", name))
  with_tool(() => {
    write_listings("all.csv", listed)
    expect run_command("init index.json").exit_code == 0
    run = run_command("publish index.json all.csv --through 2021-01-17")
    printed = run_command(command).stdout
    expect printed.contains("x\u{fffd}[2J\u{fffd} moved")
    expect (printed + run.stderr).bytes.all(byte => byte >= ' ' or byte == '\n')
  })
}

// An earlier build saved this with 노트북 and 그램 14 decomposed, and a no-break space in 그램 16.
const with_odd_spellings: Str = embed "fixtures/series-spellings.json"

test "names that look the same link, and what's published keeps its spelling" with scenarios {
  with_tool(() => {
    write_file("index.json", with_odd_spellings)
    write_listings("next.csv", [
      "2026-01-19,노트북,그램 14,s,900000,0,yes",
      "2026-01-19,노트북,그램  16,s,1900000,0,yes",
      "2026-01-19,{unicode.nfd("모니터")},울트라\u{3000}27,s,240000,0,yes",
      "2026-01-19,모니터\u{a0},{unicode.nfd("울트라")} 32,s,500000,0,yes",
    ])
    run = run_command("publish index.json next.csv --through 2026-01-25 --csv")
    expect csv.rows(run.stdout, ',')[1..].map(cells => cells.join(",")) == [
      unicode.nfd("노트북")
        + ",2026-01-19,92.47,2.50,2026-01-12,-7.53,2.50,2,2,그램 14 (-5.067); 그램 16 (-2.467),",
      "모니터,2026-01-19,89.44,9.98,2026-01-12,-10.56,9.98,2,2,울트라 27 (-10.557),",
    ]
    expect (run.exit_code, run.stderr) == (0, "")
  })
}

// A tab, and every character in Unicode's category Zs.
const spaces = "\t \u{a0}\u{1680}\u{2000}\u{2001}\u{2002}\u{2003}\u{2004}\u{2005}\u{2006}\u{2007}"
  + "\u{2008}\u{2009}\u{200a}\u{202f}\u{205f}\u{3000}"

fn random_spaces(edit rng: random.Rng, fewest: Size) -> Text {
  choices = spaces.char_list()
  var gap = ""
  for _ in 0..fewest + rng.below(2) { gap.push_char(choices[rng.below(choices.size)]) }
  gap
}

// Draws a spelling for each place where the text has one of the names.
fn respelled(edit rng: random.Rng, take text: Text, names: [Text]) -> Text {
  for name in names {
    var changed = ""
    for at, rest in text.split_text(name).list() {
      if at > 0 { changed.add(random_spelling(edit rng, name)) }
      changed.add(rest)
    }

    text = changed
  }

  text
}

fn random_spelling(edit rng: random.Rng, name: Str) -> Text {
  var spelling = random_spaces(edit rng, 0)
  for letter in name.chars {
    if letter == ' ' {
      spelling.add(random_spaces(edit rng, 1))
    } else {
      spelling.add(if rng.chance(0.5) { unicode.nfd("{letter}") } else { "{letter}" })
    }
  }

  spelling + random_spaces(edit rng, 0)
}

test "respelling names, in the listings or in a saved series, changes no figure" (seed: Int)
    with scenarios {
  var rng = random.new(seed)
  plain = (busy_market(edit rng) + busy_market(edit rng))
    .map(line => {
      cells = line.split(',').list()
      "{cells[0]},새 노트북,그램 {cells[2]},Café {cells[3]},{cells[4..].join(",")}"
    })
    .join("\n")
  products = List.filled_by(5, at => "그램 p{at + 1}")
  odd = respelled(edit rng, plain, products + ["새 노트북", "Café a", "Café b", "Café c"])
  first_weeks = rng.between(1, 5)
  weighted = each(false, true)
  sales = sales_for(plain.lines().map(line => Text(line))).join("\n")
  odd_sales = respelled(edit rng, sales, products + ["새 노트북"])
  with_tool(() => {
    var outputs = List<List<CommandResult>>()
    for (name, rows, sold) in [("plain", plain, sales), ("odd", odd, odd_sales)] {
      write_listings("all.csv", [rows])
      write_sales("sales.csv", [sold])
      expect run_command(
        "init {name}.json --window 4 --min-links 2 {kind_option(weighted)}"
      ).exit_code == 0
      command = "publish {name}.json all.csv --csv --allow-empty {sales_option(weighted)} --through"
      first = run_command("{command} {week(first_weeks)}")
      if name == "odd" {
        saved = read_file("odd.json") else panic("the series was saved")
        write_file("odd.json", respelled(edit rng, saved, products).replace("\t", `\t`))
      }

      outputs.push([first, run_command("{command} {week(6)}"), run_command("prices all.csv")])
    }

    expect outputs[0].all(run => run.exit_code == 0)
    expect outputs[1] == outputs[0]
  })
}

// An earlier build published the lamp's first weeks. The slip got in with the third, at 113.82.
const before_slip_got_in: Str = embed "fixtures/series-slip-2-weeks.json"
const after_slip_got_in: Str = embed "fixtures/series-slip-3-weeks.json"

test "an earlier build's series keeps a lasting slip out, or takes in its correction"
    with scenarios {
  (saved, expected) = each(
    (before_slip_got_in, five_steady_weeks),
    (after_slip_got_in, "100.00 100.00 113.82 100.00 100.00"),
  )
  with_tool(() => {
    write_file("index.json", saved)
    write_listings("all.csv", steady_rows(5) + daily_lamp(1))
    expect run_command("publish index.json all.csv --through 2021-02-07").exit_code == 0
    expect index_in(output_of("show index.json --csv")) == expected
  })
}

// The program wrote this from the steady products and a lamp at 100,000, 50,000, 10,000 and 5,000,
// through the Monday of the fifth week.
const layout_with_offsets: Str = embed "fixtures/series-6.json"

test "a series that was saved with its levels and an unfinished week carries on" with scenarios {
  command = "publish index.json next.csv --through 2021-02-07 --csv"
  mondays = steady_rows(5)[20..] + [row(4, "lamp", "a", 10_000, 0)]
  with_tool(() => {
    write_file("index.json", layout_with_offsets)
    write_listings("next.csv", [mondays.join("\n").replace("2021-02-01", "2021-02-02")])
    expect run_command(command).exit_code == 1
    write_listings("next.csv", [mondays.join("\n")])
    expect csv.rows(run_command(command).stdout, ',')[1][2] == "89.09"
  })
}

test "a weighted series is published from each run's own sales" with scenarios {
  with_weighted_series(() => {
    write_sales("overlap.csv", [
      "2026-01-11,laptops,B,1000000",
      "2026-01-05,laptops,그램 14,9000000",
    ])
    first = run_command("{weigh_first} --sales overlap.csv")
    expect first.exit_code == 0
    expect first.stderr.lines() == [
      "price-index: laptops: ignored the sales of 1 product with no price that week",
      "price-index: laptops: left 2 unfinished weeks for a later run: give their listings again",
      "price-index: laptops: set aside 1 price that jumped",
      "price-index: tablets: left 2 unfinished weeks for a later run: give their listings again",
    ]
    expect csv_lines(first.stdout) == [
      "laptops,2026-01-05,100.00,,,,,5,0,,",
      "laptops,2026-01-12,97.45,3.53,2026-01-05,-2.55,3.53,6,4,그램 14 (-3.467); C (+0.917),",
      "laptops,2026-01-19,96.21,3.37,2026-01-12,-1.27,1.34,5,3,B (-1.274),D",
      "tablets,2026-01-05,100.00,,,,,4,0,,",
      "tablets,2026-01-12,97.82,4.22,2026-01-05,-2.18,4.22,4,3,T1 (-3.474); T3 (+1.293),",
      "tablets,2026-01-19,,,,,,3,2,,",
    ]

    second = run_command("{weigh_second} --allow-empty")
    expect second.exit_code == 0
    expect csv_lines(second.stdout) == [
      "laptops,2026-01-26,97.27,1.95,2026-01-19,1.11,4.01,4,3,그램 14 (+3.195); D (-1.368); C (-0.720),",
      "laptops,2026-02-02,95.20,3.07,2026-01-26,-2.13,2.72,5,5,B (-1.641); E (+1.584); 그램 14 (-1.573); C (-0.498),",
      "tablets,2026-01-26,94.96,5.00,2026-01-12,-2.92,1.49,4,3,T2 (-1.685); T1 (-1.240),",
      "tablets,2026-02-02,,,,,,3,2,,",
    ]
  })
}

test "sales that disagree or can't be read refuse the run, with the place" with scenarios {
  (amount, complaint) = each(
    ("1000001", "differs from an earlier row for this product and date"),
    ("9223372036854775808", "must be a whole number of won that fits in 64 bits"),
  )
  with_weighted_series(() => {
    before = read_file("s.json")
    write_sales("clash.csv", ["2026-01-11,laptops,B,{amount}"])
    expect run_command("{weigh_first} --sales clash.csv")
      == refused("clash.csv: sales: {complaint}, on line 2")
    expect read_file("s.json") == before
  })
}

test "an unweighted series takes no sales" with scenarios {
  saved = `{"rules":{"window":4,"min_links":3},"categories":{}}`
  options = each("", " --dry-run", " --sales missing.csv")
  with_weighted_series(() => {
    write_file("s.json", saved)
    expect run_command(weigh_first + options)
      == refused("--sales needs a series that was created with --weighted")
    expect read_file("s.json") == saved
  })
}

const weights_header = "category,week,product,weight,share"

test "weights lists the products in each category's last fit, unless that week is blank"
    with scenarios {
  with_weighted_series(() => {
    expect run_command("weights s.json") == CommandResult { stdout: "{weights_header}\n" }
    expect run_command(weigh_first).exit_code == 0
    expect run_command("weights s.json").stdout.lines() == [
      weights_header,
      "laptops,2026-01-19,B,3500000,25.00",
      "laptops,2026-01-19,C,1000000,25.00",
      "laptops,2026-01-19,D,1500000,25.00",
      "laptops,2026-01-19,그램 14,18000000,25.00",
    ]

    expect run_command("{weigh_second} --allow-empty").exit_code == 0
    expect run_command("weights s.json").stdout.lines() == [
      weights_header,
      "laptops,2026-02-02,B,4500000,30.67",
      "laptops,2026-02-02,그램 14,23500000,30.67",
      "laptops,2026-02-02,E,1500000,18.40",
      "laptops,2026-02-02,D,1000000,12.27",
      "laptops,2026-02-02,C,650000,7.98",
    ]
  })
}

test "weights rounds down to a won, and breaks a tie in the printed share by name" with scenarios {
  // Each name comes with its sales in the first two of three weeks.
  sold = [
    ("b", 1_000_001, 1_000_002),
    ("a", 1_000_000, 1_000_000),
    ("=c", 1, 0),
    ("d", 500_000, 500_000),
  ]
  var listed = List<Text>(), sales = List<Text>()
  for (product, first, second) in sold {
    for number, won in [first, second, 7] {
      listed.push(row(number, product, "s", 1000, 0))
      sales.push("{week(number)},laptops,{product},{won}")
    }
  }

  with_tool(() => {
    write_listings("all.csv", listed)
    write_sales("sales.csv", sales)
    expect run_command("init s.json --weighted --min-links 2").exit_code == 0
    expect run_command("publish s.json all.csv --through 2021-01-24 --sales sales.csv").exit_code
      == 0
    expect csv_lines(run_command("weights s.json").stdout) == [
      "laptops,2021-01-18,a,1000000,40.00",
      "laptops,2021-01-18,b,1000001,40.00",
      "laptops,2021-01-18,d,500000,20.00",
      "laptops,2021-01-18,'=c,0,0.00",
    ]
  })
}

test "an unweighted series has no weights" with scenarios {
  with_series(() => {
    expect run_command(publish_first).exit_code == 0
    expect run_command("weights index.json")
      == refused("index.json has no weights: it wasn't created with --weighted")
  })
}

// The program wrote this by `weigh_first`. Like the other series files, it's never written again.
const layout_with_sales: Str = embed "fixtures/series-4.json"

// The columns that don't depend on the index that a week is spliced onto.
fn changes_in(printed: Str) -> List<Text> {
  csv.rows(printed, ',').map(cells => (cells[..2] + cells[4..]).join(","))
}

test "a weighted series that was saved carries on as a new one does" with scenarios {
  with_weighted_series(() => {
    expect run_command(weigh_first).exit_code == 0
    weights = run_command("weights s.json")
    changes = changes_in(run_command("{weigh_second} --allow-empty").stdout)
    write_file("s.json", layout_with_sales)
    expect run_command("weights s.json") == weights
    expect changes_in(run_command("{weigh_second} --allow-empty").stdout) == changes

    // The third week stays as that build published it, with D left out.
    shown = csv.rows(run_command("show s.json --csv").stdout, ',')
    expect shown[1..].map(cells => cells[2..4].join("±")).join(" ")
      == "100.00± 97.45±3.53 95.57±3.74 96.63±2.75 94.58±3.50 100.00± 97.82±4.22 ± 94.96±5.00 ±"
  })
}

// This was saved by a build that weighed every product from its first price. So "hit", which waited
// three weeks for its first sale, wasn't in the last fit, and "lull" had half its weight.
const six_launch_weeks: Str = embed "fixtures/series-launch-6-weeks.json"

const weights_from_first_price: List<Text> = [
  "laptops,2026-04-06,A,8000000,33.33",
  "laptops,2026-04-06,B,5000000,29.85",
  "laptops,2026-04-06,C,2666666,15.92",
  "laptops,2026-04-06,gap,2000000,11.94",
  "laptops,2026-04-06,lull,1500000,8.96",
]

test "weights shows what an earlier build's fit used" with scenarios {
  with_tool(() => {
    write_file("s.json", six_launch_weeks)
    expect csv_lines(run_command("weights s.json").stdout) == weights_from_first_price
  })
}

// The same build saved this a week earlier.
const five_launch_weeks: Str = embed "fixtures/series-launch-5-weeks.json"
const launch_listings: Str = embed "fixtures/launch-listings.csv"
const launch_sales: Str = embed "fixtures/launch-sales.csv"
const publish_launches = "publish s.json l.csv --sales sales.csv --csv --through"

fn with_launches(saved: Str, scene: fn()) {
  with_tool(() => {
    write_file("s.json", saved)
    write_file("l.csv", launch_listings)
    write_file("sales.csv", launch_sales)
    scene()
  })
}

test "a saved series weighs new products from their first sale, until they're no longer new"
    with scenarios {
  with_launches(five_launch_weeks, () => {
    expect output_of("{publish_launches} 2026-04-12").lines()[1..] == [
      `"laptops","2026-04-06","93.60","2.43","2026-03-30","-3.59","2.38","9","6","hit (-2.887); lull (-0.437); A (-0.290); B (+0.221); gap (-0.202)",""`,
    ]
    expect run_command("weights s.json").stdout.lines() == [
      weights_header,
      "laptops,2026-04-06,A,8000000,27.91",
      "laptops,2026-04-06,hit,8000000,27.91",
      "laptops,2026-04-06,B,5000000,17.44",
      "laptops,2026-04-06,lull,3000000,10.47",
      "laptops,2026-04-06,C,2666666,9.30",
      "laptops,2026-04-06,gap,2000000,6.98",
    ]

    expect output_of("{publish_launches} 2026-04-19").lines()[1..] == [
      `"laptops","2026-04-13","90.68","3.02","2026-04-06","-3.12","0.90","9","7","A (-1.177); hit (-1.125); prompt (-0.501); lull (-0.219); C (-0.152)",""`,
    ]
    expect run_command("weights s.json").stdout.lines() == [
      weights_header,
      "laptops,2026-04-13,A,8250000,27.50",
      "laptops,2026-04-13,hit,6000000,20.00",
      "laptops,2026-04-13,B,5000000,16.67",
      "laptops,2026-04-13,prompt,4500000,15.00",
      "laptops,2026-04-13,C,2750000,9.17",
      "laptops,2026-04-13,gap,2000000,6.67",
      "laptops,2026-04-13,lull,1500000,5.00",
    ]

    expect output_of("{publish_launches} 2026-04-26").lines()[1..] == [
      `"laptops","2026-04-20","89.13","3.02","2026-04-13","-1.71","1.19","9","8","B (-0.741); gap (-0.603); prompt (-0.514); A (+0.334); hit (-0.226)",""`,
    ]
    expect run_command("weights s.json").stdout.lines() == [
      weights_header,
      "laptops,2026-04-20,A,8000000,30.48",
      "laptops,2026-04-20,B,5000000,19.05",
      "laptops,2026-04-20,gap,3000000,11.43",
      "laptops,2026-04-20,prompt,2750000,10.48",
      "laptops,2026-04-20,C,2500000,9.52",
      "laptops,2026-04-20,hit,2000000,7.62",
      "laptops,2026-04-20,lull,1500000,5.71",
      "laptops,2026-04-20,slow,1500000,5.71",
    ]
  })
}

test "a category keeps an earlier build's weights until it publishes a week itself" with scenarios {
  with_launches(six_launch_weeks, () => {
    write_file("l.csv", launch_listings.replace("laptops", "tablets"))
    write_file("sales.csv", launch_sales.replace("laptops", "tablets"))
    expect csv_lines(output_of("{publish_launches} 2026-04-12")).size == 6
    shown = csv_lines(run_command("weights s.json").stdout)
    expect shown.filter(line => line.starts_with("laptops")) == weights_from_first_price
    expect shown.has("tablets,2026-04-06,hit,8000000,27.91")

    write_file("l.csv", launch_listings)
    write_file("sales.csv", launch_sales)
    expect csv_lines(output_of("{publish_launches} 2026-04-12")).is_empty()
    expect csv_lines(run_command("weights s.json").stdout) == shown
    expect csv_lines(output_of("{publish_launches} 2026-04-19")).size == 1
    expect csv_lines(run_command("weights s.json").stdout)
      .has("laptops,2026-04-13,hit,6000000,20.00")
  })
}

test "a week whose refunds cancel its sales isn't a new product's first sale" with scenarios {
  with_launches(five_launch_weeks, () => {
    canceled = "2026-04-06,laptops,late,500\n2026-04-07,laptops,late,{each(-500, -501)}\n"
    write_file("sales.csv", "{launch_sales}{canceled}2026-04-13,laptops,late,800\n")
    late = ["06", "13", "20"].map(day => "2026-04-{day},laptops,late,s,900000,0,yes\n")
    write_file("l.csv", launch_listings + late.join(""))
    expect csv_lines(output_of("{publish_launches} 2026-04-26")).size == 3
    expect csv_lines(run_command("weights s.json").stdout).has("laptops,2026-04-20,late,800,0.00")
  })
}

test "an unweighted series saves no weighting, which the build before would refuse" with scenarios {
  with_series(() => {
    expect run_command(publish_first).exit_code == 0
    expect read_file("index.json") is some(saved) and not saved.contains("last_weighting")
  })
}

// The program wrote this by carrying `five_launch_weeks` on for a week.
const layout_with_weighting: Str = embed "fixtures/series-5.json"

test "a series that was saved with its weighting shows the same weights" with scenarios {
  with_launches(five_launch_weeks, () => {
    expect csv_lines(output_of("{publish_launches} 2026-04-12")).size == 1
    expected = run_command("weights s.json")
    write_file("s.json", layout_with_weighting)
    expect run_command("weights s.json") == expected
  })
}

test "a hit doesn't set the index when the best sellers missed its launch" with scenarios {
  var listed = List<Text>(), sales = List<Text>()
  for number in 0..5 {
    minor = List.filled_by(5, at => "minor{at}")
    top = List.filled_by(if number == 1 { 0 } else { 4 }, at => "top{at}")
    for product in minor + top + List<Text>.filled(min(number, 1), "hit") {
      price = if product == "hit" and number == 2 { 700_000 } else { 1_000_000 }
      listed.push(row(number, product, "s", price, 0))
      sales.push(
        "{week(number)},laptops,{product},{if minor.has(product) { 1 } else { 100 }}000000"
      )
    }
  }

  with_tool(() => {
    write_listings("l.csv", listed)
    write_sales("sales.csv", sales)
    expect run_command("init s.json --weighted").exit_code == 0
    expect csv_lines(
      run_command("publish s.json l.csv --sales sales.csv --through 2021-02-07 --csv").stdout
    )[2..]
      == [
        "laptops,2021-01-18,93.80,5.63,2021-01-11,-6.20,5.63,10,10,hit (-3.839); top0 (-0.591); top1 (-0.591); top2 (-0.591); top3 (-0.591),",
        "laptops,2021-01-25,100.66,3.61,2021-01-18,7.32,7.15,10,10,hit (+7.318),",
        "laptops,2021-02-01,100.66,3.61,2021-01-25,0.00,0.00,10,10,,",
      ]
  })
}
