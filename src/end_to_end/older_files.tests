// A series file that an earlier build saved still opens, and carries on.
import csv
import server/scenarios { CommandResult, read_file, run_command, write_file }
import ../main { with_tool }
import ./scenes {
  csv_lines, daily_lamp, five_launch_weeks, five_steady_weeks, index_in, launch_listings,
  launch_sales, output_of, publish_launches, refused, row, steady_rows, weigh_first, weigh_second,
  with_launches, with_weighted_series, write_listings,
}

// The program wrote each series file from first.csv, and what it printed then is beside them. They
// stand for the files that users hold, so never write them again. If the layout changes, add one.
const first_layout: Str = embed "../fixtures/series-1.json"
const layout_with_parts: Str = embed "../fixtures/series-2.json"
const shown_table: Str = embed "../fixtures/shown.txt"
const shown_csv: Str = embed "../fixtures/shown.csv"
const layout_with_shifts: Str = embed "../fixtures/series-3.json"
const table_with_shifts: Str = embed "../fixtures/shown-3.txt"
const csv_with_shifts: Str = embed "../fixtures/shown-3.csv"
const carried_on_csv: Str = embed "../fixtures/carried-on.csv"
const first_listings: Str = embed "../fixtures/first.csv"
const next_listings: Str = embed "../fixtures/next.csv"

test "a series that an earlier build saved prints the same, and can be carried on" with scenarios {
  (saved, as_table, as_csv) = each(
    (first_layout, shown_table, shown_csv),
    (layout_with_parts, shown_table, shown_csv),
    (layout_with_shifts, table_with_shifts, csv_with_shifts),
  )
  with_tool(() => {
    write_file("index.json", saved)
    expect run_command("show index.json") == CommandResult { stdout: as_table }
    expect run_command("show index.json --csv") == CommandResult { stdout: as_csv }

    write_file("next.csv", next_listings)
    expect run_command("publish index.json next.csv --through 2026-11-01 --csv --allow-empty")
      == CommandResult { stdout: carried_on_csv }
    expect run_command("show index.json --csv").stdout.lines()[1..].sorted()
      == (as_csv.lines()[1..] + carried_on_csv.lines()[1..]).sorted()
  })
}

test "a series whose weeks are out of order is refused, so none is published twice" with scenarios {
  (sound, changed) = each(
    (`"2026-10-05","prices":{"HDMI`, `"2026-09-29","prices":{"HDMI`),
    (`"2026-10-05","prices":{"HDMI`, `"2026-09-25","prices":{"HDMI`),
    (`"week":"2026-09-07"`, `"week":"2026-10-12"`),
    (`"entries":[],"window":[`, `"entries":[],"window":[{"week":"2026-10-05","prices":{}},`),
    (`"window":4`, `"window":3`),
  )
  damaged = first_layout.replace(sound, changed)
  with_tool(() => {
    write_file("index.json", damaged)
    write_file("first.csv", first_listings)
    expect run_command("publish index.json first.csv --through 2026-10-11")
      == refused("index.json is damaged: its weeks are out of order")
    expect read_file("index.json") == damaged
  })
}

test "the same listings give an earlier build's figures, except where a price is set aside"
    with scenarios {
  // That build left 비보북 15 out of the week in which it's set aside, where it's now unchanged.
  expected = shown_csv
    .replace(
      `"97.71","4.06","2026-09-14","-0.78","3.18"`,
      `"98.00","2.87","2026-09-14","-0.48","1.96"`,
    )
    .replace(
      "그램 14 (-2.094); 맥북 에어 13 (+1.097); 비보북 15 (+0.217)",
      "그램 14 (-1.215); 맥북 에어 13 (+0.732)",
    )
    .replace(
      `"94.34","3.34","2026-09-21","-3.45","1.21"`,
      `"94.29","2.44","2026-09-21","-3.79","1.05"`,
    )
    .replace(
      "그램 프로 17 (-1.702); 맥북 에어 13 (-1.005); 비보북 15 (-0.642); 그램 14 (-0.098)",
      "비보북 15 (-1.402); 그램 프로 17 (-1.352); 맥북 에어 13 (-0.770); 그램 14 (-0.265)",
    )
  with_tool(() => {
    write_file("first.csv", first_listings)
    expect run_command("init index.json --window 4 --min-links 2").exit_code == 0
    expect run_command("publish index.json first.csv --through 2026-10-11 --csv").stdout == expected
  })
}

test "a hidden slip is caught in the first week after an earlier build's" with scenarios {
  with_tool(() => {
    write_file("index.json", first_layout)
    write_listings("next.csv", [
      "2026-10-12,케이블,HDMI 2m,누리샵,500,3000,yes",
      "2026-10-12,케이블,USB-C 1m,누리샵,4000,3000,yes",
    ])
    printed = run_command("publish index.json next.csv --through 2026-10-18 --csv").stdout
    expect csv.rows(printed, ',')[1].join(",") == "케이블,2026-10-12,,,,,,2,1,,HDMI 2m"
  })
}

// An earlier build published the lamp's first weeks. The slip got in with the third, at 113.82.
const before_slip_got_in: Str = embed "../fixtures/series-slip-2-weeks.json"
const after_slip_got_in: Str = embed "../fixtures/series-slip-3-weeks.json"

test "an earlier build's series keeps a lasting slip out, or takes in its correction"
    with scenarios {
  (saved, expected) = each(
    (before_slip_got_in, five_steady_weeks),
    (after_slip_got_in, "100.00 100.00 113.82 100.00 100.00"),
  )
  with_tool(() => {
    write_file("index.json", saved)
    write_listings("all.csv", steady_rows(5) + daily_lamp(1))
    expect run_command("publish index.json all.csv --through 2021-02-07").exit_code == 0
    expect index_in(output_of("show index.json --csv")) == expected
  })
}

// The program wrote this from the steady products and a lamp at 100,000, 50,000, 10,000 and 5,000,
// through the Monday of the fifth week.
const layout_with_offsets: Str = embed "../fixtures/series-6.json"

test "a series that was saved with its levels and an unfinished week carries on" with scenarios {
  command = "publish index.json next.csv --through 2021-02-07 --csv"
  mondays = steady_rows(5)[20..] + [row(4, "lamp", "a", 10_000, 0)]
  with_tool(() => {
    write_file("index.json", layout_with_offsets)
    write_listings("next.csv", [mondays.join("\n").replace("2021-02-01", "2021-02-02")])
    expect run_command(command).exit_code == 1
    write_listings("next.csv", [mondays.join("\n")])
    expect csv.rows(run_command(command).stdout, ',')[1][2] == "89.09"
  })
}

// The program wrote this by `weigh_first`. Like the other series files, it's never written again.
const layout_with_sales: Str = embed "../fixtures/series-4.json"

// The columns that don't depend on the index that a week is spliced onto.
fn changes_in(printed: Str) -> List<Text> {
  csv.rows(printed, ',').map(cells => (cells[..2] + cells[4..]).join(","))
}

test "a weighted series that was saved carries on as a new one does" with scenarios {
  with_weighted_series(() => {
    expect run_command(weigh_first).exit_code == 0
    weights = run_command("weights s.json")
    changes = changes_in(run_command("{weigh_second} --allow-empty").stdout)
    write_file("s.json", layout_with_sales)
    expect run_command("weights s.json") == weights
    expect changes_in(run_command("{weigh_second} --allow-empty").stdout) == changes

    // The third week stays as that build published it, with D left out.
    shown = csv.rows(run_command("show s.json --csv").stdout, ',')
    expect shown[1..].map(cells => cells[2..4].join("±")).join(" ")
      == "100.00± 97.45±3.53 95.57±3.74 96.63±2.75 94.58±3.50 100.00± 97.82±4.22 ± 94.96±5.00 ±"
  })
}

// This was saved by a build that weighed every product from its first price. So "hit", which waited
// three weeks for its first sale, wasn't in the last fit, and "lull" had half its weight.
const six_launch_weeks: Str = embed "../fixtures/series-launch-6-weeks.json"

const weights_from_first_price: List<Text> = [
  "laptops,2026-04-06,A,8000000,33.33",
  "laptops,2026-04-06,B,5000000,29.85",
  "laptops,2026-04-06,C,2666666,15.92",
  "laptops,2026-04-06,gap,2000000,11.94",
  "laptops,2026-04-06,lull,1500000,8.96",
]

test "weights shows what an earlier build's fit used" with scenarios {
  with_tool(() => {
    write_file("s.json", six_launch_weeks)
    expect csv_lines(run_command("weights s.json").stdout) == weights_from_first_price
  })
}

test "a category keeps an earlier build's weights until it publishes a week itself" with scenarios {
  with_launches(six_launch_weeks, () => {
    write_file("l.csv", launch_listings.replace("laptops", "tablets"))
    write_file("sales.csv", launch_sales.replace("laptops", "tablets"))
    expect csv_lines(output_of("{publish_launches} 2026-04-12")).size == 6
    shown = csv_lines(run_command("weights s.json").stdout)
    expect shown.filter(line => line.starts_with("laptops")) == weights_from_first_price
    expect shown.has("tablets,2026-04-06,hit,8000000,27.91")

    write_file("l.csv", launch_listings)
    write_file("sales.csv", launch_sales)
    expect csv_lines(output_of("{publish_launches} 2026-04-12")).is_empty()
    expect csv_lines(run_command("weights s.json").stdout) == shown
    expect csv_lines(output_of("{publish_launches} 2026-04-19")).size == 1
    expect csv_lines(run_command("weights s.json").stdout)
      .has("laptops,2026-04-13,hit,6000000,20.00")
  })
}

// The program wrote this by carrying `five_launch_weeks` on for a week.
const layout_with_weighting: Str = embed "../fixtures/series-5.json"

test "a series that was saved with its weighting shows the same weights" with scenarios {
  with_launches(five_launch_weeks, () => {
    expect csv_lines(output_of("{publish_launches} 2026-04-12")).size == 1
    expected = run_command("weights s.json")
    write_file("s.json", layout_with_weighting)
    expect run_command("weights s.json") == expected
  })
}
