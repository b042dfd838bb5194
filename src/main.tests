// These tests run the real main on a simulated machine. They cover the command line and its files,
// and end_to_end/ has those of the index's rules.
import server/scenarios { run_command, wait }
import ./end_to_end/scenes {
  columns_in, csv_lines, output_of, published, refused, row, steady_rows, weekly, with_series,
  write_listings,
}

pub fn with_tool(scene: fn()) { scenarios.run(main, autostart: false, scene) }

test "prices shows each product's weekly price and what was screened out" with scenarios {
  with_tool(() => {
    write_listings("one.csv", [
      "2021-01-04,laptops,gram,a,1000000,3000,yes",
      "2021-01-05,laptops,gram,b,1005000,0,yes",
      "2021-01-05,laptops,=1+1,a,0,3000,yes",
    ])
    write_listings("two.csv", [
      "2021-01-06,laptops,gram,c,100000,0,yes",
      "2021-01-06,laptops,gram,d,700000,0,no",
    ])
    expect run_command("prices one.csv two.csv").stdout.lines() == [
      "category,week,product,price,sellers,screened_out",
      `"laptops","2021-01-04","'=1+1","","0","an impossible price from a on 2021-01-05"`,
      "laptops,2021-01-04,gram,1004000,2,100000 from c on 2021-01-06",
    ]
  })
}

test "prices gives each seller one vote, and no price where two are a zero apart" with scenarios {
  with_tool(() => {
    write_listings("l.csv", [
      "2026-01-05,laptops,gram,a,1000000,3000,yes",
      `2026-01-06,laptops,gram,a,"1,000,000",3000,Y`,
      "2026-01-07,laptops,gram,a,900000,3000,yes",
      "2026-01-11,laptops,gram,b,1005001,0,yes",
      "2026-01-07,laptops,gram,c,100000,0,yes",
      "2026-01-07,laptops,gram,d,700000,0,no",
      "2026-01-05,laptops,book,a,800000,0,yes",
      "2026-01-06,laptops,book,b,8000000,0,yes",
      "2026-01-12,laptops,gram,a,990000,3000,yes",
      "2026-01-12,laptops,gram,b,0,0,yes",
      "2026-01-12,laptops,book,a,,,no",
    ])
    expect csv_lines(output_of("prices l.csv")) == [
      "laptops,2026-01-05,book,,0,800000 from a on 2026-01-05; 8000000 from b on 2026-01-06",
      "laptops,2026-01-05,gram,1004000,2,100000 from c on 2026-01-07",
      "laptops,2026-01-12,gram,993000,1,an impossible price from b on 2026-01-12",
    ]
  })
}

test "listings that can't be read are refused, with the place" with scenarios {
  with_tool(() => {
    write_listings("bad.csv", ["2021-01-04,laptops,gram,a,1o00,0,yes"])
    expect run_command("prices bad.csv")
      == refused("bad.csv: price: must be a whole number of won, on line 2")
    expect run_command("prices none.csv") == refused(`"none.csv": no such file or folder`)
    expect run_command("prices").exit_code == 2
  })
}

test "--through may be today in Korea, and no later" with scenarios {
  with_series(() => {
    // The clock starts at 18:00 on 1 March in Korea.
    tomorrow = "publish index.json first.csv --through 2027-03-02"
    wait(5h + 50m)
    expect run_command(tomorrow) == refused("--through 2027-03-02 is in the future")
    wait(10m)
    expect run_command(tomorrow).exit_code == 0
  })
}

test "publish says why weeks are waiting, and when a series has broken" with scenarios {
  with_series(() => {
    expect run_command("publish index.json first.csv --through 2021-01-16").stderr.lines() == [
      "price-index: laptops: left 1 unfinished week for a later run: give its listings again",
      "price-index: laptops: not started, since no two weeks share enough products yet",
      "price-index: no new weeks",
    ]

    write_listings("late.csv", [
      "2021-01-11,laptops,gram,a,810,0,yes", "2021-01-11,laptops,book,a,2000,0,yes",
      "2021-07-05,laptops,gram,a,810,0,yes",
    ])
    late = run_command("publish index.json late.csv --through 2021-07-18 --allow-empty")
    expect late.stderr.lines() == [
      "price-index: laptops: no listings after the week of 2021-07-05, so later weeks wait",
      "price-index: laptops: no week with an index is left in the window, so it needs a new series",
    ]
  })
}

test "a fall too small to show is printed as 0.00, with no sign" with scenarios {
  rows = [
    row(0, "a", "s", 1_000_000, 0),
    row(0, "b", "s", 500, 0),
    row(1, "a", "s", 999_990, 0),
    row(1, "b", "s", 500, 0),
  ]
  with_tool(() => {
    expect columns_in(published(rows, weekly), ["change_percent"]) == ["", "0.00"]
  })
}

test "a window or a link count below two is refused" with scenarios {
  with_tool(() => {
    expect run_command("init index.json --window 1").exit_code == 2
    expect run_command("init index.json --min-links 1").exit_code == 2
  })
}

// A notice escapes these codes too, but lets a category's color codes and line feeds through.
test "the table and the CSV replace the control codes in a name" with scenarios {
  name = "x\u{1b}[2J\u{7}"
  command = each("prices all.csv", "show index.json", "show index.json --csv")
  rows = steady_rows(2) + [
    row(0, "{name} moved", name, 1000, 0),
    row(1, "{name} moved", name, 900, 0),
    row(1, "{name} moved", name, 0, 0),
    row(0, "{name} jumped", name, 1000, 0),
    row(1, "{name} jumped", name, 100, 0),
  ]
  listed = rows.map(line => line.replace("laptops", name))
  with_tool(() => {
    write_listings("all.csv", listed)
    expect run_command("init index.json").exit_code == 0
    run = run_command("publish index.json all.csv --through 2021-01-17")
    printed = run_command(command).stdout
    expect printed.contains("x\u{fffd}[2J\u{fffd} moved")
    expect (printed + run.stderr).bytes.all(byte => byte >= ' ' or byte == '\n')
  })
}
