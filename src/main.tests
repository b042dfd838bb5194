// These tests run the real main on a simulated machine.
import server/scenarios { CommandResult, run_command, write_file }

fn with_tool(scene: fn()) { scenarios.run(main, autostart: false, scene) }

fn write_listings(name: Str, rows: [Str]) {
  write_file(name, "date,category,product,seller,price,shipping,in_stock\n" + rows.join("\n"))
}

fn refused(message: Str) -> CommandResult {
  CommandResult { exit_code: 1, stderr: "price-index: {message}\n" }
}

test "prices shows each product's weekly price and what was screened out" with scenarios {
  with_tool(() => {
    write_listings("one.csv", [
      "2021-01-04,laptops,gram,a,1000000,3000,yes",
      "2021-01-05,laptops,gram,b,1005000,0,yes",
      "2021-01-05,laptops,=1+1,a,0,3000,yes",
    ])
    write_listings("two.csv", [
      "2021-01-06,laptops,gram,c,100000,0,yes",
      "2021-01-06,laptops,gram,d,700000,0,no",
    ])
    expect run_command("prices one.csv two.csv").stdout.lines() == [
      "category,week,product,price,sellers,screened_out",
      `"laptops","2021-01-04","'=1+1","","0","an impossible price from a on 2021-01-05"`,
      "laptops,2021-01-04,gram,1004000,2,100000 from c on 2021-01-06",
    ]
  })
}

test "listings that can't be read are refused, with the place" with scenarios {
  with_tool(() => {
    write_listings("bad.csv", ["2021-01-04,laptops,gram,a,1o00,0,yes"])
    expect run_command("prices bad.csv")
      == refused("bad.csv: price: must be a whole number of won, on line 2")
    expect run_command("prices none.csv") == refused(`"none.csv": no such file or folder`)
    expect run_command("prices").exit_code == 2
  })
}
