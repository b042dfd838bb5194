import unicode
import ./helpers { week }

const header = "date,category,product,sales\n"

fn ledger_of(files: [Str]) -> Ledger {
  var ledger = Ledger.new()
  for rows in files { ledger.add_csv(header + rows) }
  ledger
}

// Returns a laptop's sales in the first week, given its amounts from Monday on.
fn sales_from(amounts: [Str]) -> Sales? {
  rows =
    List.filled_by(amounts.size, at => "2021-01-{(4 + at).zero_pad(2)},laptops,a,{amounts[at]}")
  ledger_of([rows.join("\n")]).sales("laptops", week(0)).get("a")
}

expect sales_from([]) is none
expect sales_from(["0"]) == 0
expect sales_from(["500", "500"]) == 1000
expect sales_from([`"-500,000"`, `"2,500,000"`]) == 2_000_000
expect sales_from(["300", "-400"]) == 0
expect sales_from(["-9223372036854775808", "9223372036854775807", "2"]) == 1

test "a week runs to Sunday, and its sum may be beyond 64 bits" {
  expect sales_from(["9223372036854775807"; 8]) == Sales(7 * i128(Int.max_value()))
}

test "an amount that isn't whole won, or is beyond 64 bits, is refused with its place" {
  amount =
    each("", "-", "+5", "--5", "5-", "12.5", "12o0", "9223372036854775808", "-9223372036854775809")
  expect sales_from(["1", amount]) fails csv.RecordError { column: "sales", line: 3, .. }
}

test "other damage is refused too" {
  expect ledger_of(["2021-02-30,a,b,1"]) fails csv.RecordError { column: "date", .. }
  expect ledger_of(["2021-02-03,,b,1"]) fails csv.RecordError { column: "category", .. }
  expect ledger_of(["2021-02-03,a,\u{a0},1"]) fails csv.RecordError { column: "product", .. }
  expect ledger_of(["2021-02-03,a,b"]) fails csv.ParseError { line: 2, .. }
  var ledger = Ledger.new()
  expect ledger.add_csv("date,category,product\n") fails csv.RecordError { column: "sales", .. }
}

test "rows for one product and date count once if they agree, however its name is spelled" {
  first = "2021-01-04,노트북,그램 14,1000\n2021-01-04,모니터,그램 14,7\n"
  again = "2021-01-04,노트북\u{a0},{unicode.nfd("그램  14")},"
  expect ledger_of([first, again + `"1,000"`]).sales("노트북", week(0)).get("그램 14") == 1000
  expect ledger_of([first, again + "1001"]) fails csv.RecordError { line: 2, .. }
  expect ledger_of([first + again + "0"]) fails csv.RecordError { line: 4, .. }
}

test "a spreadsheet's export is read by its column names" {
  var ledger = Ledger.new()
  ledger.add_csv("\u{feff}Sales, Product,units,Category,Date\r\n,,,,\r\n 90 ,a,3,b,2021-01-17\r\n")
  expect ledger.categories() == ["b"] and ledger.weeks("b") == [week(1)]
  expect ledger.sales("b", week(1)).get("a") == 90
}
