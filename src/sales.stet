// Reads what shoppers spent from CSV, and adds it up by product and week.
import csv
import error
import time { Date }
import ./rows { each_row, name_in }

// What a product sold in a week, in won. Each day's amount fits in 64 bits, but their sum may not.
pub type Sales = i128 where 0 <= it <= 7 * 0x7fff_ffff_ffff_ffff

data Row { date: Date, category: Text, product: Text, sales: Text }

Row is csv.Csv

// A product's amount for each day from Monday on, or none where it has no row.
type Days = [Int?; 7]

// The names are in their plain form.
pub type Ledger {
  amounts: Map<Text, Map<Date, Map<Text, Days>>> = Map(),  // by category, week and then product
}

pub fn Ledger.new() -> Ledger { Ledger {} }

// Exports overlap, so a row may repeat one that was read before, but mustn't contradict it.
pub fn Ledger.add_csv(edit self, text: Str) {
  each_row<Row>(text, (row, line) => {
    Row { date, category, product, sales } = take row
    amount = amount_in(sales, line)
    edit by_week = @amounts.get_or_insert(name_in(category, "category", line), Map())
    edit by_product = by_week.get_or_insert(date.monday(), Map())
    edit days = by_product.get_or_insert(name_in(product, "product", line), [none; 7])
    edit day = days[date.weekday() - 1]
    if day is some(earlier) and earlier != amount {
      message: error.Sentence = "differs from an earlier row for this product and date"
      fail csv.RecordError { column: "sales", line, message }
    }

    day = amount
  })
}

// Accepts 1290000 or 1,290,000, with a minus sign for a refund.
fn amount_in(cell: Str, line: Int) -> Int {
  number = cell.replace(",", "")
  if not number.starts_with("+") and number.to_int() is some(amount) { return amount }
  message: error.Sentence = "must be a whole number of won that fits in 64 bits"
  fail csv.RecordError { column: "sales", line, message }
}

pub fn Ledger.categories(self) -> List<Text> { @amounts.keys() }

// Returns the weeks in which the category has any row.
pub fn Ledger.weeks(self, category: Str) -> List<Date> {
  by_week = @amounts.get(category) else return []
  by_week.keys()
}

// Returns the week's sales of each product that has a row in it.
pub fn Ledger.sales(self, category: Str, week: Date) -> Map<Text, Sales> {
  var totals = Map<Text, Sales>()
  by_product = @amounts.get(category)?.get(week) else return totals
  for product, days in by_product { totals[product] = total_of(days) }
  totals
}

// Refunds can outweigh a week's sales, which then count as 0.
fn total_of(days: Days) -> Sales { max(days.sum(amount => i128(amount else 0)), 0) }
