// Formats what the commands print.
import csv
import ./catalog { Catalog, Quote }

// Sellers choose the names, so no cell may run as a formula in a spreadsheet.
fn new_sheet() -> csv.Writer { csv.Writer.for_people(',', line_ending: :lf) }

pub fn prices_csv(catalog: Catalog) -> Text {
  var sheet = new_sheet()
  sheet.write_row(["category", "week", "product", "price", "sellers", "screened_out"])
  for category in catalog.categories() {
    for week in catalog.weeks(category) {
      for reduced in catalog.products(category, week) {
        sheet.write_row([
          category,
          "{week}",
          reduced.product,
          reduced.price.map(price => "{price.won}") else "",
          "{reduced.price?.sellers else 0}",
          reduced.screened_out.map(describe_quote).join("; "),
        ])
      }
    }
  }

  sheet.take_text()
}

fn describe_quote(quote: Quote) -> Text {
  amount = quote.won.map(won => "{won}") else "an impossible price"
  "{amount} from {quote.seller} on {quote.date}"
}
