// Formats what the commands print.
import csv
import printf
import unicode
import ./catalog { Catalog, Quote }
import ./closing { Fault, RefusedWeek }
import ./movers { Mover }
import ./notices { Notice }
import ./publication { Publication }
import ./series { Entry }
import ./weights { Weight, parts_per_won }

const movers_in_table = 3

// Sellers choose the names, so no cell may run as a formula in a spreadsheet.
fn new_sheet() -> csv.Writer { csv.Writer.for_people(',', line_ending: :lf) }

// Nor may a cell hold control codes, since the CSV is often printed to a terminal.
fn write_cells(edit sheet: csv.Writer, cells: [Str]) {
  sheet.write_row(cells.map(cell => printf.replace_control_chars(cell)))
}

pub fn prices_csv(catalog: Catalog) -> Text {
  var sheet = new_sheet()
  sheet.write_row(["category", "week", "product", "price", "sellers", "screened_out"])
  for category in catalog.categories() {
    for week in catalog.weeks(category) {
      for reduced in catalog.products(category, week) {
        write_cells(edit sheet, [
          category,
          "{week}",
          reduced.product,
          reduced.price.map(price => "{price.won}") else "",
          "{reduced.price?.sellers else 0}",
          reduced.screened_out.map(describe_quote).join("; "),
        ])
      }
    }
  }

  sheet.take_text()
}

fn describe_quote(quote: Quote) -> Text {
  amount = quote.cost.map(cost => "{cost.delivered}") else "an impossible price"
  "{amount} from {quote.seller} on {quote.date}"
}

// A week's results as they're printed. Whatever the week doesn't have is empty.
data Figures {
  index: Text = "",
  index_error: Text = "",
  since: Text = "",
  change: Text = "",
  change_error: Text = "",
  movers: List<Mover> = [],
}

fn figures_of(entry: Entry) -> Figures {
  match entry.outcome {
    :blank => Figures {}
    :base => Figures { index: "100.00" }
    :linked(estimate) => {
      index = 100.0 * estimate.log_index.exp()
      ratio = 100.0 * estimate.log_change.exp()
      Figures {
        index: rounded(index),
        index_error: rounded(index * estimate.index_error),
        since: "{estimate.since}",
        change: rounded(ratio - 100.0),
        change_error: rounded(ratio * estimate.change_error),
        movers: estimate.movers,
      }
    }
  }
}

// Never gives a negative zero.
fn rounded(number: F64) -> Text {
  text = number.to_fixed(2)
  if text == "-0.00" { "0.00" } else { text }
}

fn describe_movers(movers: [Mover]) -> Text {
  movers
    .map(mover => {
      sign = if mover.points < 0.0 { "-" } else { "+" }
      "{mover.product} ({sign}{mover.points.abs().to_fixed(3)})"
    })
    .join("; ")
}

// The weeks to print for one category.
pub data Section { category: Text, entries: List<Entry> }

pub fn all_weeks(publication: Publication) -> List<Section> {
  // Every published week is there, as it was saved.
  claim every section in result {
    identical(section.entries[..], publication.entries(section.category))
  }

  claim every category: Text {
    publication.entries(category).is_empty() or result.any(section => section.category == category)
  }

  publication.category_names()
    .map(category => Section { category, entries: publication.entries(category) })
}

// Returns the weeks that `earlier` doesn't have.
pub fn weeks_since(earlier: Publication, now: Publication) -> List<Section> {
  var sections = all_weeks(now)
  for edit section in sections {
    section.entries.remove_range(0, earlier.entries(section.category).size)
  }

  sections.filter(section => not section.entries.is_empty())
}

pub fn index_csv(sections: [Section]) -> Text {
  var sheet = new_sheet()
  sheet.write_row([
    "category", "week", "index", "index_error", "since", "change_percent", "change_error",
    "products", "links", "movers", "set_aside",
  ])
  for section in sections {
    for entry in section.entries {
      figures = figures_of(entry)
      write_cells(edit sheet, [
        section.category,
        "{entry.week}",
        figures.index,
        figures.index_error,
        figures.since,
        figures.change,
        figures.change_error,
        "{entry.products}",
        "{entry.links}",
        describe_movers(figures.movers),
        entry.jumped.join("; "),
      ])
    }
  }

  sheet.take_text()
}

pub fn index_table(sections: [Section]) -> Text {
  sections.map(section => category_table(section.category, section.entries)).join("\n")
}

fn category_table(category: Str, entries: [Entry]) -> Text {
  var rows: List<List<Text>> = [[category, "index", "±", "change %", "±", "links", "moved most by"]]
  for entry in entries {
    figures = figures_of(entry)
    remark: Text = match entry.outcome {
      :base => "(base week)"
      :blank => "(too few links)"
      :linked(_) => describe_movers(figures.movers.first_items(movers_in_table))
    }

    rows.push([
      "{entry.week}",
      figures.index,
      figures.index_error,
      figures.change,
      figures.change_error,
      "{entry.links}",
      remark,
    ])
  }

  unicode.format_table(rows, [:left, :right, :right, :right, :right, :right])
}

pub fn weights_csv(publication: Publication) -> Text {
  var sheet = new_sheet()
  sheet.write_row(["category", "week", "product", "weight", "share"])
  for category in publication.category_names() {
    last = publication.entries(category).last() else panic("the category has a published week")
    products = publication.last_weights(category)
    total = products.sum(each => i128(each.capped))
    for each in products.sorted_by(each => (-percent(each.capped, total).units, each.product[..])) {
      write_cells(edit sheet, [
        category,
        "{last.week}",
        each.product,
        "{each.weight / parts_per_won}",
        "{percent(each.capped, total)}",
      ])
    }
  }

  sheet.take_text()
}

type Percent = Decimal(2)

fn percent(part: Weight, whole: Weight) -> Percent {
  hundredths = part.mul_div(10_000, whole, :half_up) else panic("the whole weighs something")
  Percent.units(Int(hundredths))
}

pub fn describe_notice(notice: Notice) -> Text {
  match notice {
    :already_added(weeks) =>
      "ignored the listings for {weeks.with_noun("closed week", "closed weeks")}"
    :unfinished(weeks) => {
      left = weeks.with_noun("unfinished week", "unfinished weeks")
      "left {left} for a later run: give {if weeks == 1 { "its" } else { "their" }} listings again"
    }
    :screened_out(listings) => "screened out {listings.with_noun("listing", "listings")}"
    :jumped(prices) => "set aside {prices.with_noun("price", "prices")} that jumped"
    :no_price(products) =>
      "ignored the sales of {products.with_noun("product", "products")} with no price that week"
    :no_listings_after(week) => "no listings after the week of {week}, so later weeks wait"
    :no_base => "not started, since no two weeks share enough products yet"
    :broken => "no week with an index is left in the window, so it needs a new series"
  }
}

// The weeks that lack something come first.
pub fn describe_refused(refused: [RefusedWeek]) -> List<Text> {
  refused
    .sorted_by(each => each.fault is :thin_sales)
    .map(each => "{each.category}: {describe_fault(each.fault)} in the week of {each.week}")
}

table describe_fault(fault: Fault) -> Str {
  :nothing_in_stock => "no listing is in stock"
  :missing_day      => "a day that an earlier run had listings for has none"
  :no_sales_row     => "there's no sales row"
  :thin_sales       => "products with no sales hold over half of the shares"
}

pub fn advice_on(refused: [RefusedWeek]) -> Text {
  faults = Fault.all.filter(fault => refused.any(each => each.fault == fault))
  missing = faults.filter_map(missing_input)
  var advice = List<Text>()
  if not missing.is_empty() {
    advice.push("add the missing {missing.join(" and ")}, or use --allow-empty")
  }

  if faults.has(:thin_sales) {
    advice.push(
      "sales this thin make the index climb, so start an unweighted series, or use --allow-thin"
    )
  }

  advice.join("; ")
}

table missing_input(fault: Fault) -> Str? {
  :nothing_in_stock => "listings"
  :missing_day      => "days"
  :no_sales_row     => "sales"
  :thin_sales       => none
}
