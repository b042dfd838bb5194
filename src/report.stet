// Formats what the commands print.
import csv
import unicode
import ./catalog { Catalog, Quote }
import ./publication { Notice, Publication }
import ./series { Entry, Mover }

const movers_in_table = 3

// Sellers choose the names, so no cell may run as a formula in a spreadsheet.
fn new_sheet() -> csv.Writer { csv.Writer.for_people(',', line_ending: :lf) }

pub fn prices_csv(catalog: Catalog) -> Text {
  var sheet = new_sheet()
  sheet.write_row(["category", "week", "product", "price", "sellers", "screened_out"])
  for category in catalog.categories() {
    for week in catalog.weeks(category) {
      for reduced in catalog.products(category, week) {
        sheet.write_row([
          category,
          "{week}",
          reduced.product,
          reduced.price.map(price => "{price.won}") else "",
          "{reduced.price?.sellers else 0}",
          reduced.screened_out.map(describe_quote).join("; "),
        ])
      }
    }
  }

  sheet.take_text()
}

fn describe_quote(quote: Quote) -> Text {
  amount = quote.won.map(won => "{won}") else "an impossible price"
  "{amount} from {quote.seller} on {quote.date}"
}

// A week's results as they're printed. Whatever the week doesn't have is empty.
data Figures {
  index: Text = "",
  index_error: Text = "",
  change: Text = "",
  change_error: Text = "",
  movers: List<Mover> = [],
}

fn figures_of(entry: Entry) -> Figures {
  match entry.outcome {
    :blank => Figures {}
    :base => Figures { index: "100.00" }
    :linked(estimate) => {
      index = 100.0 * estimate.log_index.exp()
      ratio = 100.0 * estimate.log_change.exp()
      Figures {
        index: rounded(index),
        index_error: rounded(index * estimate.index_error),
        change: rounded(ratio - 100.0),
        change_error: rounded(ratio * estimate.change_error),
        movers: estimate.movers,
      }
    }
  }
}

// Never gives a negative zero.
fn rounded(number: F64) -> Text {
  text = number.to_fixed(2)
  if text == "-0.00" { "0.00" } else { text }
}

fn describe_movers(movers: [Mover]) -> Text {
  movers
    .map(mover => {
      sign = if mover.points < 0.0 { "-" } else { "+" }
      "{mover.product} ({sign}{mover.points.abs().to_fixed(3)})"
    })
    .join("; ")
}

// Returns the weeks that `earlier` doesn't have, by category.
fn weeks_since(earlier: Publication, now: Publication) -> List<(Text, List<Entry>)> {
  now.category_names()
    .map(name => (name, copy now.entries(name)[earlier.entries(name).size..]))
    .filter(((_, entries)) => not entries.is_empty())
}

pub fn index_table(earlier: Publication, now: Publication) -> Text {
  weeks_since(earlier, now)
    .map(((category, entries)) => category_table(category, entries))
    .join("\n")
}

fn category_table(category: Str, entries: [Entry]) -> Text {
  var rows: List<List<Text>> = [[category, "index", "±", "change %", "±", "links", "moved most by"]]
  for entry in entries {
    figures = figures_of(entry)
    remark: Text = match entry.outcome {
      :base => "(base week)"
      :blank => "(too few links)"
      :linked(_) => describe_movers(figures.movers.first_items(movers_in_table))
    }

    rows.push([
      "{entry.week}",
      figures.index,
      figures.index_error,
      figures.change,
      figures.change_error,
      "{entry.links}",
      remark,
    ])
  }

  unicode.format_table(rows, [:left, :right, :right, :right, :right, :right])
}

pub fn describe_notice(notice: Notice) -> Text {
  match notice {
    :already_added(weeks) =>
      "ignored the listings for {weeks.with_noun("closed week", "closed weeks")}"
    :unfinished(weeks) =>
      "left {weeks.with_noun("unfinished week", "unfinished weeks")} for a later run"
    :screened_out(listings) => "screened out {listings.with_noun("listing", "listings")}"
    :no_listings_after(week) => "no listings after the week of {week}, so later weeks wait"
    :no_base => "not started, since no two weeks share enough products yet"
    :broken => "no week with an index is left in the window, so it needs a new series"
  }
}
