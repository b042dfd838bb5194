// The command line, and all access to files. The other modules only compute.
import cli
import io
import json
import system
import time { Date }
import ./catalog { Catalog }
import ./closing { RefusedWeeks, Request }
import ./listings
import ./publication { Publication, keeps_published }
import ./report
import ./sales { Ledger }
import ./series { AtLeastTwo, Rules }

const korea_offset = 9h  // from UTC, all year round

// Only `publish` replaces a file, since `io.save_new` fails if there is one.
claim never uses files except [files.read, io.save_new, publish]

// Measures each category's price changes by comparing every product with itself.
//
// Listings are CSV files in UTF-8, with the columns date, category, product, seller, price,
// shipping and in_stock. Sales have the columns date, category, product and sales.
type Command =
  | init(series: cli.File, Init)  // create an empty series file
  | publish(series: cli.File, listings: Files, Publish)  // add the new weeks, and print them
  | show(series: cli.File, Show)  // print every published week
  | weights(series: cli.File)  // print the weights in each category's last published week
  | prices(listings: Files)  // print each product's weekly price, and what was screened out

type Files = List<cli.File> where it.size > 0

data Init {
  window: AtLeastTwo = 26,    // weeks in each fit
  min_links: AtLeastTwo = 5,  // leave a week blank if fewer products link it to earlier weeks
  weighted: Bool,             // weigh products by their sales, which publish then needs
}

data Publish {
  through: Date,          // the last day for which the listings are complete
  sales: List<cli.File>,  // the new weeks' sales, for a weighted series
  dry_run: Bool,          // print the new weeks without saving them
  allow_empty: Bool,      // close a week even if a category lacks listings, days or sales
  allow_thin: Bool,       // publish a week even if unsold products hold over half of its shares
  csv: Bool,              // print CSV, which has more detail
}

data Show {
  csv: Bool,  // print CSV, which has more detail
}

Command is cli.Cli

Publish is cli.Cli {
  through as "--through DATE"
  sales as "--sales FILE"
}

// Holds the message for the user.
type Refusal { message: Text }

fn read_catalog(files: [cli.File]) -> Catalog {
  var catalog = Catalog.new()
  for file in files {
    text = io.read_text(file.path())
    listings.each_listing(text, listing => catalog.add(listing)) catch e {
      fail Refusal { message: "{file.text()}: {e}" }
    }
  }

  catalog
}

fn read_ledger(files: [cli.File]) -> Ledger {
  var ledger = Ledger.new()
  for file in files {
    text = io.read_text(file.path())
    ledger.add_csv(text) catch e { fail Refusal { message: "{file.text()}: {e}" } }
  }

  ledger
}

fn encode(publication: Publication) -> List<u8> { "{json.encode(publication)}\n".into_bytes() }

fn decode(file: cli.File, saved: [u8]) -> Publication {
  publication = json.decode_saved<Publication>(saved) catch e {
    fail Refusal { message: "{file.text()} isn't a series file: {e}" }
  }

  if not publication.has_weeks_in_order() {
    fail Refusal { message: "{file.text()} is damaged: its weeks are out of order" }
  }

  publication
}

fn init(file: cli.File, options: Init) {
  rules = Rules { window: options.window, min_links: options.min_links, weighted: options.weighted }
  io.save_new(file.path(), encode(Publication.new(rules)))
}

fn publish(file: cli.File, listing_files: [cli.File], options: Publish) {
  claim if options.dry_run { io.update never called }
  claim never uses files except [files.read, io.update]

  // What's written out keeps every week that was read in.
  claim before encode(now) { last decode returned was and keeps_published(was, now) }

  // A week is closed only if some product was in stock, or the operator allows it.
  claim before series.Series.add_week(_, prices, _) {
    options.allow_empty
      or (last Catalog.products(week: prices.week) returned in_stock and not in_stock.is_empty())
  }

  // In a weighted series, the same goes for a sales row.
  claim before series.Series.add_week(_, prices, rules) {
    options.allow_empty
      or not rules.weighted
      or (last Ledger.sales(week: prices.week) returned sold and not sold.is_empty())
  }

  // And for each day that an earlier run had listings on.
  claim before series.Series.add_week(_, prices, _) {
    options.allow_empty or last closing.misses_day(week: prices.week) returned false
  }

  // A run that's refused writes out nothing, and prints no weeks.
  claim before encode(_) { last Publication.publish returned _ }
  claim if Publication.publish failed _ { print never called }

  if options.through > time.date(Clock.now() + korea_offset) {
    fail Refusal { message: "--through {options.through} is in the future" }
  }

  catalog = read_catalog(listing_files)

  // Nothing is printed until it's saved, or a week that someone has seen could still change.
  var printout = Printout {}
  if options.dry_run {
    var publication = decode(file, io.read(file.path()))
    printout = add_weeks(edit publication, catalog, options)
  } else {
    io.update(file.path(), contents => {
      saved = contents
        else fail Refusal { message: "{file.text()} is missing: create it with init" }
      var publication = decode(file, saved)
      printout = add_weeks(edit publication, catalog, options)
      encode(publication)
    })
  }

  for notice in printout.notices { io.print_error("price-index: {notice}") }
  print(printout.weeks)
}

data Printout { weeks: Text = "", notices: List<Text> = [] }

fn add_weeks(edit publication: Publication, catalog: Catalog, options: Publish) -> Printout {
  claim keeps_published(old publication, publication)
  claim if Publication.publish failed _ { fails }

  if not options.sales.is_empty() and not publication.rules.weighted {
    fail Refusal { message: "--sales needs a series that was created with --weighted" }
  }

  ledger = read_ledger(options.sales)
  earlier = copy publication
  Publish { through, allow_empty, allow_thin, .. } = options
  var notices = publication.publish(Request { catalog, ledger, through, allow_empty, allow_thin })
    .map(((category, notice)) => "{category}: {report.describe_notice(notice)}")
  added = report.weeks_since(earlier, publication)
  if added.is_empty() { notices.push("no new weeks") }
  Printout { weeks: format_weeks(added, options.csv), notices }
}

fn show(file: cli.File, options: Show) {
  publication = decode(file, io.read(file.path()))
  print(format_weeks(report.all_weeks(publication), options.csv))
}

fn show_weights(file: cli.File) {
  publication = decode(file, io.read(file.path()))
  if not publication.rules.weighted {
    fail Refusal { message: "{file.text()} has no weights: it wasn't created with --weighted" }
  }

  print(report.weights_csv(publication))
}

fn format_weeks(sections: [report.Section], as_csv: Bool) -> Text {
  if as_csv { report.index_csv(sections) } else { report.index_table(sections) }
}

// This ends the program quietly if the reader has gone, as after `| head`.
fn print(text: Str) { io.with_stdout(add => add(text)) }

fn run(command: Command) {
  match command {
    :init(file, options) => init(file, options)
    :publish(file, listing_files, options) => publish(file, listing_files, options)
    :show(file, options) => show(file, options)
    :weights(file) => show_weights(file)
    :prices(files) => print(report.prices_csv(read_catalog(files)))
  }
}

fn main() -> u8 {
  command = cli.read<Command>("price-index") catch e { return cli.report(e) }
  run(command) catch e {
    message = match e {
      Refusal(refusal) => refusal.message
      io.Error(error) => "{error}"
      RefusedWeeks(refused) => {
        for fault in report.describe_refused(refused.weeks) {
          io.print_error("price-index: {fault}")
        }

        "nothing was published: {report.advice_on(refused.weeks)}"
      }
    }

    return io.report(1, "price-index: {system.unquoted_line(message)}")
  }

  0
}
