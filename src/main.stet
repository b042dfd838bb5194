// The command line, and all access to files. The other modules only compute.
import cli
import io
import system
import ./catalog { Catalog }
import ./listings
import ./report

// Measures each category's price changes by comparing every product with itself.
//
// Listings are CSV files in UTF-8, with the columns date, category, product, seller, price,
// shipping and in_stock.
type Command =
  | prices(listings: Files)  // print each product's weekly price, and what was screened out

type Files = List<cli.File> where it.size > 0

Command is cli.Cli

// Holds the message for the user.
type Refusal { message: Text }

fn read_catalog(files: [cli.File]) -> Catalog {
  var catalog = Catalog.new()
  for file in files {
    text = io.read_text(file.path())
    listings.each_listing(text, listing => catalog.add(listing)) catch e {
      fail Refusal { message: "{file.text()}: {e}" }
    }
  }

  catalog
}

fn run(command: Command) {
  match command {
    :prices(files) => io.write_stdout(report.prices_csv(read_catalog(files)))
  }
}

fn main() -> u8 {
  command = cli.read<Command>("price-index") catch e { return cli.report(e) }
  run(command) catch e {
    message = match e {
      Refusal(refusal) => refusal.message
      io.Error(error) => "{error}"
    }

    return io.report(1, "price-index: {system.unquoted_line(message)}")
  }

  0
}
