// Reads sellers' listings from CSV.
import csv
import time { Date }
import ./names { plain_form }
import ./screening { Cost, Fee, Won }

pub type Name = Text where not it.is_empty()

pub type Offer =
  | out_of_stock
  | impossible  // a price of zero, or one with more digits than an Int holds
  | in_stock(Cost)

// The names are in their plain form.
pub data Listing { date: Date, category: Name, product: Name, seller: Name, offer: Offer }

// The amounts stay text, since a listing that's out of stock often has none, or a word there.
data Row {
  date: Date,
  category: Text,
  product: Text,
  seller: Text,
  price: Text,
  shipping: Text,
  in_stock: Bool,
}

Row is csv.Csv

pub fn each_listing(text: Str, handle: fn(Listing)) {
  var reader = csv.named_reader(text, ',')
  reader.rename_columns(name => name.trim().lower_ascii())
  for column in csv.column_names<Row>() {
    if not reader.names.has(column) {
      fail csv.RecordError { column, line: 1, message: "this column is missing" }
    }
  }

  while reader.next() {
    // Spreadsheets save a blank row as a line of commas.
    if reader.row.all(cell => cell.is_blank()) { continue }
    row = reader.decode<Row>(csv.RecordOptions { trim_cells: true })
    offer = row.offer(reader.line)
    Row { date, category, product, seller, .. } = take row
    handle(Listing {
      date,
      category: name_in(category, "category", reader.line),
      product: name_in(product, "product", reader.line),
      seller: name_in(seller, "seller", reader.line),
      offer,
    })
  }
}

fn name_in(take cell: Text, column: Str, line: Int) -> Name {
  Name.of(plain_form(cell)) else fail csv.RecordError { column, line, message: "can't be blank" }
}

// The number in a cell that has only digits and commas.
spec fn amount_in(cell: Str) -> Int? {
  digits = cell.replace(",", "")
  if every byte in digits { '0' <= byte <= '9' } { parsed_int(digits) } else { none }
}

fn Row.offer(self, line: Int) -> Offer {
  claim if not @in_stock { succeeds and result is :out_of_stock }

  // A row that's in stock costs its price plus its shipping, and is refused if it lacks either.
  claim if @in_stock {
    if amount_in(@price) is some(price) and amount_in(@shipping) is some(shipping) {
      succeeds
        and if 1 <= price and price + shipping <= Int.max_value() {
          result is :in_stock(cost)
            and cost.delivered == price + shipping
            and cost.shipping == shipping
        } else {
          result is :impossible
        }
    } else {
      fails
    }
  }

  if not @in_stock { return :out_of_stock }
  price_digits = amount_digits(@price, "price", line)
  shipping_digits = amount_digits(@shipping, "shipping", line)
  if cost_of(price_digits, shipping_digits) is some(cost) { :in_stock(cost) } else { :impossible }
}

// Accepts 1290000 or 1,290,000, and returns the digits.
fn amount_digits(cell: Str, column: Str, line: Int) -> Text {
  digits = cell.replace(",", "")
  if digits.is_empty() or not digits.bytes.all(byte => byte.is_digit()) {
    fail csv.RecordError { column, line, message: "must be a whole number of won" }
  }

  digits
}

fn cost_of(price_digits: Str, shipping_digits: Str) -> Cost? {
  price = try Won.of(try price_digits.to_int())
  shipping = try Fee.of(try shipping_digits.to_int())
  Cost { delivered: try price.checked_add(shipping), shipping }
}
