// Reads sellers' listings from CSV.
import csv
import time { Date }
import ./rows { Name, each_row, name_in }
import ./screening { Cost, Fee, Won }

pub type Offer =
  | out_of_stock
  | impossible  // a price of zero, or one with more digits than an Int holds
  | in_stock(Cost)

// The names are in their plain form.
pub data Listing { date: Date, category: Name, product: Name, seller: Name, offer: Offer }

// The amounts stay text, since a listing that's out of stock often has none, or a word there.
data Row {
  date: Date,
  category: Text,
  product: Text,
  seller: Text,
  price: Text,
  shipping: Text,
  in_stock: Bool,
}

Row is csv.Csv

pub fn each_listing(text: Str, handle: fn(Listing)) {
  each_row<Row>(text, (row, line) => {
    offer = row.offer(line)
    Row { date, category, product, seller, .. } = take row
    handle(Listing {
      date,
      category: name_in(category, "category", line),
      product: name_in(product, "product", line),
      seller: name_in(seller, "seller", line),
      offer,
    })
  })
}

// The number in a cell that has only digits and commas.
spec fn amount_in(cell: Str) -> Int? {
  digits = cell.replace(",", "")
  if every byte in digits { '0' <= byte <= '9' } { parsed_int(digits) } else { none }
}

fn Row.offer(self, line: Int) -> Offer {
  claim if not @in_stock { succeeds and result is :out_of_stock }

  // A row that's in stock costs its price plus its shipping, and is refused if it lacks either.
  claim if @in_stock {
    if amount_in(@price) is some(price) and amount_in(@shipping) is some(shipping) {
      succeeds
        and if 1 <= price and price + shipping <= Int.max_value() {
          result is :in_stock(cost)
            and cost.delivered == price + shipping
            and cost.shipping == shipping
        } else {
          result is :impossible
        }
    } else {
      fails
    }
  }

  if not @in_stock { return :out_of_stock }
  price_digits = amount_digits(@price, "price", line)
  shipping_digits = amount_digits(@shipping, "shipping", line)
  if cost_of(price_digits, shipping_digits) is some(cost) { :in_stock(cost) } else { :impossible }
}

// Accepts 1290000 or 1,290,000, and returns the digits.
fn amount_digits(cell: Str, column: Str, line: Int) -> Text {
  digits = cell.replace(",", "")
  if digits.is_empty() or not digits.bytes.all(byte => byte.is_digit()) {
    fail csv.RecordError { column, line, message: "must be a whole number of won" }
  }

  digits
}

fn cost_of(price_digits: Str, shipping_digits: Str) -> Cost? {
  price = try Won.of(try price_digits.to_int())
  shipping = try Fee.of(try shipping_digits.to_int())
  Cost { delivered: try price.checked_add(shipping), shipping }
}
