const header = "date,category,product,seller,price,shipping,in_stock\n"

fn read_all(text: Str) -> List<Listing> {
  var found = List<Listing>()
  each_listing(text, listing => found.push(listing))
  found
}

fn offer_of(cells: Str) -> Offer {
  read_all("{header}2026-01-05,laptops,gram,shop,{cells}")[0].offer
}

expect offer_of("1290000,2500,yes") == :in_stock(Cost { delivered: 1_292_500, shipping: 2500 })
expect offer_of(`"1,290,000",0,1`) == :in_stock(Cost { delivered: 1_290_000, shipping: 0 })
expect offer_of("1290000,2500,no") == :out_of_stock
expect offer_of("품절,,N") == :out_of_stock
expect offer_of("0,2500,yes") == :impossible
expect offer_of("99999999999999999999,0,yes") == :impossible
expect offer_of("9223372036854775807,1,yes") == :impossible

test "an amount that isn't whole won is refused, with its place" {
  amount = each("", "-5", "12.5", "12o0", "free")
  expect offer_of("{amount},0,yes") fails csv.RecordError { column: "price", line: 2, .. }
  expect offer_of("900,{amount},yes") fails csv.RecordError { column: "shipping", line: 2, .. }
}

test "other damage is refused too" {
  expect offer_of("900,0,") fails csv.RecordError { column: "in_stock", .. }
  expect offer_of("900,0") fails csv.ParseError { line: 2, .. }
  expect read_all("") fails csv.RecordError { column: "date", .. }
  expect read_all("{header}2026-02-30,a,b,c,1,0,y") fails csv.RecordError { column: "date", .. }
  expect read_all("{header}2026-02-03,a, ,c,1,0,y") fails csv.RecordError { column: "product", .. }
}

test "a name that's only spaces is refused, whichever spaces they are" {
  name = each("", " ", "\u{a0}", "\u{3000}\t\u{2003}")
  expect read_all("{header}2026-02-03,a,b,{name},1,0,y") fails csv.RecordError {
    column: "seller",
    line: 2,
    ..,
  }
}

test "a spreadsheet's export is read by its column names" {
  text = "\u{feff}Seller, Product,url,Category,Date,In_Stock,Shipping,Price\r\n,,,,,,,\r\n"
    + "용산몰, 그램 14 ,x,노트북,2026-01-07,TRUE,3000,990000\r\n"
  [listing] = read_all(text) else panic("expected one listing")
  expect "{listing.date}|{listing.category}|{listing.product}|{listing.seller}"
    == "2026-01-07|노트북|그램 14|용산몰"
  expect listing.offer == :in_stock(Cost { delivered: 993_000, shipping: 3000 })
}
