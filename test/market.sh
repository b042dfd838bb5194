#!/bin/sh
set -eu
# Runs the built program on three years of a made-up market, whose true index is known. Every
# product gets 0.5% cheaper each week and lasts 30 weeks, while new models get dearer. One listing
# in 200 has an extra zero, and one in 10 is out of stock at half price. The series is published
# both unweighted and weighted by sales.
on_sale=${PRODUCTS_ON_SALE:-900}

python3 - "$on_sale" <<'END'
import datetime, random, sys

random.seed(1)
launches = int(sys.argv[1]) // 30
for year in range(3):
    with open(f"year{year}.csv", "w", encoding="utf-8") as out, \
            open(f"sales{year}.csv", "w", encoding="utf-8") as sales:
        out.write("date,category,product,seller,price,shipping,in_stock\n")
        sales.write("date,category,product,sales\n")
        for week in range(52 * year, 52 * year + 52):
            date = datetime.date(2021, 1, 4) + datetime.timedelta(weeks=week)
            for product in range(week * launches, (week + 30) * launches):
                sales.write(f"{date},노트북,모델{product},{50_000_000 // (5 + product % 29) + week}\n")
                for seller in range(1 + product % 9):
                    price = 900_000 * 1.01 ** (product // launches) * 0.995 ** week
                    price *= random.uniform(0.97, 1.03)
                    in_stock = random.random() > 0.1
                    if not in_stock:
                        price /= 2
                    if random.random() < 0.005:
                        price *= 10
                    out.write(f"{date},노트북,모델{product},s{seller},{price - 3000:.0f},3000,{in_stock}\n")
END

"$PROGRAM" init once.json
"$PROGRAM" publish once.json year0.csv year1.csv year2.csv --through 2023-12-31 --csv > once.csv

"$PROGRAM" init yearly.json
for year in 0 1 2; do
  "$PROGRAM" publish yearly.json "year$year.csv" --through 2023-12-31 > /dev/null
done

"$PROGRAM" init weighted.json --weighted
"$PROGRAM" publish weighted.json year0.csv year1.csv year2.csv --through 2023-12-31 --csv \
  --sales sales0.csv --sales sales1.csv --sales sales2.csv > weighted.csv

"$PROGRAM" init weighted-yearly.json --weighted
for year in 0 1 2; do
  "$PROGRAM" publish weighted-yearly.json "year$year.csv" --sales "sales$year.csv" \
    --through 2023-12-31 > /dev/null
done

# Saving and loading between runs loses nothing, down to the last bit.
cmp once.json yearly.json
cmp weighted.json weighted-yearly.json

python3 - <<'END'
import csv

# Unequal weights average the noise out less well.
for name, most_error in [("once.csv", 0.15), ("weighted.csv", 0.2)]:
    weeks = list(csv.DictReader(open(name, encoding="utf-8")))
    assert len(weeks) == 156, len(weeks)
    for number, week in enumerate(weeks[1:], 1):
        error = float(week["index_error"])
        assert error < most_error, week
        assert abs(float(week["index"]) - 100 * 0.995 ** number) < 4 * error, week
END
