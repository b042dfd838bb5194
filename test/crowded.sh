#!/bin/sh
set -eu
# A feed can file a great many listings under one name. Here a million share a product and a week,
# half from one seller, and a third have an extra zero. Screening them takes a few seconds.
python3 - > crowded.csv <<'END'
print("date,category,product,seller,price,shipping,in_stock")
for at in range(500_001):
    price = (1_000_000 + at) * (10 if at % 3 == 0 else 1)
    print(f"2021-01-04,노트북,기타,big,{price},0,yes")
    print(f"2021-01-04,노트북,기타,s{at},{price},0,yes")
END

"$PROGRAM" init index.json
(ulimit -t 20; "$PROGRAM" publish index.json crowded.csv --through 2021-01-10 2> notices)
grep -q "screened out 333,334 listings" notices
