#!/usr/bin/env python3
# Compares the built program with a plain model of a weighted series. The model fits every product
# and week effect in exact fractions, so it's right even when sales are 10^19 times apart.
import csv, datetime, math, os, random, subprocess
from fractions import Fraction

WEEKS = 8


def date_in(week, day=0):
    return str(datetime.date(2021, 1, 4) + datetime.timedelta(weeks=week, days=day))


def weights_in(prices, sales, window):
    weights = {}
    for product in prices:
        priced = [week for week in window if week in prices[product]]
        counted = priced
        if window[0] not in priced:
            # A week's own sales never change its index, so the newest can't start the count.
            sold = [week for week in priced if week != window[-1] and sum(sales[product][week]) > 0]
            counted = [week for week in priced if sold and week >= sold[0]]
        older = counted[: (len(counted) + 1) // 2]
        total = sum(max(sum(sales[product][week]), 0) for week in older)
        if len(priced) >= 2 and total > 0:
            weights[product] = Fraction(total, len(older))
    return weights


# A price is from 1,000 to 2,000 won, or has an extra zero. Only two of the same kind are comparable.
def are_comparable(one, other):
    return (one > 2000) == (other > 2000)


# Returns the log of the level that a product counts at in each week from the base on.
def levels_of(own, base, size):
    levels = {}
    for now in sorted(week for week in own if week >= base):
        earlier = [week for week in levels if week > now - size]
        alike = [week for week in earlier if are_comparable(own[week], own[now])]
        if alike:
            levels[now] = levels[alike[-1]] + math.log(own[now] / own[alike[-1]])
        else:
            levels[now] = levels[earlier[-1]] if earlier else math.log(own[now])
    return levels


def cap_of(links, n):
    rising = sorted(links)
    candidates = [sum(rising[: len(rising) - cut]) / (n - cut) for cut in range(n)]
    return max(cap for cap in candidates if n * cap <= sum(min(link, cap) for link in links))


def reached(seen, now, fewest):
    weeks = {now}
    for _ in range(WEEKS):
        joining = [own for own in seen.values() if own & weeks]
        weeks |= {week for week in range(now) if sum(week in own for own in joining) >= fewest}
    return weeks


def solve(matrix, targets):
    rows = [row + [target] for row, target in zip(matrix, targets)]
    for at in range(len(rows)):
        pivot = rows[at] = [cell / rows[at][at] for cell in rows[at]]
        for row in rows:
            if row is not pivot and row[at]:
                row[:] = [cell - row[at] * above for cell, above in zip(row, pivot)]
    return [row[-1] for row in rows]


# Returns the log change from `anchor` to `now`, and each product's influence on it.
def fit(levels, seen, weights, anchor, now):
    effects = list(seen) + sorted(set().union(*seen.values()) - {anchor})
    logs = {(p, week): Fraction(levels[p][week]) for p in seen for week in seen[p]}
    matrix = [
        [Fraction(sum(weights[cell[0]] for cell in logs if a in cell and b in cell)) for b in effects]
        for a in effects
    ]
    targets = [sum(weights[cell[0]] * log for cell, log in logs.items() if a in cell) for a in effects]
    fitted = dict(zip(effects, solve(matrix, targets)))
    inverse = dict(zip(effects, solve(matrix, [Fraction(a == now) for a in effects])))
    influences = dict.fromkeys(seen, 0)
    for (product, week), log in logs.items():
        residual = log - fitted[product] - fitted.get(week, 0)
        influences[product] += weights[product] * residual * (inverse[product] + inverse.get(week, 0))
    return float(fitted[now]), influences


# Returns the weeks after the base, and the last one's weights and shares.
def model(prices, sales, size, n):
    def links_to(marked, window):
        on_sale = [p for p in weights_in(prices, sales, window) if window[-1] in prices[p]]
        return [
            p for p in on_sale
            if any(are_comparable(prices[p][week], prices[p][window[-1]]) for week in marked & prices[p].keys())
        ]

    pairs = ((base, now) for now in range(WEEKS) for base in range(max(now - size + 1, 0), now))
    base = next((b for b, now in pairs if len(links_to({b}, range(b, now + 1))) >= n), WEEKS)
    levels = {p: levels_of(own, base, size) for p, own in prices.items()}
    published, weeks, shares = {base: (0.0, {})}, {}, {}
    for now in range(base + 1, WEEKS):
        window = range(max(now - size + 1, base), now + 1)
        links = links_to(published.keys() & window, window)
        weeks[date_in(now)], shares = {"links": len(links), "since": ""}, {}
        if len(links) < n:
            continue

        weights = weights_in(prices, sales, window)
        seen = {p: prices[p].keys() & window for p in weights}
        joined = (reached(seen, now, fewest) & published.keys() for fewest in range(n, 0, -1))
        anchor = max(next(found for found in joined if found))
        in_both = [weights[p] for p in links if anchor in prices[p]]
        cap = cap_of(in_both, n) if len(in_both) >= n else min(weights[p] for p in links)
        capped = {p: min(weight, cap) for p, weight in weights.items()}
        connected = {p: own for p, own in seen.items() if own & reached(seen, now, 1)}
        change, own = fit(levels, connected, capped, anchor, now)
        own = {p: float(part) * math.sqrt(len(links) / (len(links) - 1)) for p, part in own.items()}
        log, earlier = published[anchor]
        published[now] = (log + change, {p: earlier.get(p, 0) + own.get(p, 0) for p in prices})
        index = 100 * math.exp(log + change)
        weeks[date_in(now)].update(
            since=date_in(anchor),
            index=index,
            index_error=index * math.hypot(*published[now][1].values()),
            change_percent=100 * math.expm1(change),
            change_error=100 * math.exp(change) * math.hypot(*own.values()),
        )
        total = sum(capped[p] for p in seen if now in seen[p])
        shares = {p: (weights[p], capped[p] / total) for p in seen if now in seen[p]}
    return weeks, shares


def run(command):
    done = subprocess.run([os.environ["PROGRAM"], *command.split()], capture_output=True, text=True)
    assert done.returncode == 0, done.stderr
    return list(csv.DictReader(done.stdout.splitlines()))


def check(seed):
    rng = random.Random(seed)
    size, n, presence = rng.randint(2, 7), rng.randint(2, 3), rng.choice([0.35, 0.6, 0.9])
    scales = rng.choice([[10**7], [5], [5, 2**63 - 1], [5, 10**6, 10**12, 2**63 - 1]])
    slips = 0 if seed % 2 else 0.15
    prices, sales = {}, {}
    with open("listings.csv", "w") as listed, open("sales.csv", "w") as sold:
        listed.write("date,category,product,seller,price,shipping,in_stock\n")
        listed.write(f"{date_in(WEEKS - 1)},c,sold out,s,,,no\n")
        sold.write("date,category,product,sales\n")
        for product in (f"p{number}" for number in range(12)):
            prices[product], sales[product], most = {}, {}, rng.choice(scales)
            for week in range(WEEKS):
                if rng.random() < presence:
                    prices[product][week] = rng.randint(1000, 2000) * (10 if rng.random() < slips else 1)
                    listed.write(f"{date_in(week)},c,{product},s,{prices[product][week]},0,yes\n")
                sales[product][week] = [rng.randint(-most // 3, most) for _ in range(rng.randint(0, 3))]
                for day, amount in enumerate(sales[product][week]):
                    sold.write(f"{date_in(week, 3 * day)},c,{product},{amount}\n")

    run(f"init {seed}.json --weighted --window {size} --min-links {n}")
    printed = run(f"publish {seed}.json listings.csv --sales sales.csv --through 2021-12-31 --csv --allow-empty --allow-thin")
    weeks, shares = model(prices, sales, size, n)
    assert [row["week"] for row in printed[1:]] == list(weeks), seed
    for row in printed[1:]:
        for column, expected in weeks[row["week"]].items():
            if isinstance(expected, float):
                assert abs(float(row[column]) - expected) < 0.005001, (seed, row, column, expected)
            else:
                assert row[column] == str(expected), (seed, row, column, expected)

    shown = run(f"weights {seed}.json")
    assert sorted(row["product"] for row in shown) == sorted(shares), seed
    for row in shown:
        weight, share = shares[row["product"]]
        assert int(row["weight"]) == math.floor(weight), (seed, row, weight)
        assert abs(float(row["share"]) - 100 * share) < 0.005001, (seed, row, share)
    return sum("index" in week for week in weeks.values())


assert sum(check(seed) for seed in range(int(os.environ.get("MARKETS", 400)))) > 1000
