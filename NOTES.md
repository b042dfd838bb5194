# Notes

## Rules that must always hold
1. A week that we've published never changes, whatever data comes later, and a run that's refused changes nothing.
2. A listing that's out of stock never counts toward a price.
3. A product that's seen in only one week has no effect on the index.
4. A week with too few products linking it to earlier weeks is blank.
5. New models don't look like inflation: if no product's own price changes, neither does the index.
6. One seller's extra or missing zero doesn't pass for a price change. Where a price could be either a slip or the correction of one, as the last of the fees 0, 15,000 and 1,500 could, this rule wins and the price is set aside.
7. No week is closed without an in-stock listing, or in a weighted series without a sales row, unless `--allow-empty` is given.
8. Respelling a name with the same plain form changes no figure.
9. In a weighted series, no product's share of a week exceeds 1/N, where N is `--min-links`.
10. A week's own sales never change its index.
11. Products that all sell the same positive amount every week give the unweighted figures.
12. While a product is new, its weight doesn't depend on how many weeks it waited for its first sale. It's new if it has no price in the window's first week, counting from the base on.
13. A product that isn't new is weighed by the older half of all its weeks with a price, even those before its first sale.
14. In an unweighted series whose products all have a price every week, when every price is back to that of an earlier week in the window, so is the index, unless either week is blank or was published by a build from before this rule.
15. No run closes a week with an index while products whose sales that week are 0 hold over half of its shares, unless `--allow-thin` is given or the week has no sales row.
16. No week is closed without a listing for each day on which an earlier run had one, up to that run's `--through`, unless `--allow-empty` is given.

Rules 1 to 8 and 16 hold for weighted and unweighted series alike.

## Other rules
- A week runs from Monday to Sunday. `--through` can't be later than today in Korea.
- A week is closed once `publish` has taken it in, even while its category still has no base. Later listings for it are ignored, with a notice, and don't enter later fits either.
- If `publish` can't print, it exits with 1, but its weeks are already published, and `show` has them.
- The base, at 100, is the first week that `--min-links` products link a later week to. Weeks before it aren't published.
- Sales may decide which week is the base, since they weigh its first links. So a first week without sales isn't published, unless a later week links to it by the sales of the weeks between.
- A link to a blank week doesn't count.
- A category stays blank once no week with an index is left in its window, and `publish` says that it needs a new series.
- A category is published only up to its last week with any listing, so a late file blanks nothing.
- Rule 7 also covers the weeks before a category's base, from its first listing on. An in-stock listing meets it even if its price is screened out, and a sales row even if its product has no price. A refusal names a category's first week that lacks either.
- For rule 16, any listing counts, even one that's out of stock. The rule also covers a category's first week, so a run can't start after it. Days that an earlier build saw aren't known.
- The base week has no shares, so it's never thin. A refusal names a thin week only if it comes before the category's first empty one.
- A week is spliced onto the latest one with an index that `--min-links` products join it to, directly or through other weeks. If there's none, one product fewer is tried, and so on down to one.
- Each week is spliced onto just one earlier week, though the index can then drift.
- A series file whose weeks are out of order, or don't match its window, is refused as damaged.
- A row that can't be read refuses the whole run. That includes an in-stock row with an empty price or shipping, so free shipping is 0. An out-of-stock row's amounts aren't read.
- Commas in an amount are ignored. A price of 0, or an amount too large for 64 bits, is screened out as a typo.
- `in_stock` is yes, y, true, t, on or 1, or their opposites, in either case.
- A name whose plain form is empty refuses the run. A product's name only has to be unique within its category.
- If saved categories have the same plain form, the one with more published weeks carries on, or on a tie the first in `show`'s order. The other stays as it is, and `publish` says nothing of it.
- If two saved prices of one week become one product's, it takes the one with more sellers, then the lower, and then the lower before shipping. Their parts in the index's error are added up.
- A saved series that only its spellings kept from starting gets the base that it would have had, when it next takes in a week.
- Listings with the same product, seller, date and delivered price count once.
- Within a week, prices before shipping may be more than three times apart if shipping makes up at least half of the gap, since some sellers put it in the price.
- A price that's comparable with both sides of a jump is measured from a side that lasted two weeks or more. If both did or neither did, it's measured from the nearer.
- Rule 6 covers a zero in the shipping fee, within the limits that README.md gives. A fee isn't a slip just because other products' or sellers' fees differ from it.
- A move, either way, between a week with only free shipping and one with any fee over 15,000 won is a jump, unless there are three sellers at each end, or the price has come back. Fees of listings that were screened out don't count.
- A delivered price that the product had in the window is never a jump, however it's split, and even if it was set aside then.
- A price that's near several earlier ones is measured from the nearest, and on a tie from the latest.
- A price that's set aside is no link, and a later one that's measured from it links to no week before it. It does join weeks for the splice.
- When an earlier build's series publishes its next week, the levels of the weeks in its window are worked out once, without the checks for a slip's second week. So if that build let a slip in, its correction counts. Drift that was already published stays.
- An earlier build's series file can be carried on, but that build may not be able to read it afterwards, and mustn't be run on a weighted series. Prices saved without their shipping are taken to have had the same as the price that they're compared with. A week that an earlier build published stays in the index's error even if a splice passes over it.
- A product's price is its sellers' median, and not their lowest. A median that falls between two won is rounded down.
- A mover may have no price in that week, since a product that was off the trend moves the fit by leaving. One with the same price in both of the weeks compared is never a mover.
- In CSV output, a name that a spreadsheet would run as a formula gets a ' before it. In CSV and in the table, a control character is printed as U+FFFD.
- A sales amount is digits, with a minus sign before a refund, and has to fit in a signed 64-bit number. A week's sum may be larger.
- Two sales rows that disagree refuse the run even if their week is closed or unfinished.
- Of two sales rows, the later is the one in the later `--sales` file, or further down the same one.
- The "no price" notice counts a product once in a run, if it has a sales row, even of 0, in a finished week that wasn't closed before and has no price in it. That includes a week or a category with no listings.
- A price that's set aside is still a price for a weight: it keeps a product from being new, and its week's sales can be the first sale.
- The window's first week decides what's new even if it's blank. If it has no prices, every product is new.
- Each category takes up the weights for new products with the next week that it publishes. Until then, `weights` shows those that the earlier build's fit used, with today's cap. It shows none if the week was blank, or would be now.
