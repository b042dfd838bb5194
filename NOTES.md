# Notes

## Rules that must always hold
1. A week that we've published never changes, whatever data comes later, and a run that's refused changes nothing.
2. A listing that's out of stock never counts toward a price.
3. A product that's seen in only one week has no effect on the index.
4. A week with too few products linking it to earlier weeks is blank.
5. New models don't look like inflation: if no product's own price changes, neither does the index.
6. One seller's extra or missing zero, in a price or a fee, doesn't pass for a price change, within README.md's limits. If a price could be either a slip or the correction of one, this rule wins and it's set aside.
7. Unless `--allow-empty` is given, no week is closed without an in-stock listing, a listing for each day on which an earlier run had one up to its `--through`, and in a weighted series a sales row.
8. Respelling a name with the same plain form changes no figure.
9. In a weighted series, no product's share of a week exceeds 1/N, where N is `--min-links`.
10. A week's own sales never change its index.
11. Products that all sell the same positive amount every week give the unweighted figures.
12. While a product is new, and only then, the weeks that it waited for its first sale don't count toward its weight.
13. In an unweighted series whose products all have a price every week, when every price is back to that of an earlier week in the window, so is the index, unless either week is blank or was published by a build from before this rule.
14. No run closes a week with an index while products whose sales that week are 0 hold over half of its shares, before rounding, unless `--allow-thin` is given or the week has no sales row.

## Other rules

### Input and output
- A row that can't be read refuses the whole run. That includes an in-stock row with an empty price or shipping. An out-of-stock row's amounts aren't read. `in_stock` is yes, y, true, t, on or 1, or their opposites, in either case.
- Commas in an amount are ignored. A price of 0, or a listing's amount that's too large for 64 bits, is screened out. A sales amount has to fit in a signed 64-bit number, though a week's sum may be larger.
- Names are compared and printed in a plain form: composed (NFC), with each run of tabs and Unicode spaces made one space, and none at the ends. Case, full-width letters and zero-width characters still tell names apart. An empty name refuses the run, and a product's only has to be unique within its category.
- Listings with the same product, seller, date and delivered price count once, and so do sales rows for one product and date that agree. If those disagree, the run is refused, even in a closed or unfinished week, and the message names the row that was read later.
- In CSV output, a name that a spreadsheet would run as a formula gets a ' before it. In CSV and in the table, a control character is printed as U+FFFD.
- If `publish` can't print, it exits with 1, but its weeks are already published, and `show` has them.

### Closing weeks
- A week runs from Monday to Sunday. `--through` can't be later than today in Korea.
- A week is closed once `publish` has taken it in, even while its category has no base. Later listings for it are ignored, with a notice. Sales of closed or unfinished weeks are ignored too.
- A category's weeks are closed from its first listing, even one that an earlier run left unfinished, up to its last. Sales alone start no category and close no week.
- For rule 7, an in-stock listing counts even if it's screened out, a day's listing even if it's out of stock, and a sales row even if it's 0. A week that's allowed to have no sales row can still have an index.
- A refusal prints no weeks. It names each category's first week that breaks rule 7, and its first thin week before that. The base week is never thin.

### Prices and jumps
- Each seller's listings are reduced to their median, and then the sellers' prices to theirs, rounded down. Both times, a price over three times from the middle is first dropped, and if the two middle ones are that far apart, there's no price. Prices before shipping are screened too, unless shipping makes up at least half of the gap.
- It's a jump between two weeks if the delivered price, or the lowest or highest price before shipping, moves over three times. So it is if the lowest or highest fee moves over five times, even past another seller's or across weeks of free shipping, or if one week has only free shipping and the other any fee over 15,000 won. Listings that were screened out don't count, and nor does a fee's difference from other products' or sellers'.
- After a week in which some listing's price or fee jumped, the next change is a jump too if such an amount is still there, and either the number of sellers has changed or one week's own prices or fees are a jump apart. So is a change between two weeks with as many sellers and the very same lowest and highest amounts, if those are a jump apart.
- Nothing is a jump with three sellers at each end. Nor is a return to a delivered price that the product had in the window, however it's split, and even if it was set aside then.
- A price that's comparable with both sides of a jump is measured from a side that lasted two weeks or more. If both did or neither did, it's measured from the nearer.
- A price that would be set aside is measured from an earlier one that it's near: the nearest, and then the latest. Near means that the dearer is at most 20% above the cheaper, that they aren't a jump apart, and that their lowest fees are within twice each other, as are their highest. If shipping was free then, the new fee mustn't be a jump from the product's last.
- A price that's set aside is no link, and a later one that's measured from it links to no week before it. It's still a price for the fit, the splice, the weights and the cap.

### The index
- The base, at 100, is the first week that N products link a later week to, and weeks before it aren't published. Sales can decide which it is, since they weigh those links.
- A week is spliced onto the latest one with an index that N products join it to, directly or through other weeks. If there's none, one product fewer is tried, and so on. The index's ± covers the splices that lead back to the base.
- A mover's part is its own change in log level times its share, and in an unweighted series the week's fitted products have equal shares. If it lacks a price in either week, the one that the fit expects in the earlier week stands in, so a product can be a mover by leaving. One with the same price in both weeks never is.
- A series file whose weeks are out of order, or don't match its window, is refused as damaged.

### Weights
- A product's sales in a week are the sum of its rows, or 0 if that's negative or there are none. If it has no price that week, they're ignored. A notice counts each such product once in a run, even for a row of 0 or a category with no listings, but only for finished weeks that weren't closed before.
- A product's weeks count from the base on, and the number in their older half is rounded up. A product that weighs 0 isn't fitted and is no link, though `products` and `set_aside` include it.
- A product is new if it has no price in the window's first week, even a blank one. Its weeks then count from the first with both a price and sales above 0, including later ones without sales, and it weighs 0 until the week after. Its earlier prices are still fitted.
- The cap is the largest amount that's at most 1/N of the links' total, once they're cut to it. Only the links with a price in the week that's spliced onto count for this. If there are fewer than N of those, the cap is the lightest link's weight.

### Older series files
- Saved categories and published weeks keep their spelling. Of categories with the same plain form, the one with more published weeks carries on, or on a tie the first in `show`'s order, and `publish` says nothing of the other.
- If two saved prices of one week become one product's, it takes the one with more sellers, then the lower, and then the lower before shipping. Their parts in the index's error are added up. A series that only its spellings kept from starting gets the base that it would have had.
- Levels that weren't saved are worked out once, without the rule for a slip's second week, so if that build let a slip in, its correction counts.
- A price that was saved without its shipping is taken to have had the same as the one that it's compared with. Days that an earlier build saw aren't known, and its weeks stay in the index's error even if a splice passes over them.
- `weights` shows nothing for an earlier build's week that would be blank now.
