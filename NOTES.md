# Notes

## Open questions
- **Does a link to a blank week count?** I decided that it doesn't. Otherwise the few products that were too thin to publish one week would set the level of every week after it.
- **What follows a complete break?** If a category is blank for so long that no week with an index is left in the window, it stays blank, and `publish` says so. Restarting at 100 by itself would look like a price change, so someone has to start a new series.
- **The first week has nothing earlier to link to. Is it blank?** I made it the base, at 100, once a later week shares enough products with it.
- **Which of the sellers' prices is the product's?** I took the median and not the lowest, so that one bait offer can't move the index.

## Rules that must always hold
1. A week that we've published never changes, whatever data comes later.
2. A listing that's out of stock never counts toward a price.
3. A product that's seen in only one week has no effect on the index.
4. A week with too few products linking it to earlier weeks is blank.
5. New models don't look like inflation: if no product's own price changes, neither does the index.
6. One seller's extra or missing zero doesn't pass for a price change.
