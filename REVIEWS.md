# Reviews

## 2027-01-08, of a851b48
Three bugs were seen in the built program. None comes from the new rule for weighing a product from its first sale.

Unless a case says otherwise, it has the default settings and one category, and a product has one listing a week, from one seller, with free shipping. Week 1 is that of 2026-01-05. "Steady products" cost 20,000 won every week.

### Bugs, worst first
**1. In a weighted series, one product can set nearly the whole index, despite the cap.**

| Product | Sales in each week listed | Price in week 1 | Week 2 | Week 3 | Weeks 4 and 5 |
|-|-|-|-|-|-|
| minor0 to minor4 | 1,000,000 each | 1,000,000 | 1,000,000 | 1,000,000 | 1,000,000 |
| top0 to top3 | 100,000,000 each | 1,000,000 | not listed | 1,000,000 | 1,000,000 |
| hit | 100,000,000 | not listed | 1,000,000 | 700,000 | 1,000,000 |

- Right: about 93 in week 3. Nine of its ten links never change price, and `weights` gives the hit a share of 19.80%. README.md says that the cap is there "so that one hit can't set the index". If the top four are listed in week 2 too, the program gives 93.18. Unweighted, it gives 94.76.
- Seen: **71.57 ± 1.72**, with no notice, so nearly all of one product's 30% cut is published as the category's. Weeks 4 and 5 stay at 76.81, with every price back where it began.
- A longer history and more products don't cure it. With 50 minor products, and 25 more weeks like week 1 at the start, the cut gives 82.65 with 55 links, and the index stays at 88.19.

**2. One seller's slipped fee passes for a price change if it was outvoted the week before.** Beside five steady products, a lamp costs 20,000 won before these fees:

| Seller | Week 1 | Week 2 | Week 3 | Weeks 4 and 5 |
|-|-|-|-|-|
| A | 3,000 | 30,000 | 30,000 | 3,000 |
| B | 3,000 | 3,000 | 3,000 | 3,000 |
| C | 3,000 | 3,000 | not listed | 3,000 |

- Right: 100.00 throughout, by rule 6. No shipping is free, and every fee but the slip itself is 3,000. If A slips in week 3 alone, the program sets that price aside and gives 100.00.
- Seen: **108.00** in week 3, moved by the lamp. The correct price in week 4 is the one that's set aside, and the index stays at 102.60.

**3. A product with the same price in both of the weeks compared can be a mover.** Beside five steady products, x has a price and shipping of 100,000 + 0 in weeks 1 and 2, 100,000 + 20,000 in week 3, and 120,000 + 0 in week 4.

- Right: NOTES.md says that a product "with the same price in both of the weeks compared is never a mover", and x costs 120,000 delivered in weeks 3 and 4.
- Seen: week 3 sets x aside. Week 4 is up 2.05% `since` week 3, with the mover `x (+2.046)`, though no delivered price changed between them. This is minor, since the rise is real and only a week late.

### Gaps for the owner to decide
README.md or NOTES.md allows each of these, but they could hurt a user.

1. **Sparse sales make a weighted index climb.** README.md's market with flat prices and promotions, rebuilt with 300 products on sale, reached 285.08 ± 16.98 in three years. `publish` gives no warning.
2. **A slip that gets in can stay in, since its correction is set aside.** Each of these is the lamp, beside five steady products:
   - Its only seller charges 6,000. The next week, its only seller is another, who types 3,000 as 30,000 and then corrects it. The index goes to 111.51 and stays at 105.60, where 97.98 was meant. So the "very different fee" that README.md excepted need only be twice the one meant.
   - Fees of 2,500, 3,000 and 6,000, then 2,500 and 30,000, then 2,500 and 3,000, end at 103.86, where 99.82 was meant.
   - One seller's fees of 0, 15,000 and 1,500 end at 104.77, where 101.21 was meant.
3. **One slipped fee can hide a real price cut for good.** Beside five steady products, a laptop is listed daily with a fee of 3,000, and falls from 1,000,000 to 800,000 in week 3. That gives 96.36. If just one of week 2's seven listings has a fee of 30,000, the cut is set aside as a jump, with a notice, and the index stays at 100.00.
4. **A price can be measured from a slip that lasted two weeks.** Beside five steady products, a 5,000-won one has fees of 1,000, 1,000, 10,000, 10,000 and 5,000. A rise to 108.89 is published as a fall to 93.47.
5. **One product can set an unweighted index if links are scattered.** With `--min-links 2 --window 3`, one link was steady and the other doubled, and they linked to weeks that nothing else joined. The index went to 200.00 ± 0.00.
6. **One stray listing defeats the check for a forgotten file.** If a week's file is missing, but another file has one in-stock row dated in that week, it's published blank for good, without `--allow-empty`. So is a week whose products' names all gained a zero-width space.
7. **A steady seller can drop out of the index.** A model that was listed from week 2, and sold 1,000 won every week from week 15, was in week 26's fit and gone from week 27's, when it stopped being new.
8. **The open question in NOTES.md can blank a week.** With four other links, a product that's in the week of its first sale doesn't make the fifth.
9. **Some damaged amounts are read without a word.** A sales file that's cut inside its last number is accepted, with 806 for about 80 million. A price of `"1290,00"` is read as 129,000.

These named gaps also behave as README.md says: swapped digits (25,000 as 52,000 gave 112.98), a slipped fee among three sellers (102.06 for one week), a saved product with two spellings (103.79 with no price changed), and a figure edited by hand in the series file.

### Tried, with no bug found
- 1,000 random markets with gaps, jumps, refunds and sales up to 10^18 won. Each week's printed weights matched the ticket's rule, and no share was over 1/N. Publishing weekly matched publishing at once. One-week products and the order of rows changed no figure, and nor did a week's own sales while the base stayed the same. Equal sales gave the unweighted figures.
- The same markets with the build before the ticket. Unweighted output was identical. Its weighted files kept their weeks, and showed the same weights until they published again.
- A series file that was cut short, reached through a link, or published by eight runs at once; piped and repeated input; and output to a full disk. If the series is replaced during a run whose sales come from a pipe, the run is safely refused, but the message says that a column is missing.
- Quotes, control characters and formulas in names, repeated columns and headers, 64-bit prices and settings, and dates in the years 0 and 9999.
- 50,000 products a week, 3,000 categories, and a window of 260 weeks. None took over 20 seconds.

## 2027-01-08, of 0c6452d
A second review of the same code, which looked where the first didn't. Four more bugs were seen in the built program. The numbers carry on from the review above, and cases have the same defaults.

### Bugs, worst first
**4. A promotion that starts or ends in two steps moves the index for good, and again each time it's repeated.** Products p0 to p19 are listed in all 156 weeks from 2023-01-02, at a usual price of 100,000 won. In every 26 weeks each has one promotion, which for product n starts in week 3 + n. There are no typos or gaps, and every price is back where it began in weeks 26, 52 and so on.

| The promotion's weeks | Index in week 26 | In week 156 |
|-|-|-|
| 50,000, then 30,000 | 71.89 | **18.66 ± 1.40** |
| 30,000, 30,000, then 50,000 | 120.44 | **203.41 ± 2.15** |
| The usual price, with a usual fee of 20,000 cut to 10,000, then 0 | 95.41 | **78.74 ± 0.84** |

- Right: 100.00 in those weeks, since nothing has got cheaper or dearer. The program gives exactly that for the first two rows if each product has three sellers, and for the second if 30,000 is 34,000. README.md allows a jump to be set aside, but the only drift that it warns of in an unweighted series needs gaps, and is about 2 points in three years.
- Seen: the figures above, and only the notice "set aside 120 prices that jumped". The first two rows are the same with two sellers. In a weighted series, with product n selling 1,000 × (n + 1) won every week, the first row ends at 14.20.
- It needs neither a deep discount nor a small catalog. In the third row, no delivered price moves by more than a fifth. With 200 products that start promotions at random, in one ordinary week of twenty, the first two rows ended at 46.25 and 196.18.

**5. One seller's slipped zero passes for a price change if it lasts into a second week.** This is like bug 2, but the first two cases have no vote among sellers, and the third is a slip in the price. Each has a lamp beside five steady products, for five weeks.

| The lamp's sellers, as price + shipping | The slip | Index in week 3 | In weeks 4 and 5 |
|-|-|-|-|
| A alone lists it every day, at 20,000 + 3,000. | A's fee is 30,000 from Sunday 2026-01-18 to Thursday 2026-01-22. | **113.82** | 104.41 |
| A asks 20,000 + 3,000. B asks 23,000 + 0, and isn't listed in week 3. | A's fee is 30,000 in weeks 2 and 3. | **105.39** | 102.66 |
| A asks 3,000 + 3,000. B and C ask 6,000 + 0, and C isn't listed in week 3. | A's price is 300 in weeks 2 and 3. | **95.84** | 98.59 |

- Right: 100.00 throughout, by rule 6. The program gives that in the first case if the slip starts a day later, on the Monday.
- Seen: the figures above. In the second case, the slip is set aside in week 2 and still moves the index in week 3.

**6. A weighted series with a long window can take minutes to find its base.** With `--weighted --window 104`, 5,000 products are listed for 156 weeks, but have sales rows only in the last eight. It's published in one run with `--allow-empty`, as a site with more history of prices than of sales would do.

- Right: a few seconds, since only nine weeks are published. Given just those weeks' listings, the program prints the same indexes in 0.2 seconds. With sales in all 156 weeks, it publishes them all in 42.
- Seen: **217 seconds**. Two years of listings took 33 seconds with a window of 52, and 9 with the default. This is minor, since the figures are right and it only happens before the base.

**7. A category's name can send a control code to the terminal, and forge a notice.** Beside five steady products, one listing has the quoted category `x`, ESC, `[8m`, a line feed, and `price-index: fake`.

- Right: the ESC and the line feed are printed harmlessly, as they are in the table and the CSV. The test "a name can't send control codes to the terminal" expects no ESC in notices either.
- Seen: `publish` writes both to standard error as they are, so a line starts with `price-index: fake:`. ESC `[8m` is the code for hidden text, and nothing resets it before the table is printed. This is minor, since no figure changes.

### Gaps for the owner to decide
README.md or NOTES.md allows each of these, but they could hurt a user.

10. **A change in shipping can end a category's index.** 100 products cost 1,000,000 + 30,000, and their seller makes shipping free from week 3 on. That's a cut of 3%, but all 100 prices are set aside, and every later week is blank with "too few links". Nothing says that it needs a new series until week 27. Renaming all but four products also blanks the weeks after, with no notice.
11. **Monthly files can publish a week from one day's listings.** Five products are listed daily at 100,000, and at 80,000 on Sundays. January's file is published through January 31, and then February's alone. The week of 2026-01-26 is published for good at 80.00, where the whole week gives 100.00. The first run said that it "left 1 unfinished week for a later run", which reads as if it had kept it, and the second says nothing of the six missing days.
12. **A slipped price that's screened out can still move the index.** Three sellers ask 100,000, 100,000 and 200,000, and the first adds a zero for a week. Beside five steady products, that gives 106.99. README.md names this only for fees.
13. **One seller under three spellings confirms its own typo.** `Shop`, `shop` and `SHOP` all show 100,000 as 1,000,000 for a week. Beside five steady products, that gives 146.78, with no notice.
14. **A mover's sign can be the opposite of its only price change.** Five products go from 100,000 in week 1 to 80,000 in week 2, and leave. Five others go from 100,000 in week 1 to 95,000 in week 3, and miss week 2. Each of those is named with +3.750.
15. **Sales that match no product still close a week.** If the first two weeks' sales spell every product in capitals, both runs succeed with a notice. Once the spelling is mended, week 1 is never published, and week 3 is blank though it has sales.
16. **Two stray quotes can swallow the rows between them.** If one product's name starts with `"` and a later one ends with `"`, as `그램 17"` does, and the export doesn't escape them, those rows are read as one product without a word.

### Tried, with no bug found
- The ± in 1,000 simulated markets with turnover and gaps. Two errors each way held the true index in 94% of the unweighted ones, and in 91% to 94% of the weighted ones.
- 20,000 slips of one zero for one week, in a price or a fee, with one or two sellers whose offers are otherwise steady. None moved the index.
- 600 random series saved by three older builds (e6ff3ea, 48fdce6 and cea16bb), with respelled names, and carried on by this one. No published week changed, and flat prices stayed at 100.
- 2,000 series files with one number or date replaced by an odd or extreme one. Nothing panicked, and whatever was saved could be read again.
- 100 runs killed near the time of saving, and a save that hit a limit on file size. The series was always the old or the new one, whole, though a hidden `.saving~` file can be left beside it. Its permissions are kept.
- A series given as listings and the reverse, CP949, a byte-order mark, bare CRs, dates with times, unquoted commas and inch marks, and stock given as a count. Each was read rightly or refused.
