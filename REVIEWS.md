# Reviews

## 2027-01-08, of a851b48
Three bugs were seen in the built program. None comes from the new rule for weighing a product from its first sale.

Unless a case says otherwise, it has the default settings and one category, and a product has one listing a week, from one seller, with free shipping. Week 1 is that of 2026-01-05. "Steady products" cost 20,000 won every week.

### Bugs, worst first
**1. In a weighted series, one product can set nearly the whole index, despite the cap.**

| Product | Sales in each week listed | Price in week 1 | Week 2 | Week 3 | Weeks 4 and 5 |
|-|-|-|-|-|-|
| minor0 to minor4 | 1,000,000 each | 1,000,000 | 1,000,000 | 1,000,000 | 1,000,000 |
| top0 to top3 | 100,000,000 each | 1,000,000 | not listed | 1,000,000 | 1,000,000 |
| hit | 100,000,000 | not listed | 1,000,000 | 700,000 | 1,000,000 |

- Right: about 93 in week 3. Nine of its ten links never change price, and `weights` gives the hit a share of 19.80%. README.md says that the cap is there "so that one hit can't set the index". If the top four are listed in week 2 too, the program gives 93.18. Unweighted, it gives 94.76.
- Seen: **71.57 ± 1.72**, with no notice, so nearly all of one product's 30% cut is published as the category's. Weeks 4 and 5 stay at 76.81, with every price back where it began.
- A longer history and more products don't cure it. With 50 minor products, and 25 more weeks like week 1 at the start, the cut gives 82.65 with 55 links, and the index stays at 88.19.

**2. One seller's slipped fee passes for a price change if it was outvoted the week before.** Beside five steady products, a lamp costs 20,000 won before these fees:

| Seller | Week 1 | Week 2 | Week 3 | Weeks 4 and 5 |
|-|-|-|-|-|
| A | 3,000 | 30,000 | 30,000 | 3,000 |
| B | 3,000 | 3,000 | 3,000 | 3,000 |
| C | 3,000 | 3,000 | not listed | 3,000 |

- Right: 100.00 throughout, by rule 6. No shipping is free, and every fee but the slip itself is 3,000. If A slips in week 3 alone, the program sets that price aside and gives 100.00.
- Seen: **108.00** in week 3, moved by the lamp. The correct price in week 4 is the one that's set aside, and the index stays at 102.60.

**3. A product with the same price in both of the weeks compared can be a mover.** Beside five steady products, x has a price and shipping of 100,000 + 0 in weeks 1 and 2, 100,000 + 20,000 in week 3, and 120,000 + 0 in week 4.

- Right: NOTES.md says that a product "with the same price in both of the weeks compared is never a mover", and x costs 120,000 delivered in weeks 3 and 4.
- Seen: week 3 sets x aside. Week 4 is up 2.05% `since` week 3, with the mover `x (+2.046)`, though no delivered price changed between them. This is minor, since the rise is real and only a week late.

### Gaps for the owner to decide
README.md or NOTES.md allows each of these, but they could hurt a user.

1. **Sparse sales make a weighted index climb.** README.md's market with flat prices and promotions, rebuilt with 300 products on sale, reached 285.08 ± 16.98 in three years. `publish` gives no warning.
2. **A slip that gets in can stay in, since its correction is set aside.** Each of these is the lamp, beside five steady products:
   - Its only seller charges 6,000. The next week, its only seller is another, who types 3,000 as 30,000 and then corrects it. The index goes to 111.51 and stays at 105.60, where 97.98 was meant. So the "very different fee" that README.md excepted need only be twice the one meant.
   - Fees of 2,500, 3,000 and 6,000, then 2,500 and 30,000, then 2,500 and 3,000, end at 103.86, where 99.82 was meant.
   - One seller's fees of 0, 15,000 and 1,500 end at 104.77, where 101.21 was meant.
3. **One slipped fee can hide a real price cut for good.** Beside five steady products, a laptop is listed daily with a fee of 3,000, and falls from 1,000,000 to 800,000 in week 3. That gives 96.36. If just one of week 2's seven listings has a fee of 30,000, the cut is set aside as a jump, with a notice, and the index stays at 100.00.
4. **A price can be measured from a slip that lasted two weeks.** Beside five steady products, a 5,000-won one has fees of 1,000, 1,000, 10,000, 10,000 and 5,000. A rise to 108.89 is published as a fall to 93.47.
5. **One product can set an unweighted index if links are scattered.** With `--min-links 2 --window 3`, one link was steady and the other doubled, and they linked to weeks that nothing else joined. The index went to 200.00 ± 0.00.
6. **One stray listing defeats the check for a forgotten file.** If a week's file is missing, but another file has one in-stock row dated in that week, it's published blank for good, without `--allow-empty`. So is a week whose products' names all gained a zero-width space.
7. **A steady seller can drop out of the index.** A model that was listed from week 2, and sold 1,000 won every week from week 15, was in week 26's fit and gone from week 27's, when it stopped being new.
8. **The open question in NOTES.md can blank a week.** With four other links, a product that's in the week of its first sale doesn't make the fifth.
9. **Some damaged amounts are read without a word.** A sales file that's cut inside its last number is accepted, with 806 for about 80 million. A price of `"1290,00"` is read as 129,000.

These named gaps also behave as README.md says: swapped digits (25,000 as 52,000 gave 112.98), a slipped fee among three sellers (102.06 for one week), a saved product with two spellings (103.79 with no price changed), and a figure edited by hand in the series file.

### Tried, with no bug found
- 1,000 random markets with gaps, jumps, refunds and sales up to 10^18 won. Each week's printed weights matched the ticket's rule, and no share was over 1/N. Publishing weekly matched publishing at once. One-week products and the order of rows changed no figure, and nor did a week's own sales while the base stayed the same. Equal sales gave the unweighted figures.
- The same markets with the build before the ticket. Unweighted output was identical. Its weighted files kept their weeks, and showed the same weights until they published again.
- A series file that was cut short, reached through a link, or published by eight runs at once; piped and repeated input; and output to a full disk. If the series is replaced during a run whose sales come from a pipe, the run is safely refused, but the message says that a column is missing.
- Quotes, control characters and formulas in names, repeated columns and headers, 64-bit prices and settings, and dates in the years 0 and 9999.
- 50,000 products a week, 3,000 categories, and a window of 260 weeks. None took over 20 seconds.
