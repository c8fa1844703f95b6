# Reviews

## 2027-01-08, at 68bbde8

**No bug found.**

### Tried
- 9,000 drawn sales through the built command, three in a row on each catalog, against a new model in exact fractions. They had many ties, tests that expire on the day, odd stock and breaks between increments. 2,589 species were split, 342 bags were topped up and 3,033 mixes were refused. Lots, weights, prices, top-up totals and saved catalogs all agreed.
- The library from a new project, topping up and selling until a lot ran out.
- 40 sales at once, half of them through a symbolic link. The 26 that the stock allowed succeeded, and the remainder was exact.
- 150 sales that were sent a signal at a random moment, and 80 whose catalog was replaced meanwhile. No catalog was damaged, and no replacement was lost. Running out of memory, or into a limit on file size, left the catalog as it was.
- Catalogs that were empty, cut short, doubled or piped in, and output that couldn't be written. Repeated and misspelled fields, odd numbers, dates and time zones, and names in other scripts or with invisible characters.
- Large sales. 10,000 species out of 100,000 took 2 s, as did 1,000 short lots beside a lot with 500,000 breaks. 20,000 short lots took 5 to 10 s.

### For the owner to decide
None of these breaks a stated rule, but each could hurt someone. The first two have 100 seeds to the gram, an increment of 10 g, 100 seeds to the m², no fee, and lots with 100% purity and germination.

1. **Another split can be much cheaper,** where README.md says "slightly", as the ticket on stock asked. Lot A has 200 g at 49.00. Lot B has 900 g at 100.00, or 50.00 from 900 g. For 1,000 m² the bag is 200 g of A and 800 g of B, for 89.80, or 54.80 with `top_up`. But 100 g of A and 900 g of B cost 49.90, which is the quote if A has only 100 g. So more stock raised the price by 80%.
2. **Topping up has no limit on the seed that it adds,** as NOTES.md says, so a mistyped break reaches orders far below its weight. One lot costs 100.00, or 8.00 from 5,000 g, typed for 80.00. For 410 m², the bag goes from 410 g for 41.00 to 5,000 g for 40.00.
3. **A sale that's killed just after its save is recorded without a word.** That happened in 5 of the 150 runs, by SIGINT and SIGTERM as well as SIGKILL. Someone who sees no quote and sells again lowers the stock twice. README.md gives its warning to check the stock only for a failing disk.
4. **A sale parts a catalog from its hard links.** After `ln a.json b.json` and a sale from a.json, b.json still has the old stock, which could be sold again. Symbolic links work.

The open question in NOTES.md, on a bag too heavy for 64 bits, behaves as it's written, and no real order reaches it.
