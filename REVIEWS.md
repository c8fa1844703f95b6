# Reviews

## 2027-01-08, at 68bbde8

**No bug found.**

### Tried
- 9,000 drawn sales through the built command, three in a row on each catalog, against a new model in exact fractions. They had many ties, tests that expire on the day, odd stock and breaks between increments. 2,589 species were split, 342 bags were topped up and 3,033 mixes were refused. Lots, weights, prices, top-up totals and saved catalogs all agreed.
- The library from a new project, topping up and selling until a lot ran out.
- 40 sales at once, half of them through a symbolic link. The 26 that the stock allowed succeeded, and the remainder was exact.
- 150 sales that were sent a signal at a random moment, and 80 whose catalog was replaced meanwhile. No catalog was damaged, and no replacement was lost. Running out of memory, or into a limit on file size, left the catalog as it was.
- Catalogs that were empty, cut short, doubled or piped in, and output that couldn't be written. Repeated and misspelled fields, odd numbers, dates and time zones, and names in other scripts or with invisible characters.
- Large sales. 10,000 species out of 100,000 took 2 s, as did 1,000 short lots beside a lot with 500,000 breaks. 20,000 short lots took 5 to 10 s.

### For the owner to decide
None of these breaks a stated rule, but each could hurt someone. The first two have 100 seeds to the gram, an increment of 10 g, 100 seeds to the m², no fee, and lots with 100% purity and germination.

1. **Another split can be much cheaper,** where README.md says "slightly", as the ticket on stock asked. Lot A has 200 g at 49.00. Lot B has 900 g at 100.00, or 50.00 from 900 g. For 1,000 m² the bag is 200 g of A and 800 g of B, for 89.80, or 54.80 with `top_up`. But 100 g of A and 900 g of B cost 49.90, which is the quote if A has only 100 g. So more stock raised the price by 80%.
2. **Topping up has no limit on the seed that it adds,** as NOTES.md says, so a mistyped break reaches orders far below its weight. One lot costs 100.00, or 8.00 from 5,000 g, typed for 80.00. For 410 m², the bag goes from 410 g for 41.00 to 5,000 g for 40.00.
3. **A sale that's killed just after its save is recorded without a word.** That happened in 5 of the 150 runs, by SIGINT and SIGTERM as well as SIGKILL. Someone who sees no quote and sells again lowers the stock twice. README.md gives its warning to check the stock only for a failing disk.
4. **A sale parts a catalog from its hard links.** After `ln a.json b.json` and a sale from a.json, b.json still has the old stock, which could be sold again. Symbolic links work.

The open question in NOTES.md, on a bag too heavy for 64 bits, behaves as it's written, and no real order reaches it.

## 2027-01-08, at 5d20268

**No bug found.** This is a second review of the same code, of what the first didn't try.

### Tried
- 12,000 drawn sales with every amount anywhere from its least value to the limit of 64 bits, against a new exact model. 5,502 were sold, of which 678 had a split and 485 were topped up. 4,114 were too large, and 2,384 had too little stock. Rows, prices, refusals and saved catalogs all agreed.
- What a save keeps. 1,144 sales had names made of JSON's own quotes, brackets and escapes. Others had exponents, numbers of 400 digits, the years 0000 and 9999, and a byte-order mark. Every value was kept, and so were the file's mode, owner, access list and extended attributes.
- Closed standard streams, a named pipe, file names of 255 bytes or not in UTF-8, linked folders, mistyped options, and JSON nested a million deep.
- A sale paused during its turn, while the catalog was edited in place, emptied or moved, or while other sales waited and it was killed. No edit was lost, even one that kept the file's size and modification time.
- 800 quotes among 800 sales, eight at a time. None failed, and the remainder was exact.
- Times, changing one argument. 10,000 library quotes took 3 ms, whether the catalog had 100 species or 10,000. 1,000 short lots with 1,000 breaks each took 0.7 s, and a sale of 100 species with 1,000 short lots each took 5 s. Restocking 10,000 species one at a time in code took 7 s, which README.md warns of.

Not tried: a user who may not write the catalog, and sales by different users, since this ran as root.

### For the owner to decide
An owner could have wanted each of these, but each could hurt someone. The numbers go on from the first review's. The first two have its 100 seeds to the gram, increment of 10 g, 100 seeds to the m², no fee, and 100% purity and germination.

5. **A topped-up bag can charge for a lot that it no longer needs,** since the ticket says that other rows stay. Lot A has 80 g at 90.00. Lot B costs 100.00, or 80.00 from 500 g. For 490 m² with `top_up`, the bag is 80 g of A and 500 g of B, for 47.20, though that B is enough alone. For 500 m² it's just the B, for 40.00. So padding the area still pays, which the ticket set out to end.
6. **A lot that's listed twice under look-alike names has its stock sold twice.** List "LB-26" and "lb-26", each with 300 g at 100.00, and a sale for 600 m² takes 600 g. NOTES.md says that case counts. The same happens if the second is "LB-26" with the hyphen U+2010 or U+2011, as pasted from a lab's report, and then the two look the same.
7. **A test may be valid for any length of time, and a lot may be free.** In the example, type BS-24's `valid_through` as 2062-12-31 for 2026-12-31. On 2027-01-07 that expired lot is chosen, and the label says "Sell by 2027-08-31", which hides the slip. Or leave LB-25's `per_kg` at 0, and 690 g of it are given away.
8. **Without `--date`, a sale keeps the day on which it started,** and it waits for its turn without limit. One that started at 23:59:55 on 7 January, behind a paused sale, went through on the 8th. It sold a lot whose test had expired, with "Sell by 2027-01-07", while a new quote chose another lot.
9. **A sale that's under way misses two kinds of change to the catalog.** If its symbolic link is pointed at a new file, that sale and those waiting lower the old file's stock, and exit with 0. And a `chmod 600` is undone, so the catalog is readable by all again.
