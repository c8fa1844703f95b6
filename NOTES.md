# Notes

## Rules that must always hold
1. A species' lots together supply at least the live seed that I asked for.
2. Each lot's weight is an amount that the scale can weigh, and no increment of any could be left out, unless its species was topped up.
3. I'm never sent seed whose germination test has expired. Without `--date`, that's judged on the day on which my sale gets its turn.
4. No species costs more than the least weight that's enough would, from any single lot with a current test and enough stock. The one exception is a lot that would weigh more than 64 bits of milligrams hold, which is 9 billion tonnes, and is passed over.
5. The ingredient weights on my label add up to the bag's net weight exactly.
6. I pay for each lot in the bag, with every quantity break that its own weight reaches, and one blending fee. Nothing else.
7. If current lots hold enough sellable seed of every species that I ask for, I get a price, unless the order is too large for 64 bits.
8. The costs and the fee on my bill add up to its price, and my label describes my meadow and my bag.
9. No bag holds more of a lot than is in stock. A catalog that lists a lot or a species twice is refused, so that the same stock can't be sold under two spellings.
10. After a sale, each stocked lot's remainder plus its weight on the label is exactly what it had. Every other value in the catalog is kept, and so is the order of species and lots.
11. A quote changes nothing, and nor does a sale that's refused or can't be saved, apart from a disk that fails at the very end, as below. A sale is saved before it's printed, and simultaneous sales act as if one came after the other.
12. A topped-up species has at least the live seed that I asked for, only from lots that it would have had anyway. It's unchanged or costs less, and no row could be cut to cost less and still leave enough.
13. The grams added and the money saved are exactly the differences from the same request without `top_up`, in net weight and in price.
14. One Ctrl-C, SIGTERM or hang-up never leaves the stock lowered without my being told. A sale that's waiting for its turn stops promptly.

## Other rules
- A species' live seeds are rounded up to a whole seed before they're turned into a weight. The bill shows that count, and the bag may hold more.
- Rounding up may change a small meadow's proportions by any amount, and there's no least order.
- No lot with any live seed is too poor to sell. One with 1% germination wins if it's cheap enough, and a purity that's typed as 0.85 is taken for 0.85%.
- Of two short lots with the same price per live seed, the one whose test expires first ranks first, and then the one listed first.
- A lot that's emptied and then wholly put back has no row on the bill or the label.
- A break that falls between two increments is topped up to the heavier one, and is judged by what that weight costs.
- A raised row can be cut too, even below its weight without `top_up`.
- A lot, a plan or a break is passed over if its weight or its cost doesn't fit in 64 bits. An order whose totals don't fit is refused as too large, even if a dearer lot or topping up would make them fit, and so is one whose seeds don't fit, whatever the stock. If raising rows would make a bag too heavy, none is raised or cut, even if cutting would have made it fit.
- If several species can't be supplied, the refusal is about the first of them in the request.
- A catalog is refused if a quantity break raises the price or contradicts another, if a test expires before its date, if a name is blank or has control characters, or if a `stock_grams` is null.
- The check for repeats ignores how an accent was typed, and ignores case by Unicode's default rules. So "ß" repeats "SS", and Turkish "İ" and "ı" both differ from "i".
- Every sale rewrites the catalog, even if no lot in it has stock. Numbers get all their decimal places, and a lot without breaks gets `"breaks": []`.
- Without `--date`, a sale waits for its turn even if it would be refused today, since a lot's test may be current by then. With `--date`, it's refused at once.
- A sale that's refused or has bad input exits with 1 or 2, even if the catalog couldn't have been saved.
- If the disk fails after the new catalog has taken the old one's place, no quote is printed, and the sale isn't undone, since another may have followed it.
- A saved sale gives up on its quote if a slow disk or reader holds that up for 5 to 7 s after a signal, and says that the sale was recorded. It waits for as long as it takes for the disk, and for that message to be read.
