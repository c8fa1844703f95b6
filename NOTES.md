# Notes

## Open questions
None.

## Rules that must always hold
1. A species' lots together supply at least the live seed that I asked for.
2. Each lot's weight is an amount that the scale can weigh, and no increment of any could be left out, unless its species was topped up.
3. I'm never sent seed whose germination test has expired. Without `--date`, that's judged on the day on which my sale gets its turn.
4. No species costs more than the least weight that's enough would, from any single lot with a current test and enough stock. The one exception is a lot that would weigh more than 64 bits of milligrams hold, which is 9 billion tonnes, and is passed over.
5. The ingredient weights on my label add up to the bag's net weight exactly.
6. I pay for each lot in the bag, with every quantity break that its own weight reaches, and one blending fee. Nothing else.
7. If current lots hold enough sellable seed of every species that I ask for, I get a price, unless the order is too large for 64 bits.
8. The costs and the fee on my bill add up to its price, and my label describes my meadow and my bag.
9. No bag holds more of a lot than is in stock. A catalog that lists a lot or a species twice is refused, so that the same stock can't be sold under two spellings.
10. After a sale, each stocked lot's remainder plus its weight on the label is exactly what it had. Every other value in the catalog is kept, and so is the order of species and lots.
11. A quote changes nothing, and nor does a sale that's refused or can't be saved, apart from a disk that fails at the very end, as below. A sale is saved before it's printed, and simultaneous sales act as if one came after the other.
12. A topped-up species has at least the live seed that I asked for, only from lots that it would have had anyway. It's unchanged or costs less, and no row could be cut to cost less and still leave enough.
13. The grams added and the money saved are exactly the differences from the same request without `top_up`, in net weight and in price.
14. One Ctrl-C, SIGTERM or hang-up never leaves the stock lowered without my being told. A sale that's waiting for its turn stops promptly.

## Other rules
- Without `top_up`, a weight isn't raised to reach a quantity break. So a bag just under a break can cost more than a slightly larger one: the example mix costs 112.00 for 528 m², and 104.84 for 533 m².
- A break that falls between two increments is topped up to the heavier one, and is judged by what that weight costs. A break is passed over if that weight isn't in stock, or doesn't fit in 64 bits.
- Topping up may add any amount of seed, and so change the bag's proportions, to save a cent.
- If raising rows would make the bag too heavy for 64 bits of milligrams, no row of it is raised or cut, even if cutting would have made it fit.
- A raised row can be cut too, even below its weight without `top_up`. A row that costs 0.00 is never cut, since that saves nothing.
- A request that's refused without `top_up` is refused in the same way with it, even where topping up would bring its price within 64 bits.
- No lot with any live seed is too poor to sell. One with 1% germination wins if it's cheap enough, and a purity that's typed as 0.85 is taken for 0.85%.
- Rounding up may change a small meadow's proportions by any amount, and there's no least order.
- A species' live seeds are rounded up to a whole seed before they're turned into a weight. The bill shows that count, and the bag may hold more.
- Of two lots that cost the same, the one whose test expires first is chosen, and then the one listed first. Short lots with the same price per live seed are ranked in that way too.
- A lot that's emptied and then wholly put back has no row on the bill or the label.
- A lot's stock is lowered only by its weight on the label, so a remainder of less than one increment stays in the catalog.
- A plan whose cost doesn't fit in 64 bits is passed over, as a lot is.
- Every sale rewrites the catalog, even if no lot in it has stock. Numbers get all their decimal places, and a lot without breaks gets `"breaks": []`.
- If the disk fails after the new catalog has taken the old one's place, the sale isn't undone, since another may have followed it. No quote is printed, the exit is 3, and the message says that the sale may have been recorded.
- A saved sale gives up on its quote if a slow disk or reader holds that up for 5 to 7 s after a signal, and says that the sale was recorded. It waits for as long as it takes for the disk, and for that message to be read.
- Without `--date`, a sale waits for its turn even if it would be refused today, since a lot's test may be current by then.
- A sale that's refused or has bad input exits with 1 or 2, even if the catalog couldn't have been saved.
- A `stock_grams` of null is refused, and isn't taken for a lot that never runs out.
- A lot whose test is dated after the day of the sale isn't chosen, nor is one with no live seed.
- The blending fee is charged on every bag, even one of a single species.
- Species are matched by their exact names, and are printed in the request's order.
- A catalog is refused if it lists a species twice, or a lot twice in one species, if a quantity break raises the price or contradicts another, if a test expires before its date, or if a name is blank or has control characters.
- Those checks go by how a name reads. They ignore invisible characters, stray spaces and how an accent was typed, so "LB-26 " repeats "LB-26". Case is ignored by Unicode's default rules, so "ß" repeats "SS", and Turkish "İ" and "ı" both differ from "i".
- The label's percentages are rounded so that they add up to 100.00, and each is less than 0.01% from exact. So two equal weights can differ by 0.01%, and a trace can show as 0.00%.
- There's no upper limit on an order, except that its seeds, milligrams and cents have to fit in 64 bits. One that doesn't is refused as too large, and seeds that don't fit are refused in that way whatever the stock. A dearer lot isn't chosen to make the net weight fit.
- If several species can't be supplied, the refusal is about the first of them in the request.
