# Notes

## Open questions
SPEC.md is silent on these. Each has the answer that the program gives today.

- **Is a proportion by seed count or by weight?** By count of live seeds, since the spec corrects for seed size.
- **Should a weight be raised to reach a quantity break?** It isn't, since that would change the meadow's proportions. So a bag just under a break can cost more than a slightly larger one: the example mix costs 112.00 for 528 m², and 104.84 for 533 m². The alternative is to sell the break's weight whenever that's cheaper.
- **How long does a germination test last?** That differs by country and crop, so each test carries its own last valid day.
- **Can a lot run out?** The spec gives no stock levels, so a listed lot is taken to have enough. Each species comes from one lot.
- **Is any lot too poor to sell?** Only one with no live seed. A lot with 1% germination wins if it's cheap enough, at 100 times the weight, and a purity that's typed as 0.85 for 85% is taken for 0.85%. The alternative is a least purity and germination.
- **May rounding up change a small meadow's proportions?** It may, by any amount. For 1 m², the example's 5 g step supplies 874 live bluestem seeds where 240 were asked for. The alternative is a least order.
- **What if the cheapest lot would weigh more than 64 bits of milligrams hold,** which is 9 billion tonnes? It's passed over for a dearer one, which is the one exception to rule 4. The alternative is to refuse the mix.

## Rules that must always hold
1. I get at least the live seed that I asked for, of every species.
2. Each species is an amount that the scale can weigh, and I'm not sold one step more than I need.
3. I'm never sent seed whose germination test has expired.
4. No other lot with a current test would have supplied my seed for less.
5. The ingredient weights on my label add up to the bag's net weight exactly.
6. I pay for the seed in the bag, with every quantity break that it reaches, and one blending fee. Nothing else.
7. If every species that I ask for can be supplied, I get a price, unless the order is too large for 64 bits.
8. The costs and the fee on my bill add up to its price, and my label describes my meadow and my bag.

## Other rules
- A species' live seeds are rounded up to a whole seed before they're turned into a weight. The bill shows that count, and the bag may hold more.
- Of two lots that cost the same, the one whose test expires first is chosen, and then the one listed first.
- A lot whose test is dated after the day of the sale isn't chosen, nor is one with no live seed.
- The blending fee is charged on every bag, even one of a single species.
- Species are matched by their exact names, and are printed in the request's order.
- A catalog is refused if it lists a species twice, or a lot twice in one species, if a quantity break raises the price or contradicts another, if a test expires before its date, or if a name is blank or has control characters.
- Those checks go by how a name reads. They ignore invisible characters, stray spaces and how an accent was typed, so "LB-26 " repeats "LB-26". Case counts, and so does the alphabet of a letter that looks like another's.
- The label's percentages are rounded so that they add up to 100.00, and each is less than 0.01% from exact. So two equal weights can differ by 0.01%, and a trace can show as 0.00%.
- There's no upper limit on an order, except that its seeds, milligrams and cents have to fit in 64 bits. One that doesn't is refused as too large. A dearer lot isn't chosen to make the net weight fit.
- If several species can't be supplied, the refusal is about the first of them in the request.
