# Notes

## Open questions
SPEC.md is silent on these. Each has the answer that the program gives today.

- **Is a proportion by seed count or by weight?** By count of live seeds, since the spec corrects for seed size.
- **Should a weight be raised to reach a quantity break?** It isn't, since that would change the meadow's proportions. So a bag just under a break can cost more than a slightly larger one.
- **How long does a germination test last?** That differs by country and crop, so each test carries its own last valid day.
- **Can a lot run out?** The spec gives no stock levels, so a listed lot is taken to have enough. Each species comes from one lot.

## Rules that must always hold
1. I get at least the live seed that I asked for, of every species.
2. Each species is an amount that the scale can weigh, and I'm not sold one step more than I need.
3. I'm never sent seed whose germination test has expired.
4. No other lot with a current test would have supplied my seed for less.
5. The ingredient weights on my label add up to the bag's net weight exactly.
6. I pay for the seed in the bag, with every quantity break that it reaches, and one blending fee. Nothing else.
7. If every species that I ask for can be supplied, I get a price, unless the order is too large for 64 bits.
8. The costs and the fee on my bill add up to its price, and my label describes my meadow and my bag.

## Other rules
- A species' live seeds are rounded up to a whole seed before they're turned into a weight.
- Of two lots that cost the same, the one whose test expires first is chosen, and then the one listed first.
- A lot whose test is dated after the day of the sale isn't chosen, nor is one with no live seed.
- The blending fee is charged on every bag, even one of a single species.
- Species are matched by their exact names, and are printed in the request's order.
- A catalog is refused if it lists a species twice, or a lot twice in one species, if a quantity break raises the price or contradicts another, if a test expires before its date, or if a name is blank or has control characters.
- Those checks go by how a name reads. They ignore invisible characters, stray spaces and how an accent was typed, so "LB-26 " repeats "LB-26". Case counts, and so does the alphabet of a letter that looks like another's.
- The label's percentages are rounded so that they add up to 100.00, and each is less than 0.01% from exact. So two equal weights can differ by 0.01%, and a trace can show as 0.00%.
- There's no upper limit on an order, except that its seeds, milligrams and cents have to fit in 64 bits. One that doesn't is refused as too large. A lot whose own weight or cost doesn't fit is passed over, but a dearer lot isn't chosen to make the net weight fit.
- If several species can't be supplied, the refusal is about the first of them in the request.
