# Notes

## Open questions
SPEC.md is silent on these. Each has the answer that the program gives today.

- **Is a proportion by seed count or by weight?** By count of live seeds, since the spec corrects for seed size.
- **Should a weight be raised to reach a quantity break?** It isn't, since that would change the meadow's proportions. So a bag just under a break can cost more than a slightly larger one.
- **How long does a germination test last?** That differs by country and crop, so each test carries its own last valid day.
- **Can a lot run out?** The spec gives no stock levels, so a listed lot is taken to have enough. Each species comes from one lot.

## Rules that must always hold
1. I get at least the live seed that I asked for, of every species.
2. Each species is an amount that the scale can weigh, and I'm not sold one step more than I need.
3. I'm never sent seed whose germination test has expired.
4. No other lot with a current test would have supplied my seed for less.
5. The ingredient weights on my label add up to the bag's net weight exactly.
6. I pay for the seed in the bag, with every quantity break that it reaches, and one blending fee. Nothing else.

## Other rules
