# seedmix

seedmix prices custom meadow seed mixes for a mail-order seed company. A customer gives the meadow's area, how thickly to sow it, and each species' share. seedmix works out how much seed that takes, chooses economical lots from the company's catalog, and returns a bill and a label for the bag. It can also record the sale, by taking that seed out of stock. It's a library written in Stet, with a small command that drives it.

Three terms come from the seed trade:

- A **lot** is one batch of a species' seed. It has its own price, its own stock, and its own laboratory test, which is valid only until a given date.
- **Live seed** is the part of a lot that will grow. The test gives the lot's *purity*, which is how much of its weight is seed of that species, and its *germination*, which is how much of that seed sprouts. So 100 g with 85% purity and 80% germination hold 68 g of live seed.
- A **quantity break** is a lower price for buying more of a lot. If a lot costs 68.00 a kilogram, or 59.00 from 250 g, then any weight of 250 g or more is all charged at 59.00.

## Pricing a mix

Run these from the top of this folder. They price [a meadow of 500 m²](example/request.json) from [a catalog of three species](example/catalog.json).

    stet build src/seedmix/main.stet -o tmp/seedmix
    tmp/seedmix example/catalog.json example/request.json --date 2027-01-07

That prints the bill, and then the bag label:

    Species             Live seeds     Weight  Per kg    Cost
    Little bluestem         120000  335.000 g   59.00   19.77
    Black-eyed Susan         70000   24.900 g   90.00    2.24
    Butterfly milkweed       10000   94.000 g  820.00   77.08
    Blending fee                                         7.50
    Price                                              106.59

    Custom meadow mix for 500 m²
    Species             Lot       Weight  Of bag  Purity  Germination  Tested
    Little bluestem     LB-26  335.000 g  73.80%  85.00%       80.00%  2026-11-02
    Black-eyed Susan    BS-26   24.900 g   5.49%  98.50%       88.00%  2026-10-19
    Butterfly milkweed  BM-26   94.000 g  20.71%  96.25%       74.00%  2026-12-01
    Net weight                 453.900 g
    Sell by 2027-07-31

`--date` is the day of the sale, which is today in the local time zone if it's left out. For a sale that has to wait for others, that's the day on which it gets its turn.

## Selling it

A quote changes nothing. With `--sell`, the command first saves the catalog with each lot's stock lowered by its weight on the label, and then prints the quote. So try it on a copy of [the same catalog with stock](example/stocked_catalog.json):

    cp example/stocked_catalog.json tmp/catalog.json
    tmp/seedmix tmp/catalog.json example/request.json --date 2027-01-07 --sell

That prints the same bill and label as above. In tmp/catalog.json, the `stock_grams` of LB-26 has gone from 600 to 265, and that of BM-26 from 200 to 106. BS-26 has no stock figure, so it never runs out. If you sell again, the bluestem comes from two lots and the price is 108.55. A third sale is refused:

    seedmix: not enough "Butterfly milkweed" in stock: 10000 live seeds wanted, 1282 on hand

Emptied lots stay listed, and every other value is kept, in an indented layout. Sales that run at the same time on one machine take turns. An editor doesn't, so don't save the catalog from one that opened it before a sale.

The command exits with 1 if the mix is refused, and 2 for a wrong argument or file. It exits with 3 if a sale couldn't be saved or output was lost, and the message then says whether the sale was recorded. If the disk fails at the very end of the save, it says that the sale may have been, so check the stock before you sell again.

Ctrl-C, SIGTERM or a hang-up stops a sale that's waiting for its turn. One that's further on either leaves the catalog untouched, or is saved and prints its quote or a message that it was recorded. Either way, the command then ends by that signal. After a forced kill, a second Ctrl-C or a power cut, a sale may have been recorded without a word, so check the stock before you sell again. Do that too if you closed the terminal that it was printing to.

## Limits

- Nothing catches a mistyped break, price or expiry date. A lot whose price was left at 0 is given away, and one whose test is typed as valid through 2062 instead of 2026 goes on being sold.
- [Topping up](#topping-up) can add any amount of seed, and so change the bag's proportions, to save a cent. If a lot costs 100.00, and its break from 5,000 g is typed as 8.00 instead of 80.00, a bag of 410 g for 41.00 becomes one of 5,000 g for 40.00.
- A sale parts the catalog from its hard links, which keep the old stock. Symbolic links work.
- A sale that's under way misses a `chmod` or a repointed symbolic link. It puts the old permissions back, and lowers the stock in the file that the link pointed to before.

## The inputs

Start from [example/catalog.json](example/catalog.json) and [example/request.json](example/request.json). Every field but `breaks`, `stock_grams` and `top_up` is required, and an unknown one is refused.

A catalog is refused if it lists a species twice, or a lot twice in one species, and the command's message names it. That check ignores case, stray spaces and invisible characters, and counts the dashes U+2010 to U+2015 and the minus sign U+2212 as "-". Look-alike letters of different alphabets still differ, so it won't notice a Cyrillic "В" in place of a Latin "B". A request has to match a species' name exactly, and names print as they were typed.

| Field | Meaning | Decimal places |
|-|-|-|
| `square_meters` | The meadow's area | 2 |
| `seeds_per_square_meter` | The seeding rate, in live seeds of all species together | 0 |
| `mix` | Each species' percentage of the live seeds. They add up to 100 | 2 |
| `top_up` | `true` to raise a weight where that costs less, or `false`, which is the default | |
| `blending_fee` | Charged once for the bag | 2 |
| `seeds_per_gram` | Seeds in a gram of pure seed | 3 |
| `increment_grams` | The step in which the species is weighed | 3 |
| `purity`, `germination` | The lot's test results, as percentages | 2 |
| `tested_on`, `valid_through` | The first and last days on which the lot can be sold | |
| `stock_grams` | How much of the lot there is, which is 0 or more | 3 |
| `per_kg` | The price of a kilogram of bulk seed | 2 |
| `breaks`, `from_grams` | From this weight up, the break's `per_kg` applies to the whole weight | 3 |

## The library

Add this folder to your Stet project with `stet add DIR shop/seedmix`, where `shop` is any scope that you like. Then call `seedmix.quote` with a catalog, a request and the day of the sale. It reads no files and no clock. The inputs are plain records, which you can build yourself or read from JSON:

```stet
import json
import time { Date }
import shop/seedmix { Catalog, Request }

pub fn price_tag(catalog_json: Str, today: Date) -> Text {
  meadow = Request {
    square_meters: 40,
    seeds_per_square_meter: 400,
    mix: Map.of_pairs([("Little bluestem", 70), ("Black-eyed Susan", 30)]),
  }
  quote = seedmix.quote(json.decode_strict<Catalog>(catalog_json), meadow, today)
  "{quote.label.net_weight} g for {quote.price}"
}
```

A quote has `lines`, `blending_fee`, `price` and `label`, and `bill()` and `label.text()` print them. If the request has `top_up: true`, its `grams_added` and `money_saved` say what that did, and they're 0 if nothing was raised. `grams_added` is negative if the bag got lighter. Each line is a species, with its `live_seeds`, its `cost`, and `offers` that give the `lot`, `weight`, `per_kg` and `cost` of each lot used. `quote` can fail with `unknown_species(name)`, `no_usable_lot(name)`, `not_enough(name, wanted, on_hand)` or `too_large`.

`seedmix.sell` takes the same arguments and fails in the same ways. It returns the `quote` and the `catalog` after the sale, which is yours to save.

## How a mix is priced

Each species is priced by itself:

1. The live seeds wanted are area × seeding rate × the species' share.
2. A lot's weight is those seeds ÷ (seeds per gram × purity × germination), rounded up to the species' weighing increment.
3. Its cost is that weight at the best rate that it reaches, to the nearest cent, with a half rounded up.
4. Of the lots with a current germination test and enough in stock, the one that costs least is chosen, unless the species is split as below. A tie goes to the test that expires first, and then to the lot listed first.

The price is those costs plus a blending fee. If any species can't be supplied, the whole mix is refused.

### Stock and splitting

A lot may have `stock_grams`, and never runs out without it. Only whole increments of stock can be sold. A lot is *short* if it has an increment in stock, but can't supply the species alone. A species that has short lots may be split among several, in this way:

1. Short lots are ranked by price per live seed, at the rate that their sellable stock reaches.
2. There's a plan for each k from 0 up. It empties the first k short lots, and finishes with the cheapest other lot that has enough for the seeds still wanted.
3. From the last emptied lot to the first, every increment that the plan can spare is put back.
4. Each lot is charged by itself, with the breaks that its own weight reaches. The cheapest plan wins, and on a tie the lowest k.

Only those plans are tried, and another split can cost much less when it reaches a quantity break. Say that a meadow takes 1,000 g. Lot A has 200 g at 49.00, and lot B has 900 g at 100.00, or 50.00 from 900 g. Without `top_up`, the bag is 200 g of A and 800 g of B for 89.80, where 100 g of A and 900 g of B would cost 49.90. Topping up finds that one, but doesn't try every split either.

Each lot that's used has its own row on the bill and the label. A species with too little in all is refused, as in `not enough "Little bluestem" in stock: 120000 live seeds wanted, 89570 on hand`.

The time grows with the square of a species' short lots. 1,000 take about 0.01 s, and 20,000 about 2 s.

### Topping up

A bag that's just under a quantity break can cost more than a larger one. With `"top_up": true` in the request, lots and weights are first chosen as above. Then each row is taken by itself, and is raised to reach one of its lot's breaks if that saves at least a cent. Of several breaks it takes the cheapest, and on a tie the lighter. The raised weight is a whole number of increments, and has to be in stock.

Then each species' rows are taken in turn, from its last on the bill to its first. Each is cut to the weighable amount that costs least and still leaves the species enough live seed, and on a tie to the lighter, if that saves at least a cent. A row that's cut to nothing leaves the bill and the label, and doesn't set the sell-by date.

Lots that weren't chosen aren't reconsidered, even if one would be cheaper at its own break. A species that's topped up may hold increments that it doesn't need, where leaving them out would save nothing.

The bill, the label and a sale use the final weights, and "Live seeds" still shows what was requested. If any money was saved, the bill has one more line after Price, with the bag's totals: `Topping up adds 6.000 g and saves 3.08`. It may add 0.000 g, and if the bag got lighter it reads `Topping up removes 50.000 g and saves 5.80`.

## What's proved, and what isn't

Every proof assumes that the machine has enough memory. Seeds, milligrams and cents are counted in 64 bits, and an amount *fits* if they can hold it. For a weight, that's up to 9 billion tonnes.

These are proved of every quote that the library returns:

- It has each requested species once, in the request's order, and each species' lots in the catalog's order. Each weight is a multiple of the species' increment. A species' lots together supply at least the live seed requested. Without `top_up`, they wouldn't with one increment less of any.
- No row could be cut, to a weighable amount or to nothing, so that it costs less and still leaves its species enough live seed.
- The bag holds no more of a lot than is in stock.
- Every lot in it has a test that's current on the day of the sale, and the label's sell-by date is the last day on which all those tests are valid.
- No species costs more than it would from any single lot with a current test and enough in stock, at the least weighable amount that's enough. A lot is passed over if that weight doesn't fit.
- Without `top_up`, a single lot wins a tie with a split. Between single lots, the test that expires first wins, and then the lot listed first.
- A species without stock figures comes from one lot.
- Each lot's cost is its weight at the best rate that it reaches, and the price is those costs plus the catalog's fee.
- The label has the request's area, and the species, lots, test results and weights that are charged for. Its weights add up to its net weight exactly.
- The label's "Of bag" percentages add up to 100.00, and each is less than 0.01% from its own ingredient's part of the weight.

These are proved of a request with `top_up`, against the same request without it:

- It gets a price or is refused just as that one is, and has the same species and live seeds.
- Each species is unchanged or costs less, and has only lots that it would have had anyway. Each row that's left is unchanged or costs less too.
- No row would cost less at any weighable amount of its lot that's in stock and no lighter than before, or cost the same at a lighter one of those. The exception is a bag whose net weight wouldn't fit once its rows were raised, which may be left as it was.
- The grams added and the money saved are exactly the differences in net weight and in price. Without `top_up`, both are 0.

These are proved of the library's `sell`:

- It succeeds just when `quote` does, and gives the same quote.
- Each stocked lot's remainder plus its weight on the label is exactly what it had. No other lot gains a stock figure, and nothing else in the catalog changes, including the order of species and lots.

These are proved about when a mix gets a price:

- It's refused only for a true reason: a requested species isn't in the catalog, or has no usable lot, or has too little stock, or the mix is too large. A usable lot has a current test and some live seed. With too little stock, the seeds wanted and on hand are the true numbers.
- Too large means that a species' seeds don't fit, or that the net weight or the price doesn't, for some choice of lots that meets the rules above. It can also mean that no single lot can supply a species at a weight and a cost that fit. That reason is only given if one of its usable lots never runs out, or the value of its stock doesn't fit.
- An ordinary order always gets a price, however many species it has, with or without `top_up` (src/ordinary.stet). The library takes larger orders too, but ordinary means:
  - The meadow is up to 1 km², at up to 10,000 seeds to the m², and the fee is up to 1,000,000.00.
  - Each species has enough in stock, and an increment of up to 100 kg. Any counted stock of it is worth up to 1,000,000,000,000.00 before breaks.
  - Each usable lot has at least 100 live seeds in a kilogram, which costs up to 50,000.00.
- `quote`, `sell`, `bill()` and `label.text()` never panic.

It's also proved that the check for a species or a lot that's listed twice compares every pair of names, and that the check on a price list passes just when no break raises the price or contradicts another. So every break is the rate charged at its own weight.

The proofs stop at the values in a quote and a sale. These parts are only tested:

- **Which split is chosen:** the rank of short lots, the lot that finishes, the order of putting back, and that the cheapest plan wins. The proofs compare a split's cost only with single lots that have enough. A split that isn't tried can cost much less, if it reaches a large quantity break.
- **Which cuts are made** after topping up: their order, that each is the cheapest and then the lightest, and that a bag too heavy to raise is always left as it was.
- **The printed text.** On drawn mixes, every cell of the bill and the label, and the line on topping up, is compared with a slow model. The printed costs and fee are added up to the printed price, and the printed weights to the net weight. The columns' layout is checked on examples only.
- **Which refusal is given** when several species have a problem, and its wording.
- **Reading and writing JSON,** which names are refused, and which two read the same.
- **The command,** including how it finds today's date, and that it doesn't panic. `--sell` is tried with sales at the same time, and with a kill, a power cut, a failing disk and each of the three signals at each step of the save.

Whole quotes, sales and refusals are also compared with that model, which shares no code with the library or its claims. The drawn mixes have 1 to 120 species, up to 11 lots of each, with and without stock and `top_up`, and up to 4 breaks to a lot, and use every decimal place that the inputs allow. Scripts price and sell the largest mix, of 10,000 species, with and without `top_up`. They price a species with very many lots or breaks, top up and cut both kinds, and price one with 1,000 short lots within a second. One sends signals to real sales. Another adds the library to a new project, and runs the example above there.

The inputs' ranges and rules, such as that the shares add up to 100, are checked at run time. JSON that breaks one is refused with the reason, and building such a record in code panics. Each edit of a record checks it again, so fill a large Map or List first, and then put it in the catalog.
