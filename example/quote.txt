Species             Live seeds     Weight  Per kg    Cost
Little bluestem         120000  335.000 g   59.00   19.77
Black-eyed Susan         70000   24.900 g   90.00    2.24
Butterfly milkweed       10000   94.000 g  820.00   77.08
Blending fee                                         7.50
Price                                              106.59

Custom meadow mix for 500 m²
Species             Lot       Weight  Of bag  Purity  Germination  Tested
Little bluestem     LB-26  335.000 g  73.80%  85.00%       80.00%  2026-11-02
Black-eyed Susan    BS-26   24.900 g   5.49%  98.50%       88.00%  2026-10-19
Butterfly milkweed  BM-26   94.000 g  20.71%  96.25%       74.00%  2026-12-01
Net weight                 453.900 g
Sell by 2027-07-31
