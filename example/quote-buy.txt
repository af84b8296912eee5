Conversion quote for Harbor Freightways
Converts on 2027-04-01. Everything renews on 2028-04-01.

Old rights:
  Lot  Product     Licenses  Upgraded  Surrendered  Kept  Cores used  Conversion
  P-1  Standard           6         2            3     1           6  2.5 Team each
  P-2  Enterprise         1         0            1     0           8  8 Advanced each
  P-3  Enterprise         1         0            0     1           0  support lapsed too long
  U-1  Enterprise         2         0            2     0          16  8 Advanced each

Covered installations:
  Installation  Edition   Cores  Bought  From
  orders        Advanced     20       0  U-1 (16), P-2 (4)
  warehouse     Advanced     12       8  P-2 (4)
  intranet      Team          4       0  P-1 (4)
  staging       Team          2       0  P-1 (2)

Gaps, which this quote doesn't cover: none

Subscriptions:
  Edition   Cores  Bought      Price   Discount
  Team          6       0   2,400.00    -360.00
  Advanced     32       8  35,200.00  -3,960.00

Support adjustments:
  Lot  Licenses       For                 Days                       Amount
  P-1  3 surrendered  unused S-1          2027-04-01 to 2027-06-30  -673.15
  P-1  1 kept         support to renewal  2027-07-01 to 2028-03-31   676.23
  P-2  1 surrendered  lapsed support      2027-02-01 to 2027-03-31   969.86
  U-1  2 surrendered  unused S-1          2027-04-01 to 2027-06-30  -448.76

Subscriptions      37,600.00
Trade-in discount  -4,320.00
Support charged     1,646.09
Support credited   -1,121.91
Amount due (USD)   33,804.18
