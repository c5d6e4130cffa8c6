Truck Lorry: 2000 of 2000 kg, 4 of 5 pallets
  Own load: spare wheel 90 kg, diesel 400 kg
  Pallet  Town   Goods  Set  Aid group     Kg
  W1      Arden  water       Wellspring   600
  W2      Brill  water       Wellspring   600
  T1      Brill  tents       Shelter Now  310

Days of supply, lowest first
  Town   Essential  Delivered  Before  After
  Arden  water            600    0.00   2.00
  Brill  water            600    1.00   3.00

Aid groups
  Aid group      Kg  Pallets  Deferred
  Shelter Now   310        1         1
  Wellspring   1200        2         1

Deferred: 2 pallets
  Pallet  Town   Goods      Set  Aid group      Kg  Reason
  W3      Arden  water           Wellspring    450  no truck that reaches the town has enough room left
  G1      Arden  generator       Shelter Now  1511  too heavy or bulky for any truck that reaches the town, even an empty one

Order of choice
  Turn  Pallets  Town   Why
     1  W1       Arden  0.00 days of water left
     2  W2       Brill  1.00 days of water left
     3  T1       Brill  room was left after the essentials
