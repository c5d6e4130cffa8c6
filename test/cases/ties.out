Truck Lorry: 2500 of 4000 kg, 6 of 6 pallets
  Pallet  Town   Goods      Set    Aid group     Kg
  W1      Arden  water             Wellspring   600
  T2      Arden  tents             Wellspring   200
  W2      Brill  water             Harvest      700
  T3      Brill  tents             Shelter Now  650
  G1      Brill  generator  Power  Harvest      300
  C1      Brill  cable      Power  Shelter Now   50

Days of supply, lowest first
  Town   Essential  Delivered  Before  After
  Brill  water            700    1.00   2.16
  Arden  water            600    1.00   3.00

Aid groups
  Aid group      Kg  Pallets  Deferred
  Harvest      1000        2         1
  Shelter Now   700        2         0
  Wellspring    800        2         0

Deferred: 1 pallet
  Pallet  Town   Goods  Set  Aid group   Kg  Reason
  T1      Arden  tents       Harvest    200  no truck that reaches the town has enough room left

Order of choice
  Turn  Pallets  Town   Why
     1  W2       Brill  1.00 days of water left
     2  W1       Arden  1.00 days of water left
     3  T3       Brill  room was left after the essentials
     4  T2       Arden  room was left after the essentials
     5  G1, C1   Brill  room was left after the essentials
