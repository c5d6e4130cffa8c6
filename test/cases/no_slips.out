Truck Lorry: 1500 of 4000 kg, 5 of 5 pallets
  Pallet  Town   Goods  Set   Aid group     Kg
  P1      Arden  pump   Well  Shelter Now  400
  H1      Arden  hoses  Well  Shelter Now  100
  F1      Arden  food         Harvest      500
  P2      Brill  pump   well  Shelter Now  400
  H2      Brill  hoses  well  Shelter Now  100

Days of supply, lowest first
  Town   Essential  Delivered  Before  After
  Arden  food               0    2.00   2.00
  Arden  water            900    0.00   3.00
  Brill  water            900    1.00   4.00

Aid groups
  Aid group      Kg  Pallets  Deferred
  Harvest       500        1         1
  Shelter Now  1000        4         0

Deferred: 1 pallet
  Pallet  Town   Goods  Set  Aid group   Kg  Reason
  F2      Brill  food        Harvest    500  no truck that reaches the town has enough room left

Order of choice
  Turn  Pallets  Town   Why
     1  P1, H1   Arden  0.00 days of water left
     2  P2, H2   Brill  1.00 days of water left
     3  F1       Arden  room was left after the essentials
