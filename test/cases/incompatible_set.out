Truck Lorry: 1200 of 2000 kg, 2 of 3 pallets
  Pallet  Town   Goods  Set  Aid group    Kg
  W2      Arden  water       Wellspring  600
  W1      Brill  water       Wellspring  600

Truck Van: 0 of 50 kg, 0 of 1 pallets

Days of supply, lowest first
  Town   Essential  Delivered    Before     After
  Arden  water            600      0.50      2.50
  Brill  water            600  not used  not used

Aid groups
  Aid group      Kg  Pallets  Deferred
  Shelter Now     0        0         2
  Wellspring   1200        2         0

Deferred: 2 pallets
  Pallet  Town   Goods   Set   Aid group     Kg  Reason
  D1      Arden  diesel  Camp  Shelter Now  200  its set has goods that can't share a truck
  F1      Arden  food    Camp  Shelter Now  300  its set has goods that can't share a truck

Order of choice
  Turn  Pallets  Town   Why
     1  W2       Arden  0.50 days of water left
     2  W1       Brill  room was left after the essentials
