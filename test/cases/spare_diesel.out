Truck Lorry: 220 of 2000 kg, 1 of 1 pallets
  Own load: diesel 20 kg
  Pallet  Town   Goods  Set  Aid group     Kg
  T1      Arden  tents       Shelter Now  200

Truck Van: 600 of 700 kg, 1 of 1 pallets
  Pallet  Town   Goods  Set  Aid group   Kg
  F2      Brill  food        Harvest    600

Days of supply, lowest first
  Town   Essential  Delivered  Before  After
  Arden  food               0    0.00   0.00
  Brill  food             600    1.00  13.00

Aid groups
  Aid group     Kg  Pallets  Deferred
  Harvest      600        1         3
  Shelter Now  200        1         0

Deferred: 3 pallets
  Pallet  Town   Goods  Set  Aid group    Kg  Reason
  F1      Arden  food        Harvest     500  every truck that could take it has an incompatible own load
  F3      Brill  food        Harvest     500  no truck that reaches the town has enough room left
  F4      Arden  food        Harvest    1981  too heavy or bulky for any truck that reaches the town, even an empty one
