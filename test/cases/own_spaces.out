Truck Lorry: 1000 of 4000 kg, 3 of 3 pallets
  Own load: diesel 400 kg
  Pallet  Town   Goods  Set  Aid group    Kg
  W1      Arden  water       Wellspring  600

Truck Tender: 800 of 800 kg, 1 of 1 pallets
  Own load: diesel 800 kg

Truck Van: 600 of 700 kg, 1 of 1 pallets
  Pallet  Town   Goods  Set  Aid group    Kg
  W3      Brill  water       Wellspring  600

Days of supply, lowest first
  Town   Essential  Delivered  Before  After
  Arden  water            600    0.50   2.50
  Brill  water            600    1.00   3.00

Aid groups
  Aid group      Kg  Pallets  Deferred
  Shelter Now     0        0         2
  Wellspring   1200        2         1

Deferred: 3 pallets
  Pallet  Town   Goods  Set   Aid group     Kg  Reason
  W2      Arden  water        Wellspring   500  no truck that reaches the town has enough room left
  P1      Arden  pump   Well  Shelter Now  400  too heavy or bulky for any truck that reaches the town, even an empty one
  H1      Arden  hoses  Well  Shelter Now  100  too heavy or bulky for any truck that reaches the town, even an empty one
