Truck Lorry: 1500 of 2000 kg, 1 of 2 pallets
  Own load: diesel 1000 kg
  Pallet  Town   Goods  Set  Aid group    Kg
  W2      Arden  water       Wellspring  500

Days of supply, lowest first
  Town   Essential  Delivered  Before  After
  Arden  water            450    0.00   1.50

Aid groups
  Aid group    Kg  Pallets  Deferred
  Wellspring  500        1         1

Deferred: 1 pallet
  Pallet  Town   Goods  Set  Aid group    Kg  Reason
  W1      Arden  water       Wellspring  900  no truck that reaches the town has enough room left

Order of choice
  Turn  Pallets  Town   Why
     1  W2       Arden  0.00 days of water left
