Truck Lorry: 100 of 1000 kg, 1 of 2 pallets
  Pallet  Town   Goods  Set  Aid group    Kg
  W2      Arden  water       Wellspring  100

Truck Cart: 0 of 500 kg, 0 of 16 pallets

Days of supply, lowest first
  Town   Essential  Delivered  Before  After
  Arden  water            100    0.00   0.33

Aid groups
  Aid group    Kg  Pallets  Deferred
  Wellspring  100        1         1

Deferred: 1 pallet
  Pallet  Town   Goods  Set  Aid group     Kg  Reason
  W1      Arden  water       Wellspring  1000  no truck that reaches the town has enough room left

Order of choice
  Turn  Pallets  Town   Why
     1  W2       Arden  0.00 days of water left
