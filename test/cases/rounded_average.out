Truck Lorry: 501 of 600 kg, 1 of 1 pallets
  Pallet  Town   Goods  Set  Aid group    Kg
  W2      Arden  water       Wellspring  501

Truck Van: 400 of 401 kg, 1 of 1 pallets
  Pallet  Town   Goods  Set  Aid group    Kg
  W1      Arden  water       Wellspring  400

Days of supply, lowest first
  Town   Essential  Delivered  Before  After
  Arden  water           1001    0.00   3.33

Aid groups
  Aid group    Kg  Pallets  Deferred
  Wellspring  901        2         0

Deferred: 0 pallets

Order of choice
  Turn  Pallets  Town   Why
     1  W1       Arden  0.00 days of water left
     2  W2       Arden  1.66 days of water left
