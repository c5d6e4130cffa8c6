Truck T1: 1680 of 1690 kg, 3 of 7 pallets
  Pallet  Town   Goods  Set  Aid group    Kg
  W1      Arden  water       Wellspring  560
  W5      Arden  water       Wellspring  560
  W8      Arden  water       Wellspring  560

Truck T2: 1140 of 1240 kg, 3 of 3 pallets
  Pallet  Town   Goods  Set  Aid group    Kg
  W2      Arden  water       Wellspring  380
  W4      Arden  water       Wellspring  380
  W6      Arden  water       Wellspring  380

Truck T3: 1470 of 1530 kg, 3 of 7 pallets
  Pallet  Town   Goods  Set  Aid group    Kg
  W3      Arden  water       Wellspring  490
  W7      Arden  water       Wellspring  490
  W9      Arden  water       Wellspring  490

Days of supply, lowest first
  Town   Essential  Delivered  Before  After
  Arden  water           4290    0.00   0.47

Aid groups
  Aid group      Kg  Pallets  Deferred
  Shelter Now     0        0         1
  Wellspring   4290        9         0

Deferred: 1 pallet
  Pallet  Town   Goods  Set  Aid group     Kg  Reason
  X1      Arden  tents       Shelter Now  200  no truck that reaches the town has enough room left

Order of choice
  Turn  Pallets  Town   Why
     1  W1       Arden  0.00 days of water left
     2  W2       Arden  0.06 days of water left
     3  W3       Arden  0.10 days of water left
     4  W4       Arden  0.15 days of water left
     5  W5       Arden  0.20 days of water left
     6  W6       Arden  0.26 days of water left
     7  W7       Arden  0.30 days of water left
     8  W8       Arden  0.36 days of water left
     9  W9       Arden  0.42 days of water left
