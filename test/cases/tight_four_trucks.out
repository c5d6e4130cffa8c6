Truck T1: 1770 of 1770 kg, 3 of 7 pallets
  Own load: spare wheel 90 kg
  Pallet  Town   Goods  Set  Aid group    Kg
  W2      Arden  water       Wellspring  560
  W3      Arden  water       Wellspring  560
  W4      Arden  water       Wellspring  560

Run of T1: 90 of 480 minutes, 1 of 2 stops
  Stop  Town   Arrives  Unload
     1  Arden       30  W2, W3, W4

Truck T2: 1470 of 1490 kg, 3 of 7 pallets
  Pallet  Town   Goods  Set  Aid group    Kg
  W8      Brill  water       Wellspring  490
  W9      Brill  water       Wellspring  490
  W12     Arden  water       Wellspring  490

Run of T2: 160 of 480 minutes, 2 of 2 stops
  Stop  Town   Arrives  Unload
     1  Arden       30  W12
     2  Brill       85  W8, W9

Truck T3: 1590 of 1610 kg, 3 of 4 pallets
  Pallet  Town   Goods  Set  Aid group    Kg
  W11     Brill  water       Wellspring  530
  W1      Arden  water       Wellspring  530
  W7      Arden  water       Wellspring  530

Run of T3: 160 of 480 minutes, 2 of 2 stops
  Stop  Town   Arrives  Unload
     1  Arden       30  W1, W7
     2  Brill       85  W11

Truck T4: 1440 of 1440 kg, 3 of 3 pallets
  Pallet  Town   Goods  Set  Aid group    Kg
  W5      Brill  water       Wellspring  480
  W6      Arden  water       Wellspring  480
  W10     Arden  water       Wellspring  480

Run of T4: 160 of 480 minutes, 2 of 2 stops
  Stop  Town   Arrives  Unload
     1  Arden       30  W6, W10
     2  Brill       85  W5

Days of supply, lowest first
  Town   Essential  Delivered  Before  After
  Arden  water           4190    0.00   0.69
  Brill  water           1990    0.10   0.76

Aid groups
  Aid group      Kg  Pallets  Deferred
  Shelter Now     0        0         1
  Wellspring   6180       12         0

Deferred: 1 pallet
  Pallet  Town   Goods  Set  Aid group     Kg  Reason
  X1      Arden  tents       Shelter Now  200  no truck that reaches the town has enough room left
