Truck Lorry: 940 of 1500 kg, 2 of 4 pallets
  Own load: water 40 kg, diesel 200 kg
  Pallet  Town   Goods  Set  Aid group    Kg
  W1      Arden  water       Wellspring  700

Run of Lorry: 90 of 480 minutes, 1 of 2 stops
  Stop  Town   Arrives  Unload
     1  Arden       30  W1

Truck Van: 600 of 700 kg, 1 of 2 pallets
  Pallet  Town   Goods  Set  Aid group    Kg
  W2      Brill  water       Wellspring  600

Run of Van: 105 of 480 minutes, 1 of 1 stops
  Stop  Town   Arrives  Unload
     1  Brill       45  W2

Days of supply, lowest first
  Town   Essential  Delivered  Before  After
  Arden  water            700    0.00   2.33
  Brill  water            600    1.00   3.00

Aid groups
  Aid group     Kg  Pallets  Deferred
  Wellspring  1300        2         0

Deferred: 0 pallets

Order of choice
  Turn  Pallets  Town   Why
     1  W1       Arden  0.00 days of water left
     2  W2       Brill  1.00 days of water left
