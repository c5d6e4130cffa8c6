Truck Lorry: 1500 of 4000 kg, 1 of 4 pallets
  Pallet  Town   Goods  Set  Aid group     Kg
  W3      Brill  water       Wellspring  1500

Run of Lorry: 120 of 480 minutes, 1 of 1 stops
  Stop  Town   Arrives  Unload
     1  Brill       45  W3

Truck Van: 600 of 1000 kg, 2 of 3 pallets
  Pallet  Town   Goods  Set  Aid group    Kg
  W1      Arden  water       Wellspring  300
  W2      Arden  water       Wellspring  300

Run of Van: 75 of 480 minutes, 1 of 1 stops
  Stop  Town   Arrives  Unload
     1  Arden       30  W1, W2

Days of supply, lowest first
  Town   Essential  Delivered  Before  After
  Arden  water            600    0.00   2.00
  Corve  water              0    4.00   4.00
  Brill  water           1500    3.00   8.00

Aid groups
  Aid group     Kg  Pallets  Deferred
  Wellspring  2100        3         1

Deferred: 1 pallet
  Pallet  Town   Goods  Set  Aid group    Kg  Reason
  W4      Corve  water       Wellspring  300  a truck has room, but no stop or time left for the town

Order of choice
  Turn  Pallets  Town   Why
     1  W1       Arden  0.00 days of water left
     2  W2       Arden  1.00 days of water left
     3  W3       Brill  3.00 days of water left
