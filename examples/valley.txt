Truck Lorry: 1700 of 4000 kg, 4 of 5 pallets
  Pallet  Town   Goods  Set   Aid group     Kg
  W3      Corve  water        Wellspring   600
  W1      Arden  water        Wellspring   600
  P1      Arden  pump   Well  Shelter Now  400
  H1      Arden  hoses  Well  Shelter Now  100

Run of Lorry: 280 of 299 minutes, 2 of 3 stops
  Stop  Town   Arrives  Unload
     1  Arden       70  W1, P1, H1
     2  Corve      140  W3

Days of supply, lowest first
  Town   Essential  Delivered  Before  After
  Brill  water              0    1.00   1.00
  Corve  water            600    0.00   2.00
  Arden  water            600    0.50   2.50

Aid groups
  Aid group      Kg  Pallets  Deferred
  Shelter Now   500        2         0
  Wellspring   1200        2         1

Deferred: 1 pallet
  Pallet  Town   Goods  Set  Aid group    Kg  Reason
  W2      Brill  water       Wellspring  600  a truck has room, but no stop or time left for the town

Order of choice
  Turn  Pallets  Town   Why
     1  W3       Corve  0.00 days of water left
     2  W1       Arden  0.50 days of water left
     3  P1, H1   Arden  room was left after the essentials
