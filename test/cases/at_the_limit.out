Truck Lorry: 2300 of 4000 kg, 5 of 5 pallets
  Pallet  Town   Goods  Set   Aid group     Kg
  W3      Corve  water        Wellspring   600
  W1      Arden  water        Wellspring   600
  P1      Arden  pump   Well  Shelter Now  400
  H1      Arden  hoses  Well  Shelter Now  100
  W2      Brill  water        Wellspring   600

Run of Lorry: 300 of 300 minutes, 3 of 3 stops
  Stop  Town   Arrives  Unload
     1  Brill       40  W2
     2  Arden       90  W1, P1, H1
     3  Corve      160  W3

Days of supply, lowest first
  Town   Essential  Delivered  Before  After
  Corve  water            600    0.00   2.00
  Arden  water            600    0.50   2.50
  Brill  water            600    1.00   3.00

Aid groups
  Aid group      Kg  Pallets  Deferred
  Shelter Now   500        2         0
  Wellspring   1800        3         0

Deferred: 0 pallets

Order of choice
  Turn  Pallets  Town   Why
     1  W3       Corve  0.00 days of water left
     2  W1       Arden  0.50 days of water left
     3  W2       Brill  1.00 days of water left
     4  P1, H1   Arden  room was left after the essentials
