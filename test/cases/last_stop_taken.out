Truck Lorry: 1200 of 2000 kg, 2 of 6 pallets
  Pallet  Town   Goods  Set  Aid group    Kg
  W1      Arden  water       Wellspring  600
  W2      Brill  water       Wellspring  600

Run of Lorry: 165 of 480 minutes, 2 of 2 stops
  Stop  Town   Arrives  Unload
     1  Brill       40  W2
     2  Arden       95  W1

Days of supply, lowest first
  Town   Essential  Delivered  Before  After
  Corve  water              0    1.00   1.00
  Arden  water            600    0.00   2.00
  Brill  water            600    0.50   2.50

Aid groups
  Aid group      Kg  Pallets  Deferred
  Shelter Now     0        0         2
  Wellspring   1200        2         1

Deferred: 3 pallets
  Pallet  Town   Goods      Set  Aid group     Kg  Reason
  W3      Corve  water           Wellspring   600  a truck has room, but no stop or time left for the town
  D1      Corve  diesel          Shelter Now  200  the only trucks with room carry incompatible goods
  G1      Corve  generator       Shelter Now  900  no truck that reaches the town has enough room left
