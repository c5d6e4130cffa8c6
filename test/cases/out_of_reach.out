Truck Lorry: 600 of 4000 kg, 1 of 4 pallets
  Pallet  Town   Goods  Set  Aid group    Kg
  W1      Arden  water       Wellspring  600

Run of Lorry: 90 of 400 minutes, 1 of 3 stops
  Stop  Town   Arrives  Unload
     1  Arden       30  W1

Truck Jeep: 300 of 500 kg, 1 of 1 pallets
  Pallet  Town   Goods  Set  Aid group    Kg
  W3      Corve  water       Wellspring  300

Run of Jeep: 90 of 400 minutes, 1 of 2 stops
  Stop  Town   Arrives  Unload
     1  Corve       40  W3

Days of supply, lowest first
  Town   Essential  Delivered  Before  After
  Dale   water              0    0.00   0.00
  Corve  water            300    0.00   1.00
  Brill  water              0    2.00   2.00
  Arden  water            600    1.00   3.00

Aid groups
  Aid group     Kg  Pallets  Deferred
  Shelter Now    0        0         1
  Wellspring   900        2         2

Deferred: 3 pallets
  Pallet  Town   Goods      Set  Aid group      Kg  Reason
  W2      Corve  water           Wellspring    600  too far for any truck that's big enough
  W4      Dale   water           Wellspring    600  no truck can reach the town
  G1      Corve  generator       Shelter Now  5000  too heavy or bulky for any truck that reaches the town, even an empty one
