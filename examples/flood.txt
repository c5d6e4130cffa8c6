Truck Lorry: 3680 of 4000 kg, 4 of 4 pallets
  Pallet  Town   Goods  Set  Aid group     Kg
  W1      Arden  water       Wellspring   950
  W2      Arden  water       Wellspring   950
  W3      Arden  water       Harvest Aid  950
  F2      Arden  food        Harvest Aid  830

Truck Unimog: 2070 of 2500 kg, 4 of 4 pallets
  Pallet  Town   Goods  Set         Aid group     Kg
  W4      Brill  water              Wellspring   950
  P1      Brill  pump   Brill well  Wellspring   420
  H1      Brill  hoses  Brill well  Wellspring   180
  F1      Brill  food               Harvest Aid  520

Days of supply, lowest first
  Town   Essential  Delivered  Before  After
  Arden  water           2700    1.00   3.25
  Corve  water              0    3.88   3.88
  Brill  food             500    2.00   8.66
  Arden  food             800    5.00   9.00
  Brill  water           3900    0.44   9.11

Aid groups
  Aid group      Kg  Pallets  Deferred
  Harvest Aid  2300        3         0
  Shelter Now     0        0         3
  Wellspring   3450        5         2

Deferred: 5 pallets
  Pallet  Town   Goods      Set  Aid group      Kg  Reason
  W5      Corve  water           Wellspring    950  no truck can reach the town
  C1      Brill  chlorine        Wellspring    200  no truck that reaches the town has enough room left
  T1      Arden  tents           Shelter Now   300  no truck that reaches the town has enough room left
  T2      Arden  tents           Shelter Now   300  no truck that reaches the town has enough room left
  G1      Brill  generator       Shelter Now  2800  too heavy or bulky for any truck that reaches the town, even an empty one

Order of choice
  Turn  Pallets  Town   Why
     1  P1, H1   Brill  0.44 days of water left
     2  W3       Arden  1.00 days of water left
     3  W1       Arden  1.75 days of water left
     4  F1       Brill  2.00 days of food left
     5  W2       Arden  2.50 days of water left
     6  F2       Arden  5.00 days of food left
     7  W4       Brill  7.11 days of water left
