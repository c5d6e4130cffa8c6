Truck Lorry: 0 of 2000 kg, 0 of 3 pallets

Run of Lorry: 0 of 480 minutes, 0 of 2 stops

Days of supply, lowest first
  Town   Essential  Delivered  Before  After
  Arden  water              0    0.50   0.50

Aid groups
  Aid group   Kg  Pallets  Deferred
  Wellspring   0        0         1

Deferred: 1 pallet
  Pallet  Town   Goods  Set  Aid group    Kg  Reason
  W1      Arden  water       Wellspring  600  no truck can reach the town
