{
  "goods": ["diesel", "water"],
  "towns": [
    {"name": "Arden", "population": 100, "essentials": {"water": {"stock": 0, "daily_use_per_person": 3}}}
  ],
  "trucks": [
    {"name": "Lorry", "max_kg": 2000, "max_pallets": 2, "reaches": ["Arden"],
     "own_load": [{"goods": "diesel", "kg": 1000, "spaces": 0}]}
  ],
  "pallets": [
    {"id": "W1", "town": "Arden", "aid_group": "Wellspring", "goods": "water", "kg": 900, "supplies": {"water": 700}},
    {"id": "W2", "town": "Arden", "aid_group": "Wellspring", "goods": "water", "kg": 500, "supplies": {"water": 450}}
  ]
}
