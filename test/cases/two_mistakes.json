{
  "goods": ["diesel", "water"],
  "towns": [
    {"name": "Arden", "population": 100, "essentials": {"water": {"stock": 0, "daily_use_per_person": 3}}}
  ],
  "trucks": [
    {"name": "Lorry", "max_kg": 500, "max_pallets": 3, "reaches": ["Arden"], "own_load": [{"goods": "diesel", "kg": 501, "spaces": 0}]}
  ],
  "pallets": [
    {"id": "W1", "town": "Arden", "aid_group": "Wellspring", "goods": "water", "kg": 600, "supplies": {}}
  ]
}
