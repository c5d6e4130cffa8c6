{
  "goods": ["water"],
  "towns": [
    {"name": "Arden", "population": 100, "essentials": {"water": {"stock": 0, "daily_use_per_person": 3}}}
  ],
  "trucks": [
    {"name": "Lorry", "max_kg": 1000, "max_pallets": 2, "reaches": ["Arden"]},
    {"name": "Cart", "max_kg": 500, "max_pallets": 16, "reaches": []}
  ],
  "pallets": [
    {"id": "W1", "town": "Arden", "aid_group": "Wellspring", "goods": "water", "kg": 1000, "supplies": {"water": 950}},
    {"id": "W2", "town": "Arden", "aid_group": "Wellspring", "goods": "water", "kg": 100, "supplies": {"water": 100}}
  ]
}
