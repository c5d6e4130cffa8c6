{
  "goods": ["water"],
  "towns": [
    {"name": "Arden", "population": 100, "essentials": {"water": {"stock": 0, "daily_use_per_person": 3}}}
  ],
  "trucks": [
    {"name": "Lorry", "max_kg": 600, "max_pallets": 1, "reaches": ["Arden"]},
    {"name": "Van", "max_kg": 401, "max_pallets": 1, "reaches": ["Arden"]}
  ],
  "pallets": [
    {"id": "W1", "town": "Arden", "aid_group": "Wellspring", "goods": "water", "kg": 400, "supplies": {"water": 500}},
    {"id": "W2", "town": "Arden", "aid_group": "Wellspring", "goods": "water", "kg": 501, "supplies": {"water": 501}}
  ]
}
