{
  "goods": ["food"],
  "towns": [
    {"name": "Arden", "population": 100, "essentials": {"food": {"stock": 0, "daily_use_per_person": 0.5}}},
    {"name": "Brill", "population": 100, "essentials": {"food": {"stock": 50000, "daily_use_per_person": 0.5}}}
  ],
  "trucks": [
    {"name": "Lorry", "max_kg": 2000, "max_pallets": 1, "reaches": ["Arden", "Brill"]}
  ],
  "pallets": [
    {"id": "F1", "town": "Arden", "aid_group": "Harvest", "goods": "food", "kg": 500, "supplies": {}},
    {"id": "F2", "town": "Brill", "aid_group": "Harvest", "goods": "food", "kg": 500, "supplies": {"food": 500}}
  ]
}
