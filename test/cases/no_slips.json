{
  "goods": ["food", "hoses", "pump"],
  "towns": [
    {"name": "Arden", "population": 100, "essentials": {"water": {"stock": 0, "daily_use_per_person": 3}, "food": {"stock": 100, "daily_use_per_person": 0.5}}},
    {"name": "Brill", "population": 100, "essentials": {"water": {"stock": 300, "daily_use_per_person": 3}}}
  ],
  "trucks": [
    {"name": "Lorry", "max_kg": 4000, "max_pallets": 5, "reaches": ["Arden", "Brill"]}
  ],
  "pallets": [
    {"id": "P1", "town": "Arden", "aid_group": "Shelter Now", "goods": "pump", "kg": 400, "supplies": {"water": 900}, "set": "Well"},
    {"id": "H1", "town": "Arden", "aid_group": "Shelter Now", "goods": "hoses", "kg": 100, "set": "Well"},
    {"id": "P2", "town": "Brill", "aid_group": "Shelter Now", "goods": "pump", "kg": 400, "supplies": {"water": 900}, "set": "well"},
    {"id": "H2", "town": "Brill", "aid_group": "Shelter Now", "goods": "hoses", "kg": 100, "set": "well"},
    {"id": "F1", "town": "Arden", "aid_group": "Harvest", "goods": "food", "kg": 500, "supplies": {"food": 0}},
    {"id": "F2", "town": "Brill", "aid_group": "Harvest", "goods": "food", "kg": 500, "supplies": {}}
  ]
}
