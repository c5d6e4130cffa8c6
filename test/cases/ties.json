{
  "goods": ["cable", "generator", "tents", "water"],
  "towns": [
    {"name": "Arden", "population": 100, "essentials": {"water": {"stock": 300, "daily_use_per_person": 3}}},
    {"name": "Brill", "population": 200, "essentials": {"water": {"stock": 600, "daily_use_per_person": 3}}}
  ],
  "trucks": [
    {"name": "Lorry", "max_kg": 4000, "max_pallets": 6, "reaches": ["Arden", "Brill"]}
  ],
  "pallets": [
    {"id": "W1", "town": "Arden", "aid_group": "Wellspring", "goods": "water", "kg": 600, "supplies": {"water": 600}},
    {"id": "W2", "town": "Brill", "aid_group": "Harvest", "goods": "water", "kg": 700, "supplies": {"water": 700}},
    {"id": "T1", "town": "Arden", "aid_group": "Harvest", "goods": "tents", "kg": 200},
    {"id": "T2", "town": "Arden", "aid_group": "Wellspring", "goods": "tents", "kg": 200},
    {"id": "T3", "town": "Brill", "aid_group": "Shelter Now", "goods": "tents", "kg": 650},
    {"id": "G1", "town": "Brill", "aid_group": "Harvest", "goods": "generator", "kg": 300, "set": "Power"},
    {"id": "C1", "town": "Brill", "aid_group": "Shelter Now", "goods": "cable", "kg": 50, "set": "Power"}
  ]
}
