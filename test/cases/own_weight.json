{
  "goods": ["diesel", "generator", "spare wheel", "tents", "water"],
  "towns": [
    {"name": "Arden", "population": 100, "essentials": {"water": {"stock": 0, "daily_use_per_person": 3}}},
    {"name": "Brill", "population": 100, "essentials": {"water": {"stock": 300, "daily_use_per_person": 3}}}
  ],
  "trucks": [
    {"name": "Lorry", "max_kg": 2000, "max_pallets": 5, "reaches": ["Arden", "Brill"],
     "own_load": [{"goods": "spare wheel", "kg": 90, "spaces": 0}, {"goods": "diesel", "kg": 400, "spaces": 1}]}
  ],
  "pallets": [
    {"id": "W1", "town": "Arden", "aid_group": "Wellspring", "goods": "water", "kg": 600, "supplies": {"water": 600}},
    {"id": "W2", "town": "Brill", "aid_group": "Wellspring", "goods": "water", "kg": 600, "supplies": {"water": 600}},
    {"id": "W3", "town": "Arden", "aid_group": "Wellspring", "goods": "water", "kg": 450, "supplies": {"water": 450}},
    {"id": "T1", "town": "Brill", "aid_group": "Shelter Now", "goods": "tents", "kg": 310},
    {"id": "G1", "town": "Arden", "aid_group": "Shelter Now", "goods": "generator", "kg": 1511}
  ]
}
