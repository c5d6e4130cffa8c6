{
  "goods": ["diesel", "hoses", "pump", "water"],
  "towns": [
    {"name": "Arden", "population": 100, "essentials": {"water": {"stock": 150, "daily_use_per_person": 3}}},
    {"name": "Brill", "population": 100, "essentials": {"water": {"stock": 300, "daily_use_per_person": 3}}}
  ],
  "trucks": [
    {"name": "Lorry", "max_kg": 4000, "max_pallets": 3, "reaches": ["Arden"],
     "own_load": [{"goods": "diesel", "kg": 400, "spaces": 2}]},
    {"name": "Tender", "max_kg": 800, "max_pallets": 1, "reaches": ["Arden", "Brill"],
     "own_load": [{"goods": "diesel", "kg": 800, "spaces": 1}]},
    {"name": "Van", "max_kg": 700, "max_pallets": 1, "reaches": ["Brill"],
     "own_load": []}
  ],
  "pallets": [
    {"id": "W1", "town": "Arden", "aid_group": "Wellspring", "goods": "water", "kg": 600, "supplies": {"water": 600}},
    {"id": "W2", "town": "Arden", "aid_group": "Wellspring", "goods": "water", "kg": 500, "supplies": {"water": 500}},
    {"id": "W3", "town": "Brill", "aid_group": "Wellspring", "goods": "water", "kg": 600, "supplies": {"water": 600}},
    {"id": "P1", "town": "Arden", "aid_group": "Shelter Now", "goods": "pump", "kg": 400, "set": "Well"},
    {"id": "H1", "town": "Arden", "aid_group": "Shelter Now", "goods": "hoses", "kg": 100, "set": "Well"}
  ]
}
