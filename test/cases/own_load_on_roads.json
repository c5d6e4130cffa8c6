{
  "goods": ["diesel", "water"],
  "towns": [
    {"name": "Arden", "population": 100, "essentials": {"water": {"stock": 0, "daily_use_per_person": 3}}},
    {"name": "Brill", "population": 100, "essentials": {"water": {"stock": 300, "daily_use_per_person": 3}}}
  ],
  "depot": "Base",
  "roads": [
    {"from": "Base", "to": "Arden", "minutes": 30},
    {"from": "Arden", "to": "Brill", "minutes": 25},
    {"from": "Base", "to": "Brill", "minutes": 45}
  ],
  "trucks": [
    {"name": "Lorry", "max_kg": 1500, "max_pallets": 4, "reaches": ["Arden", "Brill"], "max_stops": 2, "max_minutes": 480, "minutes_per_stop": 30,
     "own_load": [{"goods": "water", "kg": 40, "spaces": 0}, {"goods": "diesel", "kg": 200, "spaces": 1}]},
    {"name": "Van", "max_kg": 700, "max_pallets": 2, "reaches": ["Brill"], "max_stops": 1, "max_minutes": 480, "minutes_per_stop": 15}
  ],
  "pallets": [
    {"id": "W1", "town": "Arden", "aid_group": "Wellspring", "goods": "water", "kg": 700, "supplies": {"water": 700}},
    {"id": "W2", "town": "Brill", "aid_group": "Wellspring", "goods": "water", "kg": 600, "supplies": {"water": 600}}
  ]
}
