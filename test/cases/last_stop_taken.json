{
  "goods": ["diesel", "generator", "water"],
  "incompatible": [["diesel", "water"]],
  "towns": [
    {"name": "Brill", "population": 100, "essentials": {"water": {"stock": 150, "daily_use_per_person": 3}}},
    {"name": "Arden", "population": 100, "essentials": {"water": {"stock": 0, "daily_use_per_person": 3}}},
    {"name": "Corve", "population": 100, "essentials": {"water": {"stock": 300, "daily_use_per_person": 3}}}
  ],
  "depot": "Base",
  "roads": [
    {"from": "Base", "to": "Arden", "minutes": 40},
    {"from": "Base", "to": "Brill", "minutes": 40},
    {"from": "Arden", "to": "Brill", "minutes": 25},
    {"from": "Base", "to": "Corve", "minutes": 10}
  ],
  "trucks": [
    {"name": "Lorry", "max_kg": 2000, "max_pallets": 6, "reaches": ["Arden", "Brill", "Corve"],
     "max_stops": 2, "max_minutes": 480, "minutes_per_stop": 30}
  ],
  "pallets": [
    {"id": "W1", "town": "Arden", "aid_group": "Wellspring", "goods": "water", "kg": 600, "supplies": {"water": 600}},
    {"id": "W2", "town": "Brill", "aid_group": "Wellspring", "goods": "water", "kg": 600, "supplies": {"water": 600}},
    {"id": "W3", "town": "Corve", "aid_group": "Wellspring", "goods": "water", "kg": 600, "supplies": {"water": 600}},
    {"id": "D1", "town": "Corve", "aid_group": "Shelter Now", "goods": "diesel", "kg": 200},
    {"id": "G1", "town": "Corve", "aid_group": "Shelter Now", "goods": "generator", "kg": 900}
  ]
}
