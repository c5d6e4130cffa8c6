{
  "goods": ["generator", "water"],
  "towns": [
    {"name": "Arden", "population": 100, "essentials": {"water": {"stock": 300, "daily_use_per_person": 3}}},
    {"name": "Brill", "population": 100, "essentials": {"water": {"stock": 600, "daily_use_per_person": 3}}},
    {"name": "Corve", "population": 100, "essentials": {"water": {"stock": 0, "daily_use_per_person": 3}}},
    {"name": "Dale", "population": 100, "essentials": {"water": {"stock": 0, "daily_use_per_person": 3}}}
  ],
  "depot": "Base",
  "roads": [
    {"from": "Base", "to": "Arden", "minutes": 30},
    {"from": "Base", "to": "Brill", "minutes": 20},
    {"from": "Brill", "to": "Corve", "minutes": 20},
    {"from": "Arden", "to": "Corve", "minutes": 200},
    {"from": "Brill", "to": "Dale", "minutes": 10}
  ],
  "trucks": [
    {"name": "Lorry", "max_kg": 4000, "max_pallets": 4, "reaches": ["Arden", "Corve", "Dale"],
     "max_stops": 3, "max_minutes": 400, "minutes_per_stop": 30},
    {"name": "Jeep", "max_kg": 500, "max_pallets": 1, "reaches": ["Brill", "Corve"],
     "max_stops": 2, "max_minutes": 400, "minutes_per_stop": 10}
  ],
  "pallets": [
    {"id": "W1", "town": "Arden", "aid_group": "Wellspring", "goods": "water", "kg": 600, "supplies": {"water": 600}},
    {"id": "W2", "town": "Corve", "aid_group": "Wellspring", "goods": "water", "kg": 600, "supplies": {"water": 600}},
    {"id": "W3", "town": "Corve", "aid_group": "Wellspring", "goods": "water", "kg": 300, "supplies": {"water": 300}},
    {"id": "W4", "town": "Dale", "aid_group": "Wellspring", "goods": "water", "kg": 600, "supplies": {"water": 600}},
    {"id": "G1", "town": "Corve", "aid_group": "Shelter Now", "goods": "generator", "kg": 5000}
  ]
}
