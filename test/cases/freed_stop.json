{
  "goods": ["water"],
  "towns": [
    {"name": "Arden", "population": 100, "essentials": {"water": {"stock": 0, "daily_use_per_person": 3}}},
    {"name": "Brill", "population": 100, "essentials": {"water": {"stock": 900, "daily_use_per_person": 3}}},
    {"name": "Corve", "population": 100, "essentials": {"water": {"stock": 1200, "daily_use_per_person": 3}}}
  ],
  "depot": "Base",
  "roads": [
    {"from": "Base", "to": "Arden", "minutes": 30},
    {"from": "Base", "to": "Brill", "minutes": 45},
    {"from": "Base", "to": "Corve", "minutes": 60}
  ],
  "trucks": [
    {"name": "Lorry", "max_kg": 4000, "max_pallets": 4, "reaches": ["Arden", "Brill"],
     "max_stops": 1, "max_minutes": 480, "minutes_per_stop": 30},
    {"name": "Van", "max_kg": 1000, "max_pallets": 3, "reaches": ["Arden", "Brill", "Corve"],
     "max_stops": 1, "max_minutes": 480, "minutes_per_stop": 15}
  ],
  "pallets": [
    {"id": "W1", "town": "Arden", "aid_group": "Wellspring", "goods": "water", "kg": 300, "supplies": {"water": 300}},
    {"id": "W2", "town": "Arden", "aid_group": "Wellspring", "goods": "water", "kg": 300, "supplies": {"water": 300}},
    {"id": "W3", "town": "Brill", "aid_group": "Wellspring", "goods": "water", "kg": 1500, "supplies": {"water": 1500}},
    {"id": "W4", "town": "Corve", "aid_group": "Wellspring", "goods": "water", "kg": 300, "supplies": {"water": 300}}
  ]
}
