{
  "goods": ["hoses", "pump", "water"],
  "towns": [
    {"name": "Corve", "population": 100, "essentials": {"water": {"stock": 0, "daily_use_per_person": 3}}},
    {"name": "Arden", "population": 100, "essentials": {"water": {"stock": 150, "daily_use_per_person": 3}}},
    {"name": "Brill", "population": 100, "essentials": {"water": {"stock": 300, "daily_use_per_person": 3}}}
  ],
  "depot": "Base",
  "roads": [
    {"from": "Base", "to": "Brill", "minutes": 40},
    {"from": "Arden", "to": "Brill", "minutes": 30},
    {"from": "Arden", "to": "Corve", "minutes": 50},
    {"from": "Base", "to": "Corve", "minutes": 200}
  ],
  "trucks": [
    {"name": "Lorry", "max_kg": 4000, "max_pallets": 5, "reaches": ["Arden", "Brill", "Corve"],
     "max_stops": 3, "max_minutes": 299, "minutes_per_stop": 20}
  ],
  "pallets": [
    {"id": "W1", "town": "Arden", "aid_group": "Wellspring", "goods": "water", "kg": 600, "supplies": {"water": 600}},
    {"id": "W2", "town": "Brill", "aid_group": "Wellspring", "goods": "water", "kg": 600, "supplies": {"water": 600}},
    {"id": "W3", "town": "Corve", "aid_group": "Wellspring", "goods": "water", "kg": 600, "supplies": {"water": 600}},
    {"id": "P1", "town": "Arden", "aid_group": "Shelter Now", "goods": "pump", "kg": 400, "set": "Well"},
    {"id": "H1", "town": "Arden", "aid_group": "Shelter Now", "goods": "hoses", "kg": 100, "set": "Well"}
  ]
}
