{
  "goods": ["generator", "water"],
  "towns": [
    {"name": "Arden", "population": 100, "essentials": {"water": {"stock": 150, "daily_use_per_person": 3}}}
  ],
  "depot": "Base",
  "roads": [
    {"from": "Base", "to": "Arden", "minutes": 50}
  ],
  "trucks": [
    {"name": "Van", "max_kg": 1000, "max_pallets": 2, "reaches": ["Arden"],
     "max_stops": 2, "max_minutes": 130, "minutes_per_stop": 30},
    {"name": "Lorry", "max_kg": 4000, "max_pallets": 4, "reaches": ["Arden"],
     "max_stops": 2, "max_minutes": 129, "minutes_per_stop": 30}
  ],
  "pallets": [
    {"id": "W1", "town": "Arden", "aid_group": "Wellspring", "goods": "water", "kg": 600, "supplies": {"water": 600}},
    {"id": "G1", "town": "Arden", "aid_group": "Shelter Now", "goods": "generator", "kg": 1500}
  ]
}
