{
  "goods": ["diesel", "tents", "water"],
  "towns": [
    {"name": "Arden", "population": 100, "essentials": {"water": {"stock": 150, "daily_use_per_person": 3}}}
  ],
  "depot": "Base",
  "roads": [
    {"from": "Base", "to": "Arden", "minutes": 50}
  ],
  "trucks": [
    {"name": "Van", "max_kg": 1000, "max_pallets": 2, "reaches": ["Arden"], "max_stops": 2, "max_minutes": 130, "minutes_per_stop": 30,
     "own_load": [{"goods": "diesel", "kg": 200, "spaces": 1}]}
  ],
  "pallets": [
    {"id": "W1", "town": "Arden", "aid_group": "Wellspring", "goods": "water", "kg": 600, "supplies": {"water": 600}},
    {"id": "T1", "town": "Arden", "aid_group": "Shelter Now", "goods": "tents", "kg": 100}
  ]
}
