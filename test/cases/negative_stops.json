{
  "goods": ["diesel", "food"],
  "incompatible": [["diesel", "food"]],
  "towns": [
    {"name": "Arden", "population": 100, "essentials": {"food": {"stock": 0, "daily_use_per_person": 0.5}}}
  ],
  "depot": "Base",
  "roads": [
    {"from": "Base", "to": "Arden", "minutes": 50}
  ],
  "trucks": [
    {"name": "Lorry", "max_kg": 2000, "max_pallets": 1, "reaches": ["Arden"], "max_stops": 2, "max_minutes": 480, "minutes_per_stop": 30, "own_load": [{"goods": "diesel", "kg": 20, "spaces": 0}]},
    {"name": "Van", "max_kg": 700, "max_pallets": 1, "reaches": ["Arden"], "max_stops": -1, "max_minutes": 129, "minutes_per_stop": 30}
  ],
  "pallets": [
    {"id": "F1", "town": "Arden", "aid_group": "Harvest", "goods": "food", "kg": 500, "supplies": {"food": 500}}
  ]
}
