{
  "goods": ["diesel", "food", "tents"],
  "incompatible": [["diesel", "food"]],
  "towns": [
    {"name": "Arden", "population": 100, "essentials": {"food": {"stock": 0, "daily_use_per_person": 0.5}}},
    {"name": "Brill", "population": 100, "essentials": {"food": {"stock": 50, "daily_use_per_person": 0.5}}}
  ],
  "trucks": [
    {"name": "Lorry", "max_kg": 2000, "max_pallets": 1, "reaches": ["Arden", "Brill"], "own_load": [{"goods": "diesel", "kg": 20, "spaces": 0}]},
    {"name": "Van", "max_kg": 700, "max_pallets": 1, "reaches": ["Brill"]}
  ],
  "pallets": [
    {"id": "F1", "town": "Arden", "aid_group": "Harvest", "goods": "food", "kg": 500, "supplies": {"food": 500}},
    {"id": "F2", "town": "Brill", "aid_group": "Harvest", "goods": "food", "kg": 600, "supplies": {"food": 600}},
    {"id": "F3", "town": "Brill", "aid_group": "Harvest", "goods": "food", "kg": 500, "supplies": {"food": 500}},
    {"id": "F4", "town": "Arden", "aid_group": "Harvest", "goods": "food", "kg": 1981, "supplies": {"food": 1981}},
    {"id": "T1", "town": "Arden", "aid_group": "Shelter Now", "goods": "tents", "kg": 200}
  ]
}
