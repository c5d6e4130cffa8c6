{
  "goods": ["water", "food", "chlorine", "pump", "hoses", "tents", "generator"],
  "incompatible": [["chlorine", "food"]],
  "towns": [
    {"name": "Arden", "population": 400, "essentials": {
      "water": {"stock": 1200, "daily_use_per_person": 3},
      "food": {"stock": 1000, "daily_use_per_person": 0.5}}},
    {"name": "Brill", "population": 150, "essentials": {
      "water": {"stock": 200, "daily_use_per_person": 3},
      "food": {"stock": 150, "daily_use_per_person": 0.5}}},
    {"name": "Corve", "population": 60, "essentials": {
      "water": {"stock": 700, "daily_use_per_person": 3}}}
  ],
  "trucks": [
    {"name": "Lorry", "max_kg": 4000, "max_pallets": 4, "reaches": ["Arden"]},
    {"name": "Unimog", "max_kg": 2500, "max_pallets": 4, "reaches": ["Arden", "Brill"]}
  ],
  "pallets": [
    {"id": "W1", "town": "Arden", "aid_group": "Wellspring", "goods": "water", "kg": 950, "supplies": {"water": 900}},
    {"id": "W2", "town": "Arden", "aid_group": "Wellspring", "goods": "water", "kg": 950, "supplies": {"water": 900}},
    {"id": "W3", "town": "Arden", "aid_group": "Harvest Aid", "goods": "water", "kg": 950, "supplies": {"water": 900}},
    {"id": "W4", "town": "Brill", "aid_group": "Wellspring", "goods": "water", "kg": 950, "supplies": {"water": 900}},
    {"id": "W5", "town": "Corve", "aid_group": "Wellspring", "goods": "water", "kg": 950, "supplies": {"water": 900}},
    {"id": "P1", "town": "Brill", "aid_group": "Wellspring", "goods": "pump", "kg": 420, "supplies": {"water": 3000}, "set": "Brill well"},
    {"id": "H1", "town": "Brill", "aid_group": "Wellspring", "goods": "hoses", "kg": 180, "set": "Brill well"},
    {"id": "F1", "town": "Brill", "aid_group": "Harvest Aid", "goods": "food", "kg": 520, "supplies": {"food": 500}},
    {"id": "F2", "town": "Arden", "aid_group": "Harvest Aid", "goods": "food", "kg": 830, "supplies": {"food": 800}},
    {"id": "C1", "town": "Brill", "aid_group": "Wellspring", "goods": "chlorine", "kg": 200, "supplies": {"water": 1000}},
    {"id": "T1", "town": "Arden", "aid_group": "Shelter Now", "goods": "tents", "kg": 300},
    {"id": "T2", "town": "Arden", "aid_group": "Shelter Now", "goods": "tents", "kg": 300},
    {"id": "G1", "town": "Brill", "aid_group": "Shelter Now", "goods": "generator", "kg": 2800}
  ]
}
