{
  "goods": ["tents", "water"],
  "towns": [
    {"name": "Arden", "population": 3000, "essentials": {"water": {"stock": 0, "daily_use_per_person": 3}}}
  ],
  "trucks": [
    {"name": "T1", "max_kg": 1690, "max_pallets": 7, "reaches": ["Arden"]},
    {"name": "T2", "max_kg": 1240, "max_pallets": 3, "reaches": ["Arden"]},
    {"name": "T3", "max_kg": 1530, "max_pallets": 7, "reaches": ["Arden"]}
  ],
  "pallets": [
    {"id": "W1", "town": "Arden", "aid_group": "Wellspring", "goods": "water", "kg": 560, "supplies": {"water": 560}},
    {"id": "W2", "town": "Arden", "aid_group": "Wellspring", "goods": "water", "kg": 380, "supplies": {"water": 380}},
    {"id": "W3", "town": "Arden", "aid_group": "Wellspring", "goods": "water", "kg": 490, "supplies": {"water": 490}},
    {"id": "W4", "town": "Arden", "aid_group": "Wellspring", "goods": "water", "kg": 380, "supplies": {"water": 380}},
    {"id": "W5", "town": "Arden", "aid_group": "Wellspring", "goods": "water", "kg": 560, "supplies": {"water": 560}},
    {"id": "W6", "town": "Arden", "aid_group": "Wellspring", "goods": "water", "kg": 380, "supplies": {"water": 380}},
    {"id": "W7", "town": "Arden", "aid_group": "Wellspring", "goods": "water", "kg": 490, "supplies": {"water": 490}},
    {"id": "W8", "town": "Arden", "aid_group": "Wellspring", "goods": "water", "kg": 560, "supplies": {"water": 560}},
    {"id": "W9", "town": "Arden", "aid_group": "Wellspring", "goods": "water", "kg": 490, "supplies": {"water": 490}},
    {"id": "X1", "town": "Arden", "aid_group": "Shelter Now", "goods": "tents", "kg": 200}
  ]
}
