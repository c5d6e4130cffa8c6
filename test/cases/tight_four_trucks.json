{
  "goods": ["spare wheel", "tents", "water"],
  "towns": [
    {"name": "Arden", "population": 2000, "essentials": {"water": {"stock": 0, "daily_use_per_person": 3}}},
    {"name": "Brill", "population": 1000, "essentials": {"water": {"stock": 300, "daily_use_per_person": 3}}}
  ],
  "depot": "Base",
  "roads": [
    {"from": "Base", "to": "Arden", "minutes": 30},
    {"from": "Arden", "to": "Brill", "minutes": 25},
    {"from": "Base", "to": "Brill", "minutes": 45}
  ],
  "trucks": [
    {"name": "T1", "max_kg": 1770, "max_pallets": 7, "reaches": ["Arden", "Brill"], "max_stops": 2, "max_minutes": 480, "minutes_per_stop": 30, "own_load": [{"goods": "spare wheel", "kg": 90, "spaces": 0}]},
    {"name": "T2", "max_kg": 1490, "max_pallets": 7, "reaches": ["Arden", "Brill"], "max_stops": 2, "max_minutes": 480, "minutes_per_stop": 30},
    {"name": "T3", "max_kg": 1610, "max_pallets": 4, "reaches": ["Arden", "Brill"], "max_stops": 2, "max_minutes": 480, "minutes_per_stop": 30},
    {"name": "T4", "max_kg": 1440, "max_pallets": 3, "reaches": ["Arden", "Brill"], "max_stops": 2, "max_minutes": 480, "minutes_per_stop": 30}
  ],
  "pallets": [
    {"id": "W1", "town": "Arden", "aid_group": "Wellspring", "goods": "water", "kg": 530, "supplies": {"water": 530}},
    {"id": "W2", "town": "Arden", "aid_group": "Wellspring", "goods": "water", "kg": 560, "supplies": {"water": 560}},
    {"id": "W3", "town": "Arden", "aid_group": "Wellspring", "goods": "water", "kg": 560, "supplies": {"water": 560}},
    {"id": "W4", "town": "Arden", "aid_group": "Wellspring", "goods": "water", "kg": 560, "supplies": {"water": 560}},
    {"id": "W5", "town": "Brill", "aid_group": "Wellspring", "goods": "water", "kg": 480, "supplies": {"water": 480}},
    {"id": "W6", "town": "Arden", "aid_group": "Wellspring", "goods": "water", "kg": 480, "supplies": {"water": 480}},
    {"id": "W7", "town": "Arden", "aid_group": "Wellspring", "goods": "water", "kg": 530, "supplies": {"water": 530}},
    {"id": "W8", "town": "Brill", "aid_group": "Wellspring", "goods": "water", "kg": 490, "supplies": {"water": 490}},
    {"id": "W9", "town": "Brill", "aid_group": "Wellspring", "goods": "water", "kg": 490, "supplies": {"water": 490}},
    {"id": "W10", "town": "Arden", "aid_group": "Wellspring", "goods": "water", "kg": 480, "supplies": {"water": 480}},
    {"id": "W11", "town": "Brill", "aid_group": "Wellspring", "goods": "water", "kg": 530, "supplies": {"water": 530}},
    {"id": "W12", "town": "Arden", "aid_group": "Wellspring", "goods": "water", "kg": 490, "supplies": {"water": 490}},
    {"id": "X1", "town": "Arden", "aid_group": "Shelter Now", "goods": "tents", "kg": 200}
  ]
}
