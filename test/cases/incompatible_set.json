{
  "goods": ["diesel", "food", "water"],
  "towns": [
    {"name": "Arden", "population": 100, "essentials": {"water": {"stock": 150, "daily_use_per_person": 3}}},
    {"name": "Brill", "population": 0, "essentials": {"water": {"stock": 30, "daily_use_per_person": 3}}}
  ],
  "incompatible": [["diesel", "food"]],
  "trucks": [
    {"name": "Lorry", "max_kg": 2000, "max_pallets": 3, "reaches": ["Arden", "Brill"]},
    {"name": "Van", "max_kg": 50, "max_pallets": 1, "reaches": ["Arden"]}
  ],
  "pallets": [
    {"id": "W1", "town": "Brill", "aid_group": "Wellspring", "goods": "water", "kg": 600, "supplies": {"water": 600}},
    {"id": "D1", "town": "Arden", "aid_group": "Shelter Now", "goods": "diesel", "kg": 200, "set": "Camp"},
    {"id": "F1", "town": "Arden", "aid_group": "Shelter Now", "goods": "food", "kg": 300, "set": "Camp"},
    {"id": "W2", "town": "Arden", "aid_group": "Wellspring", "goods": "water", "kg": 600, "supplies": {"water": 600}}
  ]
}
