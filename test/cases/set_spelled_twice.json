{
  "goods": ["hoses", "pump"],
  "towns": [
    {"name": "Arden", "population": 100, "essentials": {"water": {"stock": 0, "daily_use_per_person": 3}}}
  ],
  "trucks": [
    {"name": "Lorry", "max_kg": 2000, "max_pallets": 2, "reaches": ["Arden"]}
  ],
  "pallets": [
    {"id": "P1", "town": "Arden", "aid_group": "Shelter Now", "goods": "pump", "kg": 400, "supplies": {"water": 900}, "set": "Well"},
    {"id": "H1", "town": "Arden", "aid_group": "Shelter Now", "goods": "hoses", "kg": 100, "set": "well "},
    {"id": "P2", "town": "Arden", "aid_group": "Shelter Now", "goods": "pump", "kg": 400, "supplies": {"water": 900}, "set": "Well"},
    {"id": "H2", "town": "Arden", "aid_group": "Shelter Now", "goods": "hoses", "kg": 100, "set": "well "}
  ]
}
