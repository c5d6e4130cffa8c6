{
  "goods": ["water"],
  "towns": [
    {"name": "Arden", "population": 100, "essentials": {"water": {"stock": 150, "daily_use_per_person": 3}}}
  ],
  "trucks": [
    {"name": "Lorry", "max_kg": 2000, "max_pallets": 3, "reaches": ["Arden"], "max_stops": 2, "max_minutes": 480, "minutes_per_stop": 30}
  ],
  "pallets": [
    {"id": "W1", "town": "Arden", "aid_group": "Wellspring", "goods": "water", "kg": 600, "supplies": {"water": 600}}
  ],
  "depot": "Base",
  "roads": []
}
