{"goods": ["tents"], "towns": [{"name": "Arden", "population": 100, "essentials": {"water": {"stock": 0, "daily_use_per_person": 3}}}], "trucks": [{"name": "Lorry", "max_kg": 2000, "max_pallets": 3, "reaches": ["Arden"]}], "pallets": [{"id": "T1", "town": "Arden", "aid_group": "Shelter Now", "goods": "tents", "kg": 200, "sett": "Camp"}]}
