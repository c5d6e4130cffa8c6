{
  "manifests": [
    {
      "truck": {
        "name": "Lorry",
        "max_kg": 2000,
        "max_pallets": 1,
        "reaches": [
          "Arden"
        ],
        "max_stops": 2,
        "max_minutes": 480,
        "minutes_per_stop": 30,
        "own_load": [
          {
            "goods": "diesel",
            "kg": 20,
            "spaces": 0
          }
        ]
      },
      "kg": 20,
      "pallets": [],
      "run": {
        "minutes": 0,
        "stops": []
      }
    },
    {
      "truck": {
        "name": "Van",
        "max_kg": 700,
        "max_pallets": 1,
        "reaches": [
          "Arden"
        ],
        "max_stops": 2,
        "max_minutes": 129,
        "minutes_per_stop": 30
      },
      "kg": 0,
      "pallets": [],
      "run": {
        "minutes": 0,
        "stops": []
      }
    }
  ],
  "supply": [
    {
      "town": "Arden",
      "essential": "food",
      "delivered": 0.000000,
      "days_before": 0.00,
      "days_after": 0.00
    }
  ],
  "deferred": [
    {
      "pallet": {
        "id": "F1",
        "town": "Arden",
        "aid_group": "Harvest",
        "goods": "food",
        "kg": 500,
        "supplies": {
          "food": 500.000000
        }
      },
      "reason": "incompatible_own_load"
    }
  ],
  "turns": []
}
