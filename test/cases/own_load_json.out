{
  "manifests": [
    {
      "truck": {
        "name": "Van",
        "max_kg": 1000,
        "max_pallets": 2,
        "reaches": [
          "Arden"
        ],
        "max_stops": 2,
        "max_minutes": 130,
        "minutes_per_stop": 30,
        "own_load": [
          {
            "goods": "diesel",
            "kg": 200,
            "spaces": 1
          }
        ]
      },
      "kg": 800,
      "pallets": [
        {
          "id": "W1",
          "town": "Arden",
          "aid_group": "Wellspring",
          "goods": "water",
          "kg": 600,
          "supplies": {
            "water": 600.000000
          }
        }
      ],
      "run": {
        "minutes": 130,
        "stops": [
          {
            "town": "Arden",
            "arrives": 50,
            "pallet_ids": [
              "W1"
            ]
          }
        ]
      }
    }
  ],
  "supply": [
    {
      "town": "Arden",
      "essential": "water",
      "delivered": 600.000000,
      "days_before": 0.50,
      "days_after": 2.50
    }
  ],
  "deferred": [
    {
      "pallet": {
        "id": "T1",
        "town": "Arden",
        "aid_group": "Shelter Now",
        "goods": "tents",
        "kg": 100,
        "supplies": {}
      },
      "reason": "no_room"
    }
  ],
  "turns": [
    {
      "pallet_ids": [
        "W1"
      ],
      "town": "Arden",
      "shortage": {
        "essential": "water",
        "days_left": 0.50
      }
    }
  ]
}
