{
  "manifests": [
    {
      "truck": {
        "name": "Van",
        "max_kg": 1000,
        "max_pallets": 2,
        "reaches": [
          "Arden"
        ],
        "max_stops": 2,
        "max_minutes": 130,
        "minutes_per_stop": 30
      },
      "kg": 600,
      "pallets": [
        {
          "id": "W1",
          "town": "Arden",
          "aid_group": "Wellspring",
          "goods": "water",
          "kg": 600,
          "supplies": {
            "water": 600.000000
          }
        }
      ],
      "run": {
        "minutes": 130,
        "stops": [
          {
            "town": "Arden",
            "arrives": 50,
            "pallet_ids": [
              "W1"
            ]
          }
        ]
      }
    },
    {
      "truck": {
        "name": "Lorry",
        "max_kg": 4000,
        "max_pallets": 4,
        "reaches": [
          "Arden"
        ],
        "max_stops": 2,
        "max_minutes": 129,
        "minutes_per_stop": 30
      },
      "kg": 0,
      "pallets": [],
      "run": {
        "minutes": 0,
        "stops": []
      }
    }
  ],
  "supply": [
    {
      "town": "Arden",
      "essential": "water",
      "delivered": 600.000000,
      "days_before": 0.50,
      "days_after": 2.50
    }
  ],
  "deferred": [
    {
      "pallet": {
        "id": "G1",
        "town": "Arden",
        "aid_group": "Shelter Now",
        "goods": "generator",
        "kg": 1500,
        "supplies": {}
      },
      "reason": "too_far"
    }
  ],
  "turns": [
    {
      "pallet_ids": [
        "W1"
      ],
      "town": "Arden",
      "shortage": {
        "essential": "water",
        "days_left": 0.50
      }
    }
  ]
}
