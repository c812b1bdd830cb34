{
  "boxes": {
    "B": {
      "id": "B",
      "order": 1,
      "is_regrouped": false,
      "plan": {
        "owner": "ann",
        "island": "Grenada",
        "mode": "air",
        "rate": {
          "per_box": 8.00,
          "per_kg": 4.50,
          "cm3_per_kg": 5000,
          "max_grams": 30000,
          "carton_grams": 500,
          "carton_cm3": 150000
        },
        "items": [
          {
            "parcel": {
              "id": "P1",
              "owner": "ann",
              "island": "Grenada",
              "received_at": "2026-12-30T16:48:37.000Z",
              "grams": 2000,
              "cm": {
                "length": 30,
                "width": 20,
                "height": 10
              },
              "sea_only": false
            },
            "grams": 2000
          }
        ]
      },
      "stage": {
        "ready": [
          {
            "reference": "B-2",
            "packed": {
              "revision": 2,
              "parcels": [
                {
                  "id": "P1",
                  "sea_only": false
                }
              ],
              "grams": 2400,
              "cm": {
                "length": 30,
                "width": 20,
                "height": 10
              }
            }
          },
          {
            "tracking": "T2",
            "cents": 1100
          }
        ]
      },
      "voided": [
        "B-1"
      ]
    }
  },
  "latest_box": {
    "P1": "B"
  }
}
