{
  "hold_days": 7,
  "air": {
    "per_box": 8.00,
    "per_kg": 4.50,
    "cm3_per_kg": 5000,
    "max_grams": 30000,
    "carton_grams": 500,
    "carton_cm3": 150000
  },
  "sea": {
    "per_box": 15.00,
    "per_kg": 1.20,
    "cm3_per_kg": 6000,
    "max_grams": 70000,
    "carton_grams": 1000,
    "carton_cm3": 400000
  }
}
