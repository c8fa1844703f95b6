{
  "blending_fee": 7.50,
  "species": {
    "Little bluestem": {
      "seeds_per_gram": 530,
      "increment_grams": 5,
      "lots": [
        {
          "id": "LB-25",
          "stock_grams": 1000,
          "analysis": { "purity": 60, "germination": 55, "tested_on": "2026-09-14", "valid_through": "2027-06-30" },
          "price": { "per_kg": 42.00 }
        },
        {
          "id": "LB-26",
          "stock_grams": 600,
          "analysis": { "purity": 85, "germination": 80, "tested_on": "2026-11-02", "valid_through": "2027-08-31" },
          "price": { "per_kg": 68.00, "breaks": [{ "from_grams": 250, "per_kg": 59.00 }] }
        }
      ]
    },
    "Black-eyed Susan": {
      "seeds_per_gram": 3250,
      "increment_grams": 0.1,
      "lots": [
        {
          "id": "BS-24",
          "analysis": { "purity": 99, "germination": 92, "tested_on": "2026-03-20", "valid_through": "2026-12-31" },
          "price": { "per_kg": 45.00 }
        },
        {
          "id": "BS-26",
          "analysis": { "purity": 98.5, "germination": 88, "tested_on": "2026-10-19", "valid_through": "2027-07-31" },
          "price": { "per_kg": 90.00 }
        }
      ]
    },
    "Butterfly milkweed": {
      "seeds_per_gram": 150,
      "increment_grams": 0.5,
      "lots": [
        {
          "id": "BM-26",
          "stock_grams": 200,
          "analysis": { "purity": 96.25, "germination": 74, "tested_on": "2026-12-01", "valid_through": "2027-09-30" },
          "price": {
            "per_kg": 820.00,
            "breaks": [{ "from_grams": 100, "per_kg": 740.00 }, { "from_grams": 500, "per_kg": 650.00 }]
          }
        }
      ]
    }
  }
}
