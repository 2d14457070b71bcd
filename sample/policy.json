{
  "carryover_months": 3,
  "tiers": [
    { "from_years": 0, "days_per_year": 24, "cap_days": 30 },
    { "from_years": 2, "days_per_year": 30, "cap_days": 40 }
  ]
}
