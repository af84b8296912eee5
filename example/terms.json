{
  "currency": "USD",
  "editions": [
    {"name": "Team", "annual_core_price": 400, "minimum_cores": 2},
    {"name": "Advanced", "annual_core_price": 1100, "minimum_cores": 4}
  ],
  "products": [
    {"name": "Workgroup", "annual_support": 250},
    {"name": "Standard", "annual_support": 900, "conversion": {"edition": "Team", "cores": 2.5}},
    {"name": "Enterprise", "annual_support": 6000, "conversion": {"edition": "Advanced", "cores": 8}}
  ],
  "trade_in": {"minimum_months": 12, "discount_percent": 15, "max_lapse_days": 180}
}
