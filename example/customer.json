{
  "name": "Harbor Freightways",
  "purchases": [
    {"id": "P-1", "date": "2019-05-10", "product": "Standard", "quantity": 6},
    {"id": "P-2", "date": "2021-02-01", "product": "Enterprise", "quantity": 1},
    {"id": "P-3", "date": "2016-08-15", "product": "Enterprise", "quantity": 1}
  ],
  "upgrades": [
    {"id": "U-1", "date": "2026-11-01", "from": "P-1", "product": "Enterprise", "quantity": 2}
  ],
  "contracts": [
    {"id": "S-1", "lot": "P-1", "quantity": 6, "paid": 5400,
     "period": {"first_day": "2026-07-01", "last_day": "2027-06-30"}},
    {"id": "S-2", "lot": "P-2", "quantity": 1, "paid": 6000,
     "period": {"first_day": "2026-02-01", "last_day": "2027-01-31"}}
  ],
  "installations": [
    {"id": "orders", "edition": "Advanced", "cores": 20},
    {"id": "warehouse", "edition": "Advanced", "cores": 12},
    {"id": "intranet", "edition": "Team", "cores": 3.5},
    {"id": "staging", "edition": "Team", "cores": 0.5}
  ]
}
