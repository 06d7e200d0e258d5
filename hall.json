{
  "terms": { "increment": 10, "activity_percent": 75, "period_seconds": 120, "quiet_seconds": 180 },
  "stalls": [
    { "name": "A1", "points": 3, "opening_price": 300 },
    { "name": "A2", "points": 2, "opening_price": 200 },
    { "name": "A3", "points": 2, "opening_price": 200 },
    { "name": "B1", "points": 1, "opening_price": 100 }
  ],
  "bidders": [
    { "name": "ann", "allowance": 5, "budget": 900 },
    { "name": "bob", "allowance": 4, "budget": 700 }
  ]
}
