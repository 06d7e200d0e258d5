const valid = `
  {
    "terms": {"increment": 10, "activity_percent": 75, "period_seconds": 60, "quiet_seconds": 90},
    "stalls": [
      {"name": "A1", "points": 3, "opening_price": 300},
      {"name": "A2", "points": 2, "opening_price": 200}
    ],
    "bidders": [
      {"name": "ann", "allowance": 5, "budget": 900},
      {"name": "bob", "allowance": 4, "budget": 700}
    ]
  }
  `

expect json.try_decode<Hall>(valid) is not none

test "a hall with a bad name or number is refused" {
  (good, bad) = each(
    (`"A2"`, `"A1"`),
    (`"bob"`, `"ann"`),
    (`"A2"`, `"A 2"`),
    (`"A2"`, `"A=2"`),
    (`"bob"`, `""`),
    (`"increment": 10`, `"increment": 0`),
    (`"activity_percent": 75`, `"activity_percent": 101`),
    (`"period_seconds": 60`, `"period_seconds": 0`),
    (`"points": 2`, `"points": 0`),
    (`"budget": 700`, `"budget": -1`),
    (`"opening_price": 200`, `"opening_price": 1000000000001`),
  )
  expect json.try_decode<Hall>(valid.replace(good, bad)) is none
}
