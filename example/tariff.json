{
  "calendar": {
    "time_zone": "Europe/London",
    "day_starts": "04:00",
    "week_starts": "monday",
    "collection_days": 3
  },
  "stops": { "Market": 1, "Station": 1, "Hospital": 2, "Airport": 3 },
  "fares": [200, 300, 450],
  "max_trip_minutes": 90,
  "repeat_seconds": 60,
  "clock_slack_seconds": 120,
  "transfers": { "window_minutes": 60, "max_count": 2, "fee": 25 },
  "penalty": { "cents": 500, "is_capped": false },
  "caps": [
    { "period": "daily", "cents": 550, "zones": { "first": 1, "last": 1 } },
    { "period": "daily", "cents": 900 },
    { "period": "weekly", "cents": 1200 }
  ]
}
