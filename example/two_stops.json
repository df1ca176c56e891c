{
  "weights": {
    "twilight": 100, "moon": 35, "low": 100, "middle": 80, "high": 35, "glow": 70, "aurora": 100
  },
  "limits": { "min_score": 30, "max_sun": -12, "max_glow": 30 },
  "tour": { "depart": "20:00", "return_by": "01:30", "stay_minutes": 90 },
  "stops": [
    { "name": "Grótta", "column": 6, "row": 5, "drive_minutes": 15, "road": "open" },
    { "name": "Garðskagi", "column": 2, "row": 6, "drive_minutes": 55, "road": "open" },
    { "name": "Kleifarvatn", "column": 6, "row": 8, "drive_minutes": 35, "road": "open" },
    { "name": "Hvalfjörður", "column": 10, "row": 2, "drive_minutes": 50, "road": "open" },
    { "name": "Þingvellir", "column": 12, "row": 4, "drive_minutes": 45, "road": "open" },
    { "name": "Kaldidalur", "column": 13, "row": 1, "drive_minutes": 95, "road": "closed" },
    { "name": "Háifoss", "column": 16, "row": 5, "drive_minutes": 130, "road": "open" }
  ],
  "two_stops": { "min_stay_minutes": 30, "min_gain": 5, "links": [
    { "between": ["Hvalfjörður", "Þingvellir"], "drive_minutes": 25, "road": "open" } ] }
}
