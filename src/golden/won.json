{
  "original": {
    "name": "Winter screenshots",
    "daily_visitors": 977,
    "install_rate": 30.00,
    "improvement": 10.00,
    "alternatives": 2,
    "start": "2026-12-01"
  },
  "saved": "2027-01-08",
  "amendments": [],
  "history": [
    {
      "through": "2026-12-14",
      "entered": "2027-01-08",
      "tallies": [
        {
          "visitors": 4558,
          "installs": 1367
        },
        {
          "visitors": 4558,
          "installs": 1380
        },
        {
          "visitors": 4558,
          "installs": 1550
        }
      ]
    }
  ]
}
