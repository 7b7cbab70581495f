{
  "original": {
    "name": "Preview video",
    "daily_visitors": 1000,
    "install_rate": 30.00,
    "improvement": 10.00,
    "alternatives": 1,
    "start": "2026-12-01"
  },
  "saved": "2027-01-08",
  "amendments": [
    {
      "made": "2027-01-08",
      "reason": "Ads were paused",
      "plan": {
        "name": "Preview video",
        "daily_visitors": 800,
        "install_rate": 30.00,
        "improvement": 8.00,
        "alternatives": 1,
        "start": "2026-12-08"
      }
    }
  ],
  "history": [
    {
      "through": "2026-12-14",
      "entered": "2027-01-08",
      "tallies": [
        {
          "visitors": 5000,
          "installs": 1500
        },
        {
          "visitors": 5000,
          "installs": 1700
        }
      ]
    },
    {
      "through": "2026-12-27",
      "entered": "2027-01-08",
      "tallies": [
        {
          "visitors": 8000,
          "installs": 2400
        },
        {
          "visitors": 8000,
          "installs": 2720
        }
      ]
    }
  ]
}
