{
  "original": {
    "name": "Dark icon",
    "daily_visitors": 1000,
    "install_rate": 30.00,
    "improvement": 10.00,
    "alternatives": 2,
    "start": "2026-12-01"
  },
  "saved": "2027-01-08",
  "amendments": [
    {
      "made": "2027-01-08",
      "reason": "",
      "plan": {
        "name": "Dark icon",
        "daily_visitors": 1000,
        "install_rate": 30.00,
        "improvement": 10.00,
        "alternatives": 2,
        "start": "2026-12-20"
      }
    }
  ],
  "history": [
    {
      "through": "2026-12-14",
      "entered": "2027-01-08",
      "tallies": [
        {
          "visitors": 4600,
          "installs": 1400
        },
        {
          "visitors": 4600,
          "installs": 1400
        },
        {
          "visitors": 4600,
          "installs": 1450
        }
      ]
    },
    {
      "through": "2027-01-07",
      "entered": "2027-01-08",
      "tallies": [
        {
          "visitors": 5000,
          "installs": 1500
        },
        {
          "visitors": 5000,
          "installs": 1520
        },
        {
          "visitors": 5000,
          "installs": 1700
        }
      ]
    }
  ]
}
