{
  "original": {
    "name": "Dark icon",
    "daily_visitors": 1000,
    "install_rate": 30.00,
    "improvement": 10.00,
    "alternatives": 1,
    "traffic": 10.00,
    "start": "2026-12-01"
  },
  "saved": "2027-01-08",
  "amendments": [
    {
      "made": "2027-01-08",
      "reason": "",
      "plan": {
        "name": "Dark icon",
        "daily_visitors": 1000,
        "install_rate": 30.00,
        "improvement": 10.00,
        "alternatives": 1,
        "traffic": 37.50,
        "start": "2026-12-08"
      },
      "counts_before": 1
    }
  ],
  "history": [
    {
      "through": "2026-12-07",
      "entered": "2027-01-08",
      "tallies": [
        {
          "visitors": 6300,
          "installs": 1890
        },
        {
          "visitors": 700,
          "installs": 230
        }
      ],
      "traffic": 10.00
    },
    {
      "through": "2026-12-28",
      "entered": "2027-01-08",
      "tallies": [
        {
          "visitors": 20000,
          "installs": 6000
        },
        {
          "visitors": 12000,
          "installs": 3960
        }
      ],
      "traffic": 37.50
    }
  ]
}
