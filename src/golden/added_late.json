{
  "original": {
    "name": "Late video",
    "daily_visitors": 1000,
    "install_rate": 30.00,
    "improvement": 10.00,
    "alternatives": 1,
    "start": "2026-12-01"
  },
  "saved": "2027-01-08",
  "amendments": [
    {
      "made": "2027-01-08",
      "reason": "",
      "plan": {
        "name": "Late video",
        "daily_visitors": 1000,
        "install_rate": 30.00,
        "improvement": 10.00,
        "alternatives": 2,
        "start": "2026-12-01"
      },
      "counts_before": 1
    }
  ],
  "history": [
    {
      "through": "2026-12-13",
      "entered": "2027-01-08",
      "tallies": [
        {
          "visitors": 4800,
          "installs": 1440
        },
        {
          "visitors": 4800,
          "installs": 1460
        }
      ]
    },
    {
      "through": "2026-12-14",
      "entered": "2027-01-08",
      "tallies": [
        {
          "visitors": 5000,
          "installs": 1500
        },
        {
          "visitors": 5000,
          "installs": 1520
        },
        {
          "visitors": 5000,
          "installs": 1700
        }
      ]
    }
  ]
}
