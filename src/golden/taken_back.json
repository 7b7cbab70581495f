{
  "original": {
    "name": "",
    "daily_visitors": 1000,
    "install_rate": 30.00,
    "improvement": 10.00,
    "alternatives": 2,
    "start": "2026-12-01"
  },
  "saved": "2027-01-08",
  "amendments": [],
  "history": [
    {
      "through": "2026-12-07",
      "entered": "2027-01-08",
      "tallies": [
        {
          "visitors": 2300,
          "installs": 690
        },
        {
          "visitors": 2300,
          "installs": 700
        },
        {
          "visitors": 2300,
          "installs": 760
        }
      ],
      "stands": true
    },
    {
      "through": "2026-12-14",
      "entered": "2027-01-08",
      "tallies": [
        {
          "visitors": 5000,
          "installs": 1500
        },
        {
          "visitors": 5000,
          "installs": 1520
        },
        {
          "visitors": 5000,
          "installs": 1070
        }
      ],
      "stands": false
    },
    {
      "through": "2026-12-14",
      "entered": "2027-01-08",
      "tallies": [
        {
          "visitors": 5000,
          "installs": 1500
        },
        {
          "visitors": 5000,
          "installs": 1520
        },
        {
          "visitors": 5000,
          "installs": 1700
        }
      ],
      "stands": true
    },
    {
      "through": "2026-12-21",
      "entered": "2027-01-08",
      "tallies": [
        {
          "visitors": 7000,
          "installs": 2100
        },
        {
          "visitors": 7000,
          "installs": 2130
        },
        {
          "visitors": 70000,
          "installs": 2380
        }
      ],
      "stands": false
    }
  ]
}
