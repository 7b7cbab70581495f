{
  "original": {
    "name": "Café \"icons\"",
    "daily_visitors": 350,
    "install_rate": 2.50,
    "improvement": 12.75,
    "alternatives": 4,
    "start": "2027-02-01"
  },
  "saved": "2027-01-08",
  "amendments": [],
  "history": []
}
