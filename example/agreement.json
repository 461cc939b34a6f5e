{
  "members": [
    { "name": "Atlantic", "share": 0.4 },
    { "name": "Boreal", "share": 0.25 },
    { "name": "Coral", "share": 0.15 },
    { "name": "Delta", "share": 0.12 },
    { "name": "Eastlink", "share": 0.08 }
  ],
  "notice_days": { "votes": 15, "use": 30, "forfeiture": 60 },
  "interest_percent": 8
}
