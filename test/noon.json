{
  "now": "12:00",
  "rooms": [
    {"number": "101", "floor": 1, "state": "ready", "features": ["king", "accessible"]},
    {"number": "102", "floor": 1, "state": "ready", "features": ["twin"]},
    {"number": "201", "floor": 2, "state": "dirty", "features": ["king"]},
    {"number": "202", "floor": 2, "state": "dirty", "features": ["twin"]},
    {"number": "203", "floor": 2, "state": "dirty", "features": ["twin"]},
    {"number": "301", "floor": 3, "state": "dirty", "features": ["suite"], "cleaning_minutes": 45},
    {"number": "302", "floor": 3, "state": {"departing": "13:00"}, "features": ["king"]},
    {"number": "401", "floor": 4, "state": "dirty", "features": ["twin"]}
  ],
  "parties": [
    {"name": "Ito", "arrival": "11:20", "is_here": true, "needs": ["king"]},
    {"name": "Roy", "arrival": "11:45", "is_here": true},
    {"name": "Okafor", "arrival": "13:00", "promised": "13:00", "needs": ["accessible"]},
    {"name": "Silva", "arrival": "13:30", "promised": "13:30", "room": "301"}
  ],
  "attendants": [
    {"name": "Ana", "floor": 2, "work_minutes_left": 120, "list": ["203"],
     "unfinished": {"room": "201", "minutes_left": 15}},
    {"name": "Ben", "floor": 2, "work_minutes_left": 90, "list": ["202", "302"]}
  ]
}
