{
  "now": "12:00",
  "rooms": [
    {"number": "101", "floor": 1, "state": "dirty", "features": ["king"]},
    {"number": "201", "floor": 2, "state": "dirty", "features": ["suite"]},
    {"number": "202", "floor": 2, "state": {"departing": "15:45"}, "features": ["twin"]}
  ],
  "parties": [
    {"name": "Ito", "arrival": "11:50", "is_here": true, "needs": ["king"]},
    {"name": "Silva", "arrival": "14:00", "promised": "14:00", "needs": ["suite"]},
    {"name": "Roy", "arrival": "17:00", "needs": ["twin"]}
  ],
  "attendants": [
    {"name": "Ana", "floor": 1, "work_minutes_left": 180, "list": ["101", "201", "202"],
     "ends": "16:00", "breaks": [{"minutes": 30, "earliest": "12:00", "latest": "13:00"}]},
    {"name": "Cy", "floor": 2, "work_minutes_left": 240, "starts": "16:00", "ends": "22:00"}
  ]
}
