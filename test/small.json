{"now": "12:00",
 "rooms": [
   {"number": "101", "floor": 1, "state": "dirty", "cleaning_minutes": 25},
   {"number": "102", "floor": 1, "state": {"departing": "13:00"}, "features": ["king"]},
   {"number": "201", "floor": 2, "state": {"cleaned": "11:55"}}],
 "parties": [
   {"name": "Ito", "arrival": "11:30", "is_here": true, "needs": ["king"]},
   {"name": "Roy", "arrival": "14:00", "promised": "14:00", "room": "201"}],
 "attendants": [
   {"name": "Ana", "floor": 1, "work_minutes_left": 120, "list": ["102"],
    "unfinished": {"room": "101", "minutes_left": 10}},
   {"name": "Ben", "floor": 2, "work_minutes_left": 60}]}
