# Reviews

## 2027-01-09, at fb73fb0 (after VIPs)
Four bugs, all in choosing what to clean. The claims allow each of them.

**What I tried,** all through the built command:
- Some 590,000 random hotels of up to 24 rooms, with VIPs, promises, shifts and breaks. None panicked
  or took over 3 s.
- Some 730,000 more against a model of my own: every list that redirects nobody in small hotels, single
  moves in larger ones, and the same hotel with its VIP marks taken off. Where it tried them, no other
  sharing of a plan's rooms gave a VIP a sooner room, or one in place of a guest without a promise.
- Some 1,200 hotels of 40 to 300 rooms, with and without their marks. The slowest took 14 s.
- Control characters and wide letters in names, a repeated field, nulls, a byte order mark, a file cut
  short and a hotel with no rooms. All were handled sensibly.

### Bug 1: marking a VIP can cost other guests their promises and their rooms
```json
{"now": "12:00", "rooms": [
  {"number": "101", "floor": 1, "state": "dirty"},
  {"number": "201", "floor": 2, "state": "dirty", "features": ["king"]},
  {"number": "202", "floor": 2, "state": "dirty"},
  {"number": "203", "floor": 2, "state": "dirty"},
  {"number": "301", "floor": 3, "state": "dirty", "features": ["king", "view"]},
  {"number": "302", "floor": 3, "state": "dirty", "cleaning_minutes": 20}],
 "parties": [
  {"name": "Roy", "arrival": "11:30", "is_here": true, "promised": "11:50", "is_vip": true},
  {"name": "Ito", "arrival": "11:51", "is_here": true, "promised": "13:10", "needs": ["king", "view"]},
  {"name": "Lee", "arrival": "11:23", "is_here": true, "promised": "11:30"},
  {"name": "Silva", "arrival": "13:50", "promised": "13:55", "needs": ["king"]},
  {"name": "Okafor", "arrival": "11:19", "is_here": true, "promised": "13:25", "room": "203"}],
 "attendants": [{"name": "Ana", "floor": 1, "work_minutes_left": 240, "floor_changes_left": 1}]}
```
**Right:** at least two promises kept. README.md says "A VIP breaks no promise, and takes no room that
a promised guest would go without", and NOTES.md puts promises before VIPs. Without Roy's `is_vip`,
the program has Ana clean 101, 203, 201 and 202. That keeps Silva's and Okafor's promises, and houses
four of the five parties, Roy among them.

**It did:** Ana cleans 302 and 301, and stops after 55 of her 240 minutes. Only Ito's promise is kept.
Silva, Okafor and Roy himself are told "no room left", with four rooms left dirty.

This is a larger hotel, where README.md allows that the search may miss a promise, and that a VIP may
change how many are housed. It doesn't allow that the mark costs a promise. That also happened in 4 of
the 1,200 hotels above, at 80 and 150 rooms. The mark gained a promise about as often.

### Bug 2: a late guest waits behind a guest with no promise, though that houses nobody more
```json
{"now": "12:00", "rooms": [
  {"number": "101", "floor": 1, "state": "dirty"},
  {"number": "102", "floor": 1, "state": "dirty"},
  {"number": "201", "floor": 2, "state": "dirty", "features": ["suite"]}],
 "parties": [
  {"name": "Ito", "arrival": "11:17", "is_here": true},
  {"name": "Roy", "arrival": "11:30", "is_here": true, "needs": ["suite"]},
  {"name": "Silva", "arrival": "11:55", "is_here": true, "promised": "11:35"}],
 "attendants": [{"name": "Ana", "floor": 2, "work_minutes_left": 240}]}
```
**Right:** Silva has 101 at 12:45, LATE by 50 min. Ana cleans 101, 102 and 201, and all three are housed
with no redirection. The program prints that plan if she's given it as her `list`. Silva has to give up
201 so that Roy has a room, but that takes only five minutes more. NOTES.md says that guests whose
promises are missed are served before early guests, unless waiting longer gives one more party a room,
and that the lateness is then "kept as short as can be".

**It did:** Ana cleans 201 first. Roy, who has no promise, has it at 12:40, and Silva has 101 at 13:15,
LATE by 80 min.

### Bug 3: a missed promise is later than it need be, for nobody's gain
```json
{"now": "12:00", "rooms": [
  {"number": "101", "floor": 1, "state": "dirty"},
  {"number": "102", "floor": 1, "state": "dirty", "cleaning_minutes": 45}],
 "parties": [
  {"name": "Ito", "arrival": "13:30", "promised": "13:55"},
  {"name": "Roy", "arrival": "11:52", "is_here": true, "promised": "12:35"}],
 "attendants": [{"name": "Ana", "floor": 1, "work_minutes_left": 240}]}
```
**Right:** Ana cleans 101 and then 102. Roy has 101 at 12:40, LATE by 5 min, and Ito still has a room at
13:25, with no wait and the promise kept. Nobody is worse off or redirected. The program prints that
plan if she's given it as her `list`, and Roy has the same time if Ito is left out of the hotel.

**It did:** Ana cleans the slow room first, and Roy has 102 at 12:55, LATE by 20 min.

In about 100,000 small hotels, my model found some 300 in which a late guest could have had a room at
least 15 minutes sooner, with nobody redirected or left out and no promised guest worse off.

### Bug 4: when every party is a VIP, they can miss the soonest rooms in a small hotel
```json
{"now": "12:00", "rooms": [
  {"number": "101", "floor": 1, "state": "dirty"},
  {"number": "301", "floor": 3, "state": "dirty"}],
 "parties": [
  {"name": "Ito", "arrival": "11:12", "is_here": true, "is_vip": true},
  {"name": "Roy", "arrival": "11:28", "is_here": true, "is_vip": true}],
 "attendants": [
  {"name": "Ana", "floor": 1, "work_minutes_left": 240},
  {"name": "Ben", "floor": 1, "work_minutes_left": 30}]}
```
**Right:** Ben cleans 101 and Ana cleans 301, so Ito has a room at 12:40 and Roy at 12:45. The ticket
gives a VIP "the soonest suitable room that the desk can give them", and README.md says that in a hotel
this small all possible lists are searched for it. The program prints those times if a third party is
added who changes nothing and gets no room, `{"name": "Lee", "arrival": "20:00"}`.

**It did:** Ana cleans both while Ben does nothing, and Roy waits until 13:15.

Two guests who aren't VIPs get this plan too, and a test asks that a lobby of VIPs alone is served as
they would be. So that test and README.md disagree here.

### For the owner to decide
README.md or NOTES.md allows each of these, but a guest is hurt. I ran them all. It's 12:00 in each.

1. **May a redirection leave a guest without a room, just to make a missed promise less late?** Here
   the lists house all four parties and keep two promises. The plan takes Ben's only room away, gives him
   nothing else, keeps two promises, and tells the VIP "no room left". Without the lists it's the same,
   by the exception in rule 10.
   ```json
   {"now": "12:00", "rooms": [
     {"number": "104", "floor": 1, "state": "dirty", "features": ["view"], "cleaning_minutes": 60},
     {"number": "203", "floor": 2, "state": "dirty"},
     {"number": "301", "floor": 3, "state": {"departing": "12:40"}},
     {"number": "302", "floor": 3, "state": "ready", "features": ["view"]}],
    "parties": [
     {"name": "Ito", "arrival": "12:45", "promised": "12:15"},
     {"name": "Lee", "arrival": "11:41", "is_here": true, "promised": "13:35"},
     {"name": "Silva", "arrival": "11:43", "is_here": true, "promised": "12:25", "needs": ["view"]},
     {"name": "Roy", "arrival": "11:23", "is_here": true, "is_vip": true}],
    "attendants": [
     {"name": "Ana", "floor": 2, "work_minutes_left": 90, "list": ["203", "301"]},
     {"name": "Ben", "floor": 3, "work_minutes_left": 90, "starts": "12:30", "list": ["104"]}]}
   ```
2. **May the mark make a VIP wait much longer in a larger hotel?** Six dirty rooms and one attendant
   are enough. Marked, Roy waits 105 minutes while three rooms on Ana's floor stay dirty. Unmarked, he
   waits 40, and Ito is served sooner too.
   ```json
   {"now": "12:00", "rooms": [
     {"number": "302", "floor": 3, "state": "dirty"}, {"number": "304", "floor": 3, "state": "dirty"},
     {"number": "305", "floor": 3, "state": "dirty"}, {"number": "206", "floor": 2, "state": "dirty"},
     {"number": "107", "floor": 1, "state": "dirty"},
     {"number": "208", "floor": 2, "state": "dirty", "cleaning_minutes": 60}],
    "parties": [
     {"name": "Roy", "arrival": "11:53", "is_here": true, "is_vip": true},
     {"name": "Ito", "arrival": "11:50"},
     {"name": "Silva", "arrival": "13:45", "promised": "13:10"}],
    "attendants": [{"name": "Ana", "floor": 3, "work_minutes_left": 240, "list": ["206", "208", "107"]}]}
   ```
3. **Is "a few more parties or a few less" acceptable?** The marks changed how many were housed in 16% of
   the hotels of 40 to 300 rooms, up and down about equally. At worst, 50 VIPs cost 8 of 270 parties
   their rooms. A single VIP who had a key either way cost 3.
4. **Should the earlier promise win where that takes a redirection?** Ana has time for one room. Her
   list has one that will be ready at 13:10, and another could be ready at 12:40. A guest promised 12:55
   is told "no room left", and one promised 13:45 is housed, VIP or not. README.md's "the earlier of two
   promises wins" doesn't say that it's only about the rooms that get cleaned.
5. **Should a VIP in the lobby wait for a guest who's hours away?** A guest promised 11:30 is now expected
   at 18:00. The only ready room is held for them, and the VIP waits 40 minutes for the next.
6. **Is plain `"ready"` too easy to misuse?** A guest promised 11:30 came at 11:59, and the only room to
   be had is `"ready"`. It goes to an early guest promised 12:30, and the first is told "no room left".
7. **Should a promise rest on a departure with no margin?** An early guest gets the only ready room, and
   a promise for 13:00 is called kept on a room that's ready at 13:00 if its guest leaves at 12:20 sharp.
