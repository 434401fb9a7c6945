# Reviews

## 2027-01-09, at fb73fb0 (after VIPs)
Four bugs, all in choosing what to clean. The claims allow each of them.

**What I tried,** all through the built command:
- Some 590,000 random hotels of up to 24 rooms, with VIPs, promises, shifts and breaks. None panicked
  or took over 3 s.
- Some 730,000 more against a model of my own: every list that redirects nobody in small hotels, single
  moves in larger ones, and the same hotel with its VIP marks taken off. Where it tried them, no other
  sharing of a plan's rooms gave a VIP a sooner room, or one in place of a guest without a promise.
- Some 1,200 hotels of 40 to 300 rooms, with and without their marks. The slowest took 14 s.
- Control characters and wide letters in names, a repeated field, nulls, a byte order mark, a file cut
  short and a hotel with no rooms. All were handled sensibly.

### Bug 1: marking a VIP can cost other guests their promises and their rooms
```json
{"now": "12:00", "rooms": [
  {"number": "101", "floor": 1, "state": "dirty"},
  {"number": "201", "floor": 2, "state": "dirty", "features": ["king"]},
  {"number": "202", "floor": 2, "state": "dirty"},
  {"number": "203", "floor": 2, "state": "dirty"},
  {"number": "301", "floor": 3, "state": "dirty", "features": ["king", "view"]},
  {"number": "302", "floor": 3, "state": "dirty", "cleaning_minutes": 20}],
 "parties": [
  {"name": "Roy", "arrival": "11:30", "is_here": true, "promised": "11:50", "is_vip": true},
  {"name": "Ito", "arrival": "11:51", "is_here": true, "promised": "13:10", "needs": ["king", "view"]},
  {"name": "Lee", "arrival": "11:23", "is_here": true, "promised": "11:30"},
  {"name": "Silva", "arrival": "13:50", "promised": "13:55", "needs": ["king"]},
  {"name": "Okafor", "arrival": "11:19", "is_here": true, "promised": "13:25", "room": "203"}],
 "attendants": [{"name": "Ana", "floor": 1, "work_minutes_left": 240, "floor_changes_left": 1}]}
```
**Right:** at least two promises kept. README.md says "A VIP breaks no promise, and takes no room that
a promised guest would go without", and NOTES.md puts promises before VIPs. Without Roy's `is_vip`,
the program has Ana clean 101, 203, 201 and 202. That keeps Silva's and Okafor's promises, and houses
four of the five parties, Roy among them.

**It did:** Ana cleans 302 and 301, and stops after 55 of her 240 minutes. Only Ito's promise is kept.
Silva, Okafor and Roy himself are told "no room left", with four rooms left dirty.

This is a larger hotel, where README.md allows that the search may miss a promise, and that a VIP may
change how many are housed. It doesn't allow that the mark costs a promise. That also happened in 4 of
the 1,200 hotels above, at 80 and 150 rooms. The mark gained a promise about as often.

### Bug 2: a late guest waits behind a guest with no promise, though that houses nobody more
```json
{"now": "12:00", "rooms": [
  {"number": "101", "floor": 1, "state": "dirty"},
  {"number": "102", "floor": 1, "state": "dirty"},
  {"number": "201", "floor": 2, "state": "dirty", "features": ["suite"]}],
 "parties": [
  {"name": "Ito", "arrival": "11:17", "is_here": true},
  {"name": "Roy", "arrival": "11:30", "is_here": true, "needs": ["suite"]},
  {"name": "Silva", "arrival": "11:55", "is_here": true, "promised": "11:35"}],
 "attendants": [{"name": "Ana", "floor": 2, "work_minutes_left": 240}]}
```
**Right:** Silva has 101 at 12:45, LATE by 50 min. Ana cleans 101, 102 and 201, and all three are housed
with no redirection. The program prints that plan if she's given it as her `list`. Silva has to give up
201 so that Roy has a room, but that takes only five minutes more. NOTES.md says that guests whose
promises are missed are served before early guests, unless waiting longer gives one more party a room,
and that the lateness is then "kept as short as can be".

**It did:** Ana cleans 201 first. Roy, who has no promise, has it at 12:40, and Silva has 101 at 13:15,
LATE by 80 min.

### Bug 3: a missed promise is later than it need be, for nobody's gain
```json
{"now": "12:00", "rooms": [
  {"number": "101", "floor": 1, "state": "dirty"},
  {"number": "102", "floor": 1, "state": "dirty", "cleaning_minutes": 45}],
 "parties": [
  {"name": "Ito", "arrival": "13:30", "promised": "13:55"},
  {"name": "Roy", "arrival": "11:52", "is_here": true, "promised": "12:35"}],
 "attendants": [{"name": "Ana", "floor": 1, "work_minutes_left": 240}]}
```
**Right:** Ana cleans 101 and then 102. Roy has 101 at 12:40, LATE by 5 min, and Ito still has a room at
13:25, with no wait and the promise kept. Nobody is worse off or redirected. The program prints that
plan if she's given it as her `list`, and Roy has the same time if Ito is left out of the hotel.

**It did:** Ana cleans the slow room first, and Roy has 102 at 12:55, LATE by 20 min.

In about 100,000 small hotels, my model found some 300 in which a late guest could have had a room at
least 15 minutes sooner, with nobody redirected or left out and no promised guest worse off.

### Bug 4: when every party is a VIP, they can miss the soonest rooms in a small hotel
```json
{"now": "12:00", "rooms": [
  {"number": "101", "floor": 1, "state": "dirty"},
  {"number": "301", "floor": 3, "state": "dirty"}],
 "parties": [
  {"name": "Ito", "arrival": "11:12", "is_here": true, "is_vip": true},
  {"name": "Roy", "arrival": "11:28", "is_here": true, "is_vip": true}],
 "attendants": [
  {"name": "Ana", "floor": 1, "work_minutes_left": 240},
  {"name": "Ben", "floor": 1, "work_minutes_left": 30}]}
```
**Right:** Ben cleans 101 and Ana cleans 301, so Ito has a room at 12:40 and Roy at 12:45. The ticket
gives a VIP "the soonest suitable room that the desk can give them", and README.md says that in a hotel
this small all possible lists are searched for it. The program prints those times if a third party is
added who changes nothing and gets no room, `{"name": "Lee", "arrival": "20:00"}`.

**It did:** Ana cleans both while Ben does nothing, and Roy waits until 13:15.

Two guests who aren't VIPs get this plan too, and a test asks that a lobby of VIPs alone is served as
they would be. So that test and README.md disagree here.

### For the owner to decide
README.md or NOTES.md allows each of these, but a guest is hurt. I ran them all. It's 12:00 in each.

1. **May a redirection leave a guest without a room, just to make a missed promise less late?** Here
   the lists house all four parties and keep two promises. The plan takes Ben's only room away, gives him
   nothing else, keeps two promises, and tells the VIP "no room left". Without the lists it's the same,
   by the exception in rule 10.
   ```json
   {"now": "12:00", "rooms": [
     {"number": "104", "floor": 1, "state": "dirty", "features": ["view"], "cleaning_minutes": 60},
     {"number": "203", "floor": 2, "state": "dirty"},
     {"number": "301", "floor": 3, "state": {"departing": "12:40"}},
     {"number": "302", "floor": 3, "state": "ready", "features": ["view"]}],
    "parties": [
     {"name": "Ito", "arrival": "12:45", "promised": "12:15"},
     {"name": "Lee", "arrival": "11:41", "is_here": true, "promised": "13:35"},
     {"name": "Silva", "arrival": "11:43", "is_here": true, "promised": "12:25", "needs": ["view"]},
     {"name": "Roy", "arrival": "11:23", "is_here": true, "is_vip": true}],
    "attendants": [
     {"name": "Ana", "floor": 2, "work_minutes_left": 90, "list": ["203", "301"]},
     {"name": "Ben", "floor": 3, "work_minutes_left": 90, "starts": "12:30", "list": ["104"]}]}
   ```
2. **May the mark make a VIP wait much longer in a larger hotel?** Six dirty rooms and one attendant
   are enough. Marked, Roy waits 105 minutes while three rooms on Ana's floor stay dirty. Unmarked, he
   waits 40, and Ito is served sooner too.
   ```json
   {"now": "12:00", "rooms": [
     {"number": "302", "floor": 3, "state": "dirty"}, {"number": "304", "floor": 3, "state": "dirty"},
     {"number": "305", "floor": 3, "state": "dirty"}, {"number": "206", "floor": 2, "state": "dirty"},
     {"number": "107", "floor": 1, "state": "dirty"},
     {"number": "208", "floor": 2, "state": "dirty", "cleaning_minutes": 60}],
    "parties": [
     {"name": "Roy", "arrival": "11:53", "is_here": true, "is_vip": true},
     {"name": "Ito", "arrival": "11:50"},
     {"name": "Silva", "arrival": "13:45", "promised": "13:10"}],
    "attendants": [{"name": "Ana", "floor": 3, "work_minutes_left": 240, "list": ["206", "208", "107"]}]}
   ```
3. **Is "a few more parties or a few less" acceptable?** The marks changed how many were housed in 16% of
   the hotels of 40 to 300 rooms, up and down about equally. At worst, 50 VIPs cost 8 of 270 parties
   their rooms. A single VIP who had a key either way cost 3.
4. **Should the earlier promise win where that takes a redirection?** Ana has time for one room. Her
   list has one that will be ready at 13:10, and another could be ready at 12:40. A guest promised 12:55
   is told "no room left", and one promised 13:45 is housed, VIP or not. README.md's "the earlier of two
   promises wins" doesn't say that it's only about the rooms that get cleaned.
5. **Should a VIP in the lobby wait for a guest who's hours away?** A guest promised 11:30 is now expected
   at 18:00. The only ready room is held for them, and the VIP waits 40 minutes for the next.
6. **Is plain `"ready"` too easy to misuse?** A guest promised 11:30 came at 11:59, and the only room to
   be had is `"ready"`. It goes to an early guest promised 12:30, and the first is told "no room left".
7. **Should a promise rest on a departure with no margin?** An early guest gets the only ready room, and
   a promise for 13:00 is called kept on a room that's ready at 13:00 if its guest leaves at 12:20 sharp.

## 2027-01-09, at a2debb5 (a second look at the same code)
Four more bugs, numbered on from those above, which are still open. None needs a VIP. The claims allow
each of them.

**What I tried,** where the last review didn't:
- Some 225,000 hotels of up to 9 rooms, most with an unusual policy, against a model of my own. It
  tried all possible lists in the small ones, including those that redirect, and every move of one room
  in the rest. None panicked, and every printed round and `REDIRECTED` mark matched the model's.
- Some 1,300,000 more of up to 40 rooms, for needless waits, for promises that one move would keep,
  and for rule 10.
- Some 66,000 afternoons that go just as planned, with a new plan every 15 minutes. The number of
  promises kept never fell. I also gave each hotel's first plan back as its lists.
- Two dozen hotels of 300 to 1,000 rooms, with named rooms, many kinds of room, standing lists, or one
  check-in time for everyone.
- README.md's caller of the library, a `Hotel` written as JSON and read back, a link, a folder, two
  documents in one file, the output piped back in, a full disk, bad UTF-8, and the extremes of times and
  floors. All were handled sensibly.

### Bug 5: guests wait hours while an attendant is idle and empty rooms are dirty
```json
{"now": "12:00", "rooms": [
  {"number": "201", "floor": 2, "state": "dirty"},
  {"number": "202", "floor": 2, "state": {"departing": "14:00"}},
  {"number": "301", "floor": 3, "state": "dirty"},
  {"number": "302", "floor": 3, "state": "dirty"}],
 "parties": [
  {"name": "Ito", "arrival": "11:10", "is_here": true},
  {"name": "Roy", "arrival": "11:20", "is_here": true},
  {"name": "Lee", "arrival": "11:30", "is_here": true},
  {"name": "Silva", "arrival": "11:40", "is_here": true}],
 "attendants": [{"name": "Ana", "floor": 1, "work_minutes_left": 240}]}
```
**Right:** Ana cleans 301, 302, 201 and 202, and the guests wait 45, 75, 110 and 160 minutes. That takes
the same work and the same two changes of floor, and redirects nobody. The program prints that plan if
she's given it as her `list`. README.md says that in small hotels the waits total within 1% of the best.
That's tested as a sum over many hotels, and this one is 60% over.

**It did:** Ana cleans 201, does nothing from 12:35 to 14:00, and then cleans 202, 301 and 302. The guests
wait 45, 160, 195 and 225 minutes.

It also happens where moving one room would do, and to an attendant who's redirected anyway:
```json
{"now": "12:00", "rooms": [
  {"number": "101", "floor": 1, "state": {"departing": "13:45"}},
  {"number": "102", "floor": 1, "state": "dirty", "features": ["king"]},
  {"number": "201", "floor": 2, "state": "dirty", "features": ["king"]},
  {"number": "401", "floor": 4, "state": "dirty", "cleaning_minutes": 45},
  {"number": "402", "floor": 4, "state": "dirty", "cleaning_minutes": 25}],
 "parties": [
  {"name": "Silva", "arrival": "14:20", "promised": "14:30", "needs": ["king"]},
  {"name": "Roy", "arrival": "11:14", "is_here": true},
  {"name": "Lee", "arrival": "11:32", "is_here": true},
  {"name": "Okafor", "arrival": "11:16", "is_here": true, "promised": "11:30", "needs": ["king"]},
  {"name": "Ito", "arrival": "11:08", "is_here": true}],
 "attendants": [
  {"name": "Ana", "floor": 1, "work_minutes_left": 240},
  {"name": "Ben", "floor": 1, "work_minutes_left": 240, "list": ["101", "401"]}]}
```
Ben is redirected to 101, 402 and 401, and does nothing until 13:45. Ito, Roy and Lee wait 145, 175 and
220 minutes. With 101 at the end of Ana's list they'd wait 40, 85 and 145, and nobody would be worse off.

In 3.5% of some 13,700 hotels of 20 to 40 rooms, moving one room gave a guest a room at least 15 minutes
sooner, with nobody later and nobody else redirected. In 42 of them it saved an hour or more.

### Bug 6: a promise is missed that moving one room would keep
```json
{"now": "12:00", "rooms": [
  {"number": "101", "floor": 1, "state": "dirty", "cleaning_minutes": 15},
  {"number": "102", "floor": 1, "state": "dirty", "cleaning_minutes": 15},
  {"number": "103", "floor": 1, "state": "dirty"},
  {"number": "104", "floor": 1, "state": "dirty"},
  {"number": "105", "floor": 1, "state": "dirty"},
  {"number": "301", "floor": 3, "state": "dirty"}],
 "parties": [
  {"name": "Ito", "arrival": "11:00", "is_here": true, "promised": "12:30"},
  {"name": "Roy", "arrival": "13:15", "promised": "12:50"},
  {"name": "Lee", "arrival": "11:15", "is_here": true, "promised": "14:10"},
  {"name": "Silva", "arrival": "12:40", "promised": "14:20"}],
 "attendants": [{"name": "Ana", "floor": 2, "work_minutes_left": 240, "list": ["104"]}]}
```
**Right:** all four promises kept. Moving 104 from first to third in the printed round gives Ito 101 at
12:30, and makes nobody later. The program keeps all four if Ana has no `list`, or if 301, which nobody
needs, is left out. NOTES.md says that in a larger hotel "the promises are settled only when no more
would be kept by moving one room", and README.md only allows missing one "that only a larger change
would keep".

**It did:** Ana cleans 104, 101, 102, 103, 105 and 301, and Ito is LATE by 30 min.

The plan was one move short of another promise in 37 of some 317,000 hotels of 6 to 14 rooms. Some of
those had no standing lists.

### Bug 7: in a small hotel, a party is told "no room left" when other lists house one more
```json
{"now": "12:00", "rooms": [
  {"number": "101", "floor": 1, "state": {"departing": "13:10"}, "features": ["king"], "cleaning_minutes": 60},
  {"number": "302", "floor": 3, "state": "dirty"},
  {"number": "203", "floor": 2, "state": "dirty"},
  {"number": "304", "floor": 3, "state": {"inspected": "11:15"}},
  {"number": "305", "floor": 3, "state": {"departing": "13:05"}, "features": ["king", "view"]},
  {"number": "306", "floor": 3, "state": "dirty"}],
 "parties": [
  {"name": "Ito", "arrival": "11:01", "is_here": true, "promised": "13:40", "needs": ["king"]},
  {"name": "Roy", "arrival": "12:00", "promised": "13:55"},
  {"name": "Lee", "arrival": "11:46", "is_here": true},
  {"name": "Silva", "arrival": "11:21", "is_here": true, "promised": "12:40"},
  {"name": "Okafor", "arrival": "11:20", "is_here": true, "promised": "12:55", "needs": ["view"]},
  {"name": "Diaz", "arrival": "11:40", "is_here": true, "promised": "13:45"}],
 "attendants": [
  {"name": "Ana", "floor": 3, "work_minutes_left": 120, "list": ["305"]},
  {"name": "Ben", "floor": 2, "work_minutes_left": 45}]}
```
**Right:** five parties housed. Ana cleans 203, 305 and 302, and Ben cleans 306. Given those lists, the
program keeps Roy's, Silva's and Diaz's promises, houses Lee, and gives 305 to Okafor. It would suit Ito
too, so the same promised parties could be housed as below. Five rooms are waiting, so rule 10 applies,
and its exception doesn't, since no promise is kept in place of another.

**It did:** it keeps the same three promises and houses four. Both Lee and Okafor are told "no room left".

It's rare. I saw it twice in some 950,000 hotels.

### Bug 8: a sold-out hotel with one check-in time takes over seven minutes
This prints 1,000 rooms, as many parties who are all promised 15:00, and 80 attendants with lists:
```python
import json
n = 1000
rooms = [{"number": f"r{i}", "floor": i // 25, "cleaning_minutes": 25 + i * 7 % 5 * 5,
  "state": "ready" if i % 10 == 0 else "dirty" if i % 10 < 7 else {"departing": f"12:{i % 59:02}"},
  "features": [f"bed{i % 3}"] + [f"x{k}" for k in (4, 7, 11) if i % k == 0]} for i in range(n)]
parties = [{"name": f"p{i}", "arrival": f"{13 + i % 5}:{i % 59:02}", "promised": "15:00",
  "needs": r["features"][:1 + (i % 13 < 4)]} for i, r in enumerate(rooms)]
staff = [{"name": f"a{j}", "floor": j // 2, "work_minutes_left": 360,
  "list": [r["number"] for r in rooms[j * 25 // 2:(j + 1) * 25 // 2]]} for j in range(n // 25 * 2)]
print(json.dumps({"now": "12:00", "rooms": rooms, "parties": parties, "attendants": staff}))
```
**Right:** at most the "nearly three minutes" that README.md gives for such a hotel without breaks or
VIPs. The desk has to plan again whenever something changes.

**It did:** it took 432 s and 438 s in two runs, against 103 s without the lists. With `n = 600` it took
44 s, but a random hotel of that size and kind took 94 s, where README.md says "up to 45 s".

### For the owner to decide
README.md or NOTES.md allows each of these. I ran them all.

8. **Should the desk be told "kept" when the next plan is sure to take it back?** At 12:00, Roy is told
   that 101 will be ready at 12:10 and that his promise is kept, while Ito's is BROKEN. At 12:10 the room
   passes inspection as planned. Now it's held for Ito, who's six hours away, and Roy in the lobby is told
   "no room left". An overdue guest's promise falls due "now", so it can't be kept until a room is ready,
   and then it wins. A kept promise turned BROKEN in 6% of my afternoons, and each of those had a guest
   who was past their time or expected after it.
   ```json
   {"now": "12:00", "rooms": [{"number": "101", "floor": 1, "state": {"cleaned": "12:00"}}],
    "parties": [
     {"name": "Ito", "arrival": "18:00", "promised": "11:40"},
     {"name": "Roy", "arrival": "11:50", "is_here": true, "promised": "12:15"}]}
   ```
9. **May standing lists cost dozens of promises in a large hotel?** The hotel of bug 8 keeps 506. Without
   its lists it keeps 540, though it houses 15 parties fewer. The same rounds could be had by redirecting,
   and promises come first.
10. **May an attendant be redirected back and forth for ever?** Ana is given 102, 103, 305 and 201. With
    that as her `list`, she's redirected to 103, 102, 201 and 305, and with that one, back again. Each
    change makes one guest 35 minutes later and another 35 minutes sooner. NOTES.md calls this rare, and
    it was 2 hotels in 66,000. But of those with 15 to 40 rooms, about 4% redirected somebody at least
    once when given their own plan back.
    ```json
    {"now": "12:00", "rooms": [
      {"number": "201", "floor": 2, "state": "dirty"}, {"number": "102", "floor": 1, "state": "dirty"},
      {"number": "103", "floor": 1, "state": "dirty"},
      {"number": "304", "floor": 3, "state": {"cleaned": "11:50"}},
      {"number": "305", "floor": 3, "state": "dirty"}],
     "parties": [
      {"name": "Ito", "arrival": "14:25", "promised": "14:05"},
      {"name": "Roy", "arrival": "11:51", "is_here": true, "promised": "11:40", "room": "305"},
      {"name": "Lee", "arrival": "11:17", "is_here": true, "promised": "11:35"},
      {"name": "Diaz", "arrival": "14:10"},
      {"name": "Silva", "arrival": "13:40", "promised": "11:40", "room": "201"}],
     "attendants": [{"name": "Ana", "floor": 1, "work_minutes_left": 240}]}
    ```
11. **Should another project be able to use the library?** It can only be called from a module in this
    project's src/. `stet add` refuses that folder, since no module is marked `pub module`.
