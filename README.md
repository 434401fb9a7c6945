# Who Gets the Clean Room

Around noon, a hotel has a lobby full of early guests and only a few clean rooms. This library, with
its small command, shares those rooms among the early arrivals and the guests who were promised a
time. Give it the hotel as it is now. It says who gets a key, which rooms to hold, how long everyone
else will wait, and what each attendant should clean next.

Promises come first, then housing as many parties as it can, and then short waits. It only
**redirects** an attendant, by changing their list anywhere but at its end, when the gain is worth the
interruption. [NOTES.md](NOTES.md) has the exact rules. To read the code, start at
[src/stages.stet](src/stages.stet).

## Planning a hotel
The file [test/noon.json](test/noon.json) describes a hotel at noon:

```json
{
  "now": "12:00",
  "rooms": [
    {"number": "101", "floor": 1, "state": "ready", "features": ["king", "accessible"]},
    {"number": "102", "floor": 1, "state": "ready", "features": ["twin"]},
    {"number": "201", "floor": 2, "state": "dirty", "features": ["king"]},
    {"number": "202", "floor": 2, "state": "dirty", "features": ["twin"]},
    {"number": "203", "floor": 2, "state": "dirty", "features": ["twin"]},
    {"number": "301", "floor": 3, "state": "dirty", "features": ["suite"], "cleaning_minutes": 45},
    {"number": "302", "floor": 3, "state": {"departing": "13:00"}, "features": ["king"]},
    {"number": "401", "floor": 4, "state": "dirty", "features": ["twin"]}
  ],
  "parties": [
    {"name": "Ito", "arrival": "11:20", "is_here": true, "needs": ["king"]},
    {"name": "Roy", "arrival": "11:45", "is_here": true},
    {"name": "Okafor", "arrival": "13:00", "promised": "13:00", "needs": ["accessible"]},
    {"name": "Silva", "arrival": "13:30", "promised": "13:30", "room": "301"}
  ],
  "attendants": [
    {"name": "Ana", "floor": 2, "work_minutes_left": 120, "list": ["203"],
     "unfinished": {"room": "201", "minutes_left": 15}},
    {"name": "Ben", "floor": 2, "work_minutes_left": 90, "list": ["202", "302"]}
  ]
}
```
Build the command, and give it that file:

```sh
stet build -o tmp/clean-room
tmp/clean-room test/noon.json
```
It prints this plan:

```text
Desk at 12:00
  Ito     here 11:20  201  ready 12:25, wait 25 min
  Roy     here 11:45  102  give the key
  Okafor  due 13:00   101  ready, hold it            promised 13:00, kept
  Silva   due 13:30   301  ready 13:00, no wait      promised 13:30, kept

Ana: 110 of 120 min
  12:00-12:15  201  finish first
  12:15-12:45  203
  12:45-13:15  202
  13:20-13:50  401  go to floor 4

Ben: 80 of 90 min, REDIRECTED
  12:05-12:50  301  go to floor 3
  13:00-13:30  302
```
Ito came first and 101 is a ready king, but it's the only room that can keep Okafor's promise. Ben is
sent to the suite that Silva was promised, and Ana only has rooms added to the end of her list.

With no file, the command reads standard input. It exits with 1 if the hotel is invalid, 2 if it can't
be read, and 3 if output was lost.

## Describing a hotel
Fields in bold are required, and defaults are in parentheses. A time is `"HH:MM"`, and `"25:30"` is
half past one that night.

| Object | Fields |
|-|-|
| the hotel | **now**, **rooms**, parties, attendants, policy |
| a room | **number**, **floor**, **state**, features, cleaning_minutes (30) |
| its state | `{"inspected": TIME}` (ready since then), `"ready"` (inspected now), `{"cleaned": TIME}` (not yet inspected), `"dirty"`, `{"departing": TIME}` or `"unavailable"` |
| a party | **name**, **arrival** (actual or expected), is_here (false), is_vip (false), promised, needs (features), room (the only one that will do) |
| an attendant | **name**, **floor**, **work_minutes_left**, floor_changes_left (2), unfinished (**room**, **minutes_left**), list (the rooms they expect to clean next), starts, ends, breaks |
| a break | **minutes** (1 to 1440), **earliest**, latest (the same as earliest) |
| the policy | inspection_minutes (10), floor_change_minutes (5), overstay_minutes (30), redirect_minutes (20) |

**Give each ready room the time of its inspection,** as in `{"inspected": "12:40"}`. A room only keeps
a promise if it was inspected by the time that the promise fell due. Plain `"ready"` means inspected
now, so a guest whose promise fell due a minute ago is called LATE and may lose that room.

**A guest who's still there at their departure time** is expected to stay as long again as they've
overstayed, and at least `overstay_minutes`. So at 13:00, one who was to leave at 10:00 is expected to
go at 16:00.

**Give a VIP** `"is_vip": true` and their true arrival time. Once they're here, they get the soonest
suitable room ahead of other guests, but never ahead of a promise. Until then they're planned for like
anyone else.

**An attendant's shift** runs from `starts`, or from now if that's past, until `ends`. Their `breaks`
are those still to be taken, in order. Each is taken whole, between rooms, and has to begin from its
`earliest` to its `latest`. [test/lunch.json](test/lunch.json) is an example, and
[test/lunch.out](test/lunch.out) is its plan.

## Planning again
The planner keeps nothing between calls, so plan again whenever something changes. Remove the parties
that have keys, make their rooms `"unavailable"`, and give each attendant their new list and what's
left of their limits.

Once a break has begun, take it out of `breaks`, or it will be given again. Set `starts` to when the
attendant will be back, or leave them out if that's after `ends`.

## The library
Start a project, and add this folder to it. Here it's at ../clean-room:

```sh
stet new . tool empty
stet add ../clean-room hotel/clean_room
```
Put this in its src/main.stet. A hotel can be read as JSON, built in code, or some of each.

```stet
import json
import hotel/clean_room { Attendant, Break, Hotel, Party, Time, format_time }

const from_the_desk = `
  {"now": "12:00",
   "rooms": [{"number": "101", "floor": 1, "state": "ready"},
             {"number": "102", "floor": 1, "state": "dirty"},
             {"number": "201", "floor": 2, "state": "dirty"}],
   "parties": [{"name": "Ito", "arrival": "11:20", "is_here": true}]}
  `

fn show_plan(hotel: Hotel) {
  plan = clean_room.plan(hotel) catch problem {
    Console.print("Refused: {problem}")
    return
  }

  for index, party in hotel.parties {
    told: Text = match plan.answers[index] {
      :placed(stay) if stay.gets_key => "the key to {hotel.rooms[stay.room].number}"
      :placed(stay) => "{hotel.rooms[stay.room].number} at {format_time(stay.ready_at)}"
      :none_left => "no room left"
      :none_suits => "no room suits"
    }

    Console.print("{party.name}: {told}")
  }

  for index, attendant in hotel.attendants {
    Console.print("{attendant.name}{if plan.redirected[index] { ", redirected" } else { "" }}:")
    for stop in plan.rounds[index].stops {
      Console.print("  {hotel.rooms[stop.room].number} at {format_time(stop.start)}")
    }

    for rest in plan.rounds[index].breaks { Console.print("  break at {format_time(rest.start)}") }
  }

  for room in plan.left_dirty { Console.print("Left dirty: {hotel.rooms[room].number}") }
}

fn main() {
  var hotel = json.decode_strict<Hotel>(from_the_desk)
  lunch = Break { minutes: 30, earliest: Time(13 * 60) }
  hotel.attendants.push(Attendant { name: "Ana", floor: 1, work_minutes_left: 60, breaks: [lunch] })
  hotel.parties.push(Party { name: "Roy", arrival: Time(12 * 60 + 30) })
  show_plan(hotel)

  hotel.parties[1].name = "Ito"
  show_plan(hotel)
}
```
`stet run src/main.stet` then prints:

```text
Ito: the key to 101
Roy: 102 at 12:40
Ana:
  102 at 12:00
  break at 13:00
Left dirty: 201
Refused: there are two parties named Ito
```
[clean_room.stet](clean_room.stet) is all that the project can import, and `stet doc hotel/clean_room`
shows each type with its fields. A plan gives rooms by their positions in the hotel, and times as
minutes after midnight. `plan` does no input or output, so the package needs no grants.

## Limits that a desk should know
A **small hotel** here has at most three attendants, and at most five rooms still waiting for one.

**A plan is an estimate.**
- Only a room whose key is given is final. Any other may change in the next plan.
- A departure that's still to come is trusted with no margin, and an overstay is a guess. An early
  guest may get the last clean room while a promise rests on either.
- An overdue guest who's hours away can take a room once it's ready, so that another's "kept" turns
  BROKEN.
- Given its own lists back, the planner can redirect again, and rarely it goes back and forth.

**A better plan may exist.**
- In a hotel that isn't small, the planner may miss a promise that only a change of several rooms
  would keep. It may also leave out a party that other lists would house, house a later party in
  their place, or miss a sooner room for a VIP.
- Very rarely, even a small hotel houses one party fewer than rule 10 says, or passes over an earlier
  party.
- A late guest can wait behind a guest with no promise, for longer than housing one more party takes.
- With over 50 parties, a change that would shorten a wait at nobody's cost may be left unmade.
- Marking VIPs may house a few more parties or a few less, and may change whose promise is kept.

**One rule can outweigh another.**
- A redirection that only shortens a missed promise can leave another party with no room.
- Rarely, a move that would keep one more promise isn't made, because a promised guest would then do
  worse than with no early guests (rule 16).
- Rarely, a lone VIP waits longer for being marked, and marks could cost a promise (rule 15).
- If over 50 promises are missed with the attendants' own lists improved, new lists are built too.
  They're used if they keep more promises, though most attendants are then redirected and fewer
  parties may have rooms.

**A large hotel takes time.** One of 300 rooms takes a few seconds at most. One of 1,000 rooms can take
a minute or more if it's sold out. Breaks can double the time, and a VIP in the lobby doubles it again.

## What's proved
These hold whenever `plan` returns. Its claims are in src/planner.stet, in the terms of src/rules.stet.
They don't show that the plan cleans the best rooms in the best order, and they don't cover reading
the input or printing.

- A hotel is refused exactly when it contradicts itself.
- No room goes to two parties, and each party's room meets their needs. A party with a room gets the
  key exactly when they're here and it has passed inspection.
- The ready times, waits and lateness follow from the plan's own rounds. A promise is called kept
  exactly when its room passes inspection in time, and no party is wrongly told that no room suits.
- No attendant is given more work or floor changes than they have left, or is pulled from an
  unfinished room. Each round leaves time to travel and to clean, and its totals are right.
- Apart from finishing the room that they're in, nobody works outside their shift or during a break.
  Every break is given in full, in order and no sooner than it may begin, and no room on a round makes
  one late. A break is called late exactly when it is.
- Only rooms that need cleaning are on a round, each at most once, and none before its guest is
  expected to leave. The rooms listed as left dirty are exactly those that need cleaning and won't
  get it.
- An early guest has no promise, or comes before the promised time. Compared with the plan that the
  hotel would get if they stayed away or came on time, they break no promise and cost no promised
  party its room, even if they're VIPs. They only make a missed promise later if more parties then
  have rooms than in the search's own plan that makes nobody later. Nothing proved limits how much
  later.
- An attendant is called redirected exactly when their round doesn't begin with the list that they had.
  If the plan redirects more attendants than one of its rivals (rule 6), it keeps more promises, houses
  more parties or saves enough waiting. The exception is a rival that leaves a promised guest worse
  off, both than in this plan and than if no guest came early. Building the rivals, and working out
  the list that an attendant had, are only tested.

## What's checked on every call
It's proved that a plan that passes these checks has these properties. One that failed would panic,
and that none does is only tested.

- No way of sharing the plan's rooms keeps more promises, and nor does any way of sharing those that
  the attendants' own lists would have made ready.
- Of two guests in the lobby with no promise and the same needs, a VIP never gets a later room than
  one who isn't a VIP, and is never left out in their favor.

The rules above for early guests and redirections are proved in a like way. The search tests each plan
that it finds against them, and passes over one that fails or else panics.

## What's only tested
`stet test --scripts` runs the tests. Most of these compare plans for random hotels with a slow model
(src/model.tests), and the limits above are their known exceptions.

- In a small hotel, no other lists keep more promises or house more parties. In a larger one, no move
  or handover of one room keeps more promises.
- The rooms are shared in the order that rules 7 and 8 give, and no guest is later, and no VIP waits
  longer, than that sharing takes.
- No free change (rule 17) is left unmade, and marking VIPs does no harm (rule 15).
- Redirections pay when compared with a real plan for a `redirect_minutes` of 1440.
- Summed over many small hotels, the waits are within 1% of the best, by the search's own scoring.
- Each break has its right place, no room begins later than it has to, and spare time is used.
- An overdue departure isn't put off longer than described, and the time of an inspection only matters
  to a promise.
- Plans stay consistent over an afternoon in which all goes as expected.
- Planning ends with no panic, and a sold-out hotel with one check-in time takes at most 10 s for 600
  rooms and a minute for 1,000.
- The input is read and the plan is printed correctly, and both examples above run as shown.
