# Who Gets the Clean Room

A library, with a small command, that shares a hotel's next clean rooms among early arrivals and
promised check-ins. Give it the hotel as it is now. It says who gets a key, which rooms to hold, how
long everyone else will wait, and what each attendant should clean next. It keeps nothing between
calls, so plan again whenever something changes.

## The command
    stet build -o tmp/clean-room
    tmp/clean-room test/noon.json

```text
Desk at 12:00
  Ito     here 11:20  201  ready 12:25, wait 25 min
  Roy     here 11:45  102  give the key
  Okafor  due 13:00   101  ready, hold it            promised 13:00, kept
  Silva   due 13:30   301  ready 13:00, no wait      promised 13:30, kept

Ana: 110 of 120 min
  12:00-12:15  201  finish first
  12:15-12:45  203
  12:45-13:15  202
  13:20-13:50  401  go to floor 4

Ben: 80 of 90 min, REDIRECTED
  12:05-12:50  301  go to floor 3
  13:00-13:30  302
```
Ito came first and 101 is a ready king, but it's the only room that can keep Okafor's promise. Ben is
sent to the suite that Silva was promised, and Ana only has rooms added to the end of her list.

With no file, it reads standard input. It exits with 1 if the hotel is invalid, 2 if it can't be
read, and 3 if output was lost.

## The input
[test/noon.json](test/noon.json) is a whole example. Fields in bold are required, and defaults are in
parentheses. A time is `"HH:MM"`, and `"25:30"` is half past one that night.

| Object | Fields |
|-|-|
| the hotel | **now**, **rooms**, parties, attendants, policy |
| a room | **number**, **floor**, **state**, features, cleaning_minutes (30) |
| its state | `{"inspected": TIME}` (ready since then), `"ready"` (inspected now), `{"cleaned": TIME}` (not yet inspected), `"dirty"`, `{"departing": TIME}` or `"unavailable"` |
| a party | **name**, **arrival** (actual or expected), is_here (false), is_vip (false), promised, needs (features), room (the only one that will do) |
| an attendant | **name**, **floor**, **work_minutes_left**, floor_changes_left (2), unfinished (**room**, **minutes_left**), list (the rooms they expect to clean next), starts, ends, breaks |
| a break | **minutes** (1 to 1440), **earliest**, latest (the same as earliest) |
| the policy | inspection_minutes (10), floor_change_minutes (5), overstay_minutes (30), redirect_minutes (20) |

**Give each ready room the time of its inspection,** as in `{"inspected": "12:40"}`. A room keeps a
promise if it was inspected by the time that the promise fell due, which for a guest who's here is the
later of their promised time and their arrival. For all else it's ready now. A time later than now is
refused.

Plain `"ready"` means inspected now, so it can't keep a promise that fell due even a minute ago. A
guest who came after their promised time is then called LATE, though their room was waiting. That room
may go to a guest with a later promise who is hours early, and they may be told "no room left".

A guest who's still there at or past their departure time is expected to stay as long again as
they've overstayed so far, and at least `overstay_minutes`. So at 13:00, one who was to leave at 10:00
is expected to go at 16:00. A departure that's still to come is trusted, with no margin. **Both are
only estimates.** An early guest may get the last clean room while a promise rests on one, and that
promise can be missed if the guest stays longer.

To plan again, remove the parties that have keys, mark their rooms unavailable, and give each
attendant their new list and what's left of their limits.

## VIPs
Give a party `"is_vip": true`, and their true arrival time. Once they're here, they go to the front:

```text
Desk at 12:00
  Ito        here 11:20  102  ready 12:40, wait 40 min
  Roy (VIP)  here 11:50  101  give the key
```
- They get the soonest suitable room, whoever came first, and even if someone else then waits longer
  than they're spared.
- If rooms run short, they're housed ahead of guests who came before them. But they wait for a later
  room where that houses one more party.
- Where there's a choice of what to clean next, their room comes first.
- Among themselves, VIPs are served as other guests are.

A VIP who isn't here yet is planned for like anyone else, and only has the mark.

**Promises still come first.** A VIP breaks no promise, and takes no room that a promised guest would
go without. The earlier of two promises wins, even against a VIP's. A guest whose promise is missed
is served before a VIP, unless the VIP's own promised time has come too.

**A redirection still has to pay,** and a VIP's minute of waiting counts the same as anyone's. So no
attendant is redirected just to move a wait from a VIP to another guest, or to house a VIP in
another's place. Nor is one redirected to shorten the others' waits at the VIPs' cost.

**A mark does no harm.** A hotel of any size keeps at least as many promises with its marks as without
them, and the only VIP in the lobby never gets a later room, or none, for being marked. The rare
exceptions are [below](#where-the-rules-clash).

## Shifts and breaks
In [test/lunch.json](test/lunch.json), Ana has a half-hour lunch and goes home when Cy comes on:

```json
{"name": "Ana", "floor": 1, "work_minutes_left": 180, "list": ["101", "201", "202"],
 "ends": "16:00", "breaks": [{"minutes": 30, "earliest": "12:00", "latest": "13:00"}]},
{"name": "Cy", "floor": 2, "work_minutes_left": 240, "starts": "16:00", "ends": "22:00"}
```
```text
Desk at 12:00
  Ito    here 11:50  101  ready 12:40, wait 40 min
  Silva  due 14:00   201  ready 13:45, no wait      promised 14:00, kept
  Roy    due 17:00   202  ready 16:40, no wait

Ana: 65 of 180 min
  12:00-12:30  101
  12:30-13:00  break
  13:05-13:35  201    go to floor 2

Cy: 30 of 240 min
  16:00-16:30  202
```
Lunch comes before 201, which Ana would otherwise finish after 13:00. The guest in 202 leaves at
15:45, too late for her, so Cy has it. Neither counts as a redirection.

Nothing begins before `starts`, not even a change of floor, and a time that's past means now. No room
is given that would be finished after `ends`, though its inspection may come later, and an unfinished
room is always finished.

`breaks` lists those still to be taken, in order. Each has to begin from `earliest` to `latest`. It's
taken whole, between rooms, and isn't work. It has one place in any list:
- It comes before the first room that would otherwise be finished after `latest`, or that it wouldn't
  delay, as when the attendant is waiting for a guest to leave. With no such room, it comes last.
- There it begins as soon as they're free, but not before `earliest`. A change of floor comes after it.
- If they aren't free by `latest`, they take it in full as soon as they are, even past `ends`, and
  it's marked `LATE`.

A hotel is refused if an attendant's `ends` is before their `starts`, or if they have an unfinished
room and start later than now. So it is if a break's `latest` is before its `earliest`, or if a break
begun at its `latest` would run past the next one's `earliest` or past `ends`.

**To plan again during a break,** take it out of `breaks`, and set `starts` to when they'll be back.
At 12:40, Ana has `"starts": "13:00"` and no breaks. If they won't be back until after `ends`, leave
the attendant out. **After a break,** just keep it out of `breaks`. A `starts` that's past can stay. A
break that's left in the list is given again.

## The library
Start a project, and add this folder to it. Here it's at ../clean-room:

```sh
stet new . tool empty
stet add ../clean-room hotel/clean_room
```
Put this in its src/main.stet. A hotel can be read as JSON, built in code, or some of each.

```stet
import json
import hotel/clean_room { Attendant, Break, Hotel, Party, Time, format_time }

const from_the_desk = `
  {"now": "12:00",
   "rooms": [{"number": "101", "floor": 1, "state": "ready"},
             {"number": "102", "floor": 1, "state": "dirty"},
             {"number": "201", "floor": 2, "state": "dirty"}],
   "parties": [{"name": "Ito", "arrival": "11:20", "is_here": true}]}
  `

fn show_plan(hotel: Hotel) {
  plan = clean_room.plan(hotel) catch problem {
    Console.print("Refused: {problem}")
    return
  }

  for index, party in hotel.parties {
    told: Text = match plan.answers[index] {
      :placed(stay) if stay.gets_key => "the key to {hotel.rooms[stay.room].number}"
      :placed(stay) => "{hotel.rooms[stay.room].number} at {format_time(stay.ready_at)}"
      :none_left => "no room left"
      :none_suits => "no room suits"
    }

    Console.print("{party.name}: {told}")
  }

  for index, attendant in hotel.attendants {
    Console.print("{attendant.name}{if plan.redirected[index] { ", redirected" } else { "" }}:")
    for stop in plan.rounds[index].stops {
      Console.print("  {hotel.rooms[stop.room].number} at {format_time(stop.start)}")
    }

    for rest in plan.rounds[index].breaks { Console.print("  break at {format_time(rest.start)}") }
  }

  for room in plan.left_dirty { Console.print("Left dirty: {hotel.rooms[room].number}") }
}

fn main() {
  var hotel = json.decode_strict<Hotel>(from_the_desk)
  lunch = Break { minutes: 30, earliest: Time(13 * 60) }
  hotel.attendants.push(Attendant { name: "Ana", floor: 1, work_minutes_left: 60, breaks: [lunch] })
  hotel.parties.push(Party { name: "Roy", arrival: Time(12 * 60 + 30) })
  show_plan(hotel)

  hotel.parties[1].name = "Ito"
  show_plan(hotel)
}
```
`stet run src/main.stet` then prints:

```text
Ito: the key to 101
Roy: 102 at 12:40
Ana:
  102 at 12:00
  break at 13:00
Left dirty: 201
Refused: there are two parties named Ito
```
[clean_room.stet](clean_room.stet) is all that the project can import, and `stet doc hotel/clean_room`
shows each type with its fields. A plan gives rooms by their positions in the hotel, and times as
minutes after midnight. `plan` does no input or output, so the package needs no grants.

## How it plans
It first takes the early guests out (early_guests.stet) and plans for the promises alone, and then
fits them in. If that leaves one of them out, it last lets the guests whose promises are missed wait
longer, where that houses more parties.
Each stage improves the attendants' lists a move at a time (search.stet, moves.stet), timing them
(rounds.stet) and sharing out the rooms again (allocation.stet, matching.stet, contest.stet) to see
whether the move paid.

If a promise is still missed, the first stage looks further. **With at most three attendants, and at
most five rooms still waiting for one,** it tries all possible lists (exhaustive.stet), so no others
keep more promises. In a larger hotel it tries chains of changes (rescue.stet), every move of one
room, and handing a room over so that one that was left dirty is cleaned (handovers.stet). There it
may miss a promise that only a larger change would keep.

If a party is left out, every stage looks further too (housing.stet): at all possible lists within
the same limit, and at chains of changes in a larger hotel. There it may still tell a party "no room
left" when other lists would house them, or house a later party in their place.

The plan for the promises and the finished plan are each compared with their **rivals**
(redirections.stet), and give way to one that redirects fewer attendants and does nearly as well. A
rival puts one redirected attendant back on their list, or all of them. **With at most 50 parties,**
the lists that the hotel would get with a `redirect_minutes` of 1440 are a rival too.

Both are then searched again for sooner rooms for the VIPs (vips.stet), with each change compared
with its own rivals. That looks at all possible lists within the limit above, and at the likeliest
moves in a larger hotel. There it may miss a sooner room.

Then both get a last look (last_look.stet). At any size, it makes any move or handover that keeps one
more promise. It also makes every **free change** (free_changes.stet), which shortens someone's wait
or lateness, leaves no party worse off, and redirects nobody who wasn't redirected already.
- **With at most three attendants, and at most five rooms still waiting for one,** no other lists are a
  free change.
- **With at most 50 parties,** no move of one room is: within a list, to another list, or from those
  left dirty.
- A larger hotel isn't searched for them, and may have some.

A VIP sends the whole search down another path. So a hotel with one in the lobby is planned without
its marks too (stages.stet), and goes on from those lists if the marks did harm (marks.stet). The
marks may still house a few more parties or a few less.

### Where the rules clash
The numbers are those of the rules in NOTES.md that win.
- **A move that would keep one more promise isn't made** if it costs a promised guest what they'd have
  had with no early guests: their promise or their room (3), or being less late (9). That was about one
  in 10,000 random hotels of 9 to 25 rooms.
- **The plan without marks isn't used** if it would do the same to a promised guest (3 and 9). And it
  loses a redirection that doesn't pay once the VIP goes first (6). So about one lone VIP in 5,000 was
  still later for their mark. A promise could be lost that way too, though none was in some 300,000
  hotels with marks. A lone VIP also gives way if one move then keeps another promise (16).
- **A free change can leave a redirection unpaid,** which is then taken back (6). No free change is
  left after that, but someone may wait longer than before it.

### How long it takes
| Hotel | 300 rooms | 400 | 600 | 1,000 | 2,000 |
|-|-|-|-|-|-|
| Half as many parties as rooms | under 1 s | | | 1 to 7 s | 15 to 40 s |
| Sold out, with standing lists and one check-in time (test/sold_out.sh) | under 1 s | 1.5 s | 4 s | 13 s | |
| Sold out, with promises all through the afternoon | 2 to 6 s | | 15 s | 70 s | |

Breaks can double those times, and a VIP in the lobby doubles them again. With over 50 promises missed,
the search tries fewer moves for like parties, and builds new lists as well as improving the standing
ones. If the new ones keep more promises, most attendants are redirected.

## What's proved
These hold whenever `plan` returns. Its claims are in src/planner.stet, and src/rules.stet has their
terms. The proofs end at the `Plan`, so they don't cover reading the input or printing.

They don't show that the plan cleans the best rooms in the best order. So it isn't proved that a
missed promise, a long wait or a "no room left" couldn't have been avoided.

The desk:
- A hotel is refused exactly when it contradicts itself.
- No room goes to two parties, and each party's room meets their needs.
- A party with a room gets the key exactly when they're here and the room's state is ready or
  inspected.
- A party's ready time is when its room will have been cleaned and inspected, going by the plan's
  own rounds, or now if it has been already. Its wait is counted to that time.
- A promise is called kept exactly when the party's room was, or will be, cleaned and inspected by the
  time it falls due. Otherwise its lateness is counted to the ready time.
- A party without a room is told that none suits exactly when the hotel has none that does.

The attendants:
- No round takes more work or floor changes than the attendant has left, and the totals that it
  gives are right. If their unfinished room is already too much, they get nothing more.
- No attendant starts a room before their unfinished one is done, or is sent to an unfinished room.
- An attendant's stops don't overlap, and leave time to change floors and to clean.
- Apart from finishing the room that they're in, nobody cleans or changes floors before `starts`, after
  `ends` or during a break.
- Every break is given in full and in order, no sooner than its `earliest`, and only once the
  attendant is on duty and out of any unfinished room. It's marked as late exactly when it begins
  after its `latest`. No room on a round makes one late: any late breaks come first, back to back from
  when the attendant is first free. Which rooms a break comes between is only tested.
- Only rooms that need cleaning are on a round, and none is entered before its guest is expected to
  leave. No room is on two rounds, or twice on one. The rooms listed as left dirty are exactly those
  that need cleaning and won't get it.

The promises are compared with the plan that the hotel would get if no guest came early. There the
parties without a promise stay away, and nobody comes before their promised time.
- Early guests break no promise that's kept in that plan, and each promised party that has a room
  there still has one. That includes a guest who came after their time to a room that was inspected
  in time.
- A VIP breaks no promise by coming early. But a VIP who's here and whose own promised time has come
  is a VIP in that plan too. That the marks keep no fewer promises is only tested, and in a larger
  hotel they can change whose is kept, or cost someone a room.
- A promise that's missed in that plan is only made later if more parties then have rooms. "More" is
  counted against the search's own plan that makes nobody later, and that no other such plan houses
  as many is only tested. Nothing proved limits how much later it's made.

The redirections are compared with the rivals that are described above. That the planner builds those
correctly is only tested, and some other lists may still do as well with fewer redirections.
- If the plan redirects more attendants than a rival does, it keeps more promises, houses more
  parties, or saves enough waiting. Enough is `redirect_minutes` for each extra attendant, and at least
  a minute, among the parties that have rooms in both.
- The one exception is a rival that leaves a promised guest worse off, both than in this plan and than
  if no guest came early. So a redirection that helps a promised guest may cost early guests more
  waiting than it saves, or even a room.
- An attendant is marked as redirected exactly when their round doesn't begin with the list that
  they had. Working out that list from the input, less the rooms that need no cleaning or don't fit,
  is only tested.

## What's checked on every call
No way of sharing the plan's rooms keeps more promises than the plan does, and nor does any way of
sharing those that the attendants' own lists would have made ready (worked out as above). It's
proved that a plan that passes the check (ceiling.stet) has this property. One that failed would
panic, and that none does is only tested.

Of two guests in the lobby with no promise and the same needs, a VIP never gets a later room than one
who isn't a VIP, and is never left out in their favor. That too is proved of a plan that passes its
check (vips.stet), and that none fails and panics is only tested.

The search also tests each plan that it finds against the rules above for promises and redirections,
and passes over one that breaks them. If a free change ever broke one, it would panic. That's how those
rules are proved.

## What's only tested
- That within the limit above, no other lists keep more promises. The plan matches a search of all
  possible lists in some 6,000 small hotels, of which 1,200 have shifts and breaks. In 6,000 more with
  breaks, it keeps every promise where some lists do so with no minute to spare. In some thousands of
  larger ones, with and without early guests, no single move or handover keeps more. Those lists are
  scored by a model that shares no code with the planner (model.tests).
- That no free change is left. Plans are compared with all lists in some 2,000 small hotels, and with
  every move of one room in 1,200 larger ones, a few of them with 50 parties. The model times those
  lists, and the planner shares out their rooms. A one-off run on 246,000 hotels found none either.
- That marks cost no promise, and make no lone VIP later, in 1,500 hotels each.
- That within the same limit, no other lists house more parties with the same promises kept, and none
  that redirect nobody house an earlier party in place of a later one, VIPs aside. Plans are compared
  with all possible lists in some 4,000 hotels, of which 1,200 have shifts and breaks. In a one-off run
  on over 100,000 that had neither, ten hotels met the exception in rule 10 of NOTES.md, and three
  passed over an earlier party.
- That of the ways to keep the most promises, the plan houses the most promised parties, and only
  then favors the earlier promise. Also that nobody is left out who could be housed with the same
  promises kept, and that no guest is later than that takes. Plans are compared with every way to
  share their rooms in 4,000 small hotels. Who is left out is also tested in 600 larger ones. That's
  only about sharing: even in a small hotel, other lists may make a guest less late at another's cost.
- That no other way to share the rooms does better by the VIPs, with as many parties housed and no
  promised guest worse off, in 8,000 small hotels. And that within the limit above, no lists that
  redirect nobody give a lone VIP a sooner room, in some 7,000.
- That marking VIPs who aren't here changes nothing in a plan, in 1,000 hotels.
- That redirections pay when compared with a real call of `plan` with a `redirect_minutes` of 1440,
  in some 10,000 hotels of up to 30 rooms, with and without promises.
- That the time of an inspection changes nothing in a plan unless a promise turns on it, in 2,000
  hotels. And that among rooms with such times, the same promises are kept however long the desk takes
  to plan after the guests come, in 1,000.
- That each break has the place that's described above, that no room begins later than it has to, and
  that a listed room is only dropped if it doesn't fit. Rounds are compared with the model's in 2,000
  hotels.
- That an overdue guest isn't expected to stay any longer than described above.
- That waits are short. In small hotels without VIPs they total within 1% of the best, by the search's own
  scoring. In large ones, a search that took ten times as long saved about a tenth of the waiting.
- That spare time is used: a room that no promised party could use is only left dirty if it fits on
  no round.
- That plans stay consistent over a whole afternoon, with a new plan every five minutes, also during
  and after breaks.
- That planning always ends, with no panic.
- The times for a sold-out hotel with one check-in time, which a script holds to 10 s for up to 600
  rooms and a minute for 1,000.
- Reading the input and printing the plan, and that the library's example runs as shown.
