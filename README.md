# Who Gets the Clean Room

A library, with a small command, that shares a hotel's next clean rooms among early arrivals and
promised check-ins. Give it the hotel as it is now. It says who gets a key, which rooms to hold, how
long everyone else will wait, and what each attendant should clean next. It keeps nothing between
calls, so plan again whenever something changes.

## The command
    stet build -o tmp/clean-room
    tmp/clean-room test/noon.json

```text
Desk at 12:00
  Ito     here 11:20  201  ready 12:25, wait 25 min
  Roy     here 11:45  102  give the key
  Okafor  due 13:00   101  ready, hold it            promised 13:00, kept
  Silva   due 13:30   301  ready 13:00, no wait      promised 13:30, kept

Ana: 110 of 120 min
  12:00-12:15  201  finish first
  12:15-12:45  203
  12:45-13:15  202
  13:20-13:50  401  go to floor 4

Ben: 80 of 90 min, REDIRECTED
  12:05-12:50  301  go to floor 3
  13:00-13:30  302
```
Ito came first and 101 is a ready king, but it's the only room that can keep Okafor's promise. Ben is
sent to the suite that Silva was promised, and Ana only has rooms added to the end of her list.

With no file, it reads standard input. It exits with 1 if the hotel is invalid, 2 if it can't be
read, and 3 if output was lost.

## The input
[test/noon.json](test/noon.json) is a whole example. Fields in bold are required, and defaults are in
parentheses. A time is `"HH:MM"`, and `"25:30"` is half past one that night.

| Object | Fields |
|-|-|
| the hotel | **now**, **rooms**, parties, attendants, policy |
| a room | **number**, **floor**, **state**, features, cleaning_minutes (30) |
| its state | `"ready"` (cleaned and inspected), `{"cleaned": TIME}` (not yet inspected), `"dirty"`, `{"departing": TIME}` or `"unavailable"` |
| a party | **name**, **arrival** (actual or expected), is_here (false), promised, needs (features), room (the only one that will do) |
| an attendant | **name**, **floor**, **work_minutes_left**, floor_changes_left (2), unfinished (**room**, **minutes_left**), list (the rooms they expect to clean next) |
| the policy | inspection_minutes (10), floor_change_minutes (5), overstay_minutes (30), redirect_minutes (20) |

To plan again, remove the parties that have keys, mark their rooms unavailable, and give each
attendant their new list and what's left of their limits.

## The library
The input's types are in src/hotel.stet, and the result's are in src/planner.stet. `plan` does no
input or output. From a module in src/:

```stet
import json
import ./hotel { Hotel }
import ./planner

pub fn keys_to_give(text: Str) -> List<Text> {
  hotel = json.decode_strict<Hotel>(text)
  var keys = List<Text>()
  for index, answer in planner.plan(hotel).answers {
    if answer is :placed(placement) and placement.gets_key {
      keys.push("{hotel.parties[index].name}: {hotel.rooms[placement.room].number}")
    }
  }

  keys
}
```

It first plans for the promises alone, and then fits in the early guests. If that leaves one of them
out, it last lets the guests whose promises are missed wait longer, where that houses more parties.
Each stage improves the attendants' lists a move at a time (search.stet, moves.stet), timing them
(rounds.stet) and sharing out the rooms again (allocation.stet, matching.stet, contest.stet) to see
whether the move paid.

If a promise is still missed, the first stage looks further. **With at most three attendants, and at
most five rooms still waiting for one,** it tries all possible lists (exhaustive.stet), so no others
keep more promises. In a larger hotel it tries chains of changes (rescue.stet), every move of one
room, and handing a room over so that one that was left dirty is cleaned (handovers.stet). There it
may miss a promise that only a larger change would keep.

With half as many parties as rooms, 300 rooms take about half a second, 1,000 take 7 s, and 2,000
take 40 s. Hundreds of promises that can't be kept make it about five times slower.

## What's proved
These hold for every plan that `plan` returns. src/rules.stet has their exact terms.
- No room goes to two parties, and each party's room meets their needs.
- A key is only given for a room whose state is ready.
- Each promised party that has a room in the plan for the promises alone still has one once the early
  guests are let in, and each promise that's kept there is still kept.
- A promise that's missed there is no later in the end, unless more parties have rooms than in the
  plan that makes nobody later. Any plan from the last stage is checked for this rule and the one
  above, on every call.
- No attendant's round takes more work or floor changes than they have left. If their unfinished
  room is already too much, they get nothing more.
- No attendant starts a room before their unfinished one is done, or is sent to an unfinished room.

It's also proved that the search only keeps a move if, by its own count, fewer promises are missed,
or else more parties have rooms, or else `redirect_minutes` are saved for each extra redirection.

## What's only tested
- That early guests have no effect on the plan for the promises alone.
- That within the limit above, no other lists keep more promises. The plan matches a search of all
  possible lists in some 4,000 small hotels. In some hundreds of larger ones, no single move or
  handover keeps more.
- That the planned rooms keep the most promises, then house the most promised parties, and only then
  favor the earlier promise. Also that nobody is left out who could be housed with the same promises
  kept, and that no guest is later than that takes. Plans are compared with every way to share their
  rooms in 2,000 small hotels.
- That waits are short. In small hotels they total within 1% of the best, and in at most 1 in 50
  other lists would house one more party. In large ones, a search that took ten times as long saved
  about a tenth of the waiting.
- That the search counts waits and redirections rightly.
- The estimated times, and that no room is on two rounds. Whole afternoons are played out too, with
  a new plan every five minutes.
- That every valid hotel gets a plan, with no panic.
- Reading the input and printing the plan.
