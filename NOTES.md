# Notes

## Open questions
None.

## Rules that must always hold
A **small hotel** has at most three attendants, and at most five rooms still waiting for one. An
**early guest** has no promise, or comes before the promised time.

1. No room goes to two parties, and nobody gets a room that lacks what they need.
2. Nobody gets a key until the room has been cleaned and inspected.
3. An early guest never takes a room if that breaks a promise that would otherwise be kept. That
   includes the promise to a guest who comes after their time, if the room was ready for them.
4. No attendant is given more work, or more changes of floor, than they have left. An unfinished room
   that's past the limit is finished, and nothing more is given.
5. No attendant is pulled from an unfinished room.
6. An attendant is only redirected when the gain justifies it: one more promise kept, one more party
   with a room, or `redirect_minutes` of waiting saved for each attendant who is redirected. Even if
   that's 0, some waiting has to be saved. Only the parties that have a room either way count, a guest
   whose promise is missed waits from the promised time even if they're expected later, and a VIP's
   minute counts the same as anyone's. The gain is measured against the **rivals**, which are the
   plans that put that attendant, or all the redirected ones, back on their lists. With at most 50
   parties, the plan for a `redirect_minutes` of 1440 is a rival too. A redirection that helps a
   promised guest only has to pay in the plan for the promises alone. Rules 3 and 9 then come first,
   even if it costs other guests more waiting than it saves, or a room.
7. The rooms that the plan makes ready keep as many promises as they can. Among the ways to do that,
   as many promised parties as possible have rooms. Only then does the earlier promise win, and of
   equal ones the first listed, even if both have passed. Who came first, who is a VIP and the parties
   without a promise have no say in this.
8. Nobody is told "no room left" if the planned rooms could be shared so that they had one, with
   everyone else still housed and the same promises kept.
9. A party without a promise makes a missed promise later only if one more party then has a room.
10. In a small hotel, no other lists keep more promises. Nor do any house more parties, with the same
    promises kept and the same promised parties housed, unless rule 7 would have their rooms keep an
    earlier promise in place of one. (The program very rarely falls short of this, as README.md says.)
11. A promise is called kept exactly when the party's room was, or will be, cleaned and inspected by
    the time it falls due. That's what kept means in every other rule. It falls due at its time, even
    if the guest is expected later. If they come after it, it falls due when they come, and while
    they're overdue it's due now.
12. Apart from finishing the room that they're in, nobody cleans or changes floors outside their
    shift or during a break. Every time in the other rules allows for shifts and breaks.
13. Every break is given in full, and no room that the plan adds or keeps on a list makes one late.
14. Of two guests in the lobby with no promise and the same needs, a VIP never gets a later room than
    one who isn't a VIP, and is never left out in their favor.
15. Marking VIPs does no harm. With none in the lobby it changes nothing but the mark at the desk. At
    any size, a hotel keeps at least as many promises with its marks as without them, and the only VIP
    in the lobby never gets a later room, or none, for being marked. Where that would break rule 3, 6,
    9 or 16, those win.
16. At any size, no promise is missed where one more would be kept by moving one room, or by handing
    one to another attendant and cleaning one that was left dirty, unless that would break rule 3 or 9.
17. No free change is left unmade. A change is free if it shortens someone's wait or lateness or houses
    one more party, leaves no party worse off, and redirects nobody who wasn't redirected already,
    with the rooms shared by the usual rules. In a small hotel that covers all other lists, and with at
    most 50 parties, every move of one room. If a free change leaves a redirection unpaid, rule 6 takes
    that back, even though someone then waits longer.

## Other rules
Sharing the rooms:
- Guests whose promises are missed are served before early guests, unless waiting longer gives one
  more party a room. Redirecting an attendant to find that room is tried first. If late guests do have
  to wait longer, the longest lateness is kept as short as can be, a VIP's first, even if that houses
  a later arrival in place of an earlier one or a VIP. (In choosing what to clean, the program can
  fall short of this, as README.md says.)
- Of two promises that compete, the winner may have the room before its promised time. By rule 7, the
  loser may be a guest whose room was held, if only they can use another.
- If rooms run short, they go by the order of the promises, then to the VIPs who are here, and then to
  the rest, both in order of arrival. That also decides which rooms are cleaned, unless others would
  house more parties or spare a redirection. Any guest, even a VIP, may be kept waiting so that a later
  one with special needs has a room at all.
- The waits of the VIPs who are here come first, both in sharing rooms and in choosing what to clean,
  whatever that costs the others. It may change which party without a promise is left out, but not how
  many are. Among those VIPs, and then among the rest, the longest wait from arrival is shortened
  first. So like guests are served in order, and a rare room is held for a later guest who would wait
  longer for another.
- A VIP never comes before a promise, and so waits behind a guest whose promise is missed. Only once
  they're here and their own promised time has come do they go ahead of other late guests. Rule 7
  decides whose promise is kept and who has a room, and not which late guest is served first.
- Of rooms that are ready together, the one with the fewest features is tried first. All rooms that
  are ready now count as ready together, unless a promise turns on when they were inspected. One that
  was inspected too late for a promise is late until now.

Redirections:
- An attendant is redirected if their list changes anywhere but by adding to its end, even if they
  haven't started yet. It doesn't count when a break moves, or when a room is dropped for needing no
  cleaning or for being past their limits or the end of their shift.
- Nobody is redirected just to change whose promise is kept or who is left out, or to move a wait from
  a VIP to another guest. So rules 7 and 8 are about the rooms that get cleaned, and a VIP may be told
  "no room left".
- Nobody is redirected away from a VIP's room, even if the others would save more than the VIP loses.
  But if a redirection only pays with another room cleaned before the VIP's, that room comes first.

Rounds:
- Cleaning and changing floors count as work. Breaks, inspections and waiting for a guest to leave
  don't. A change of floor takes the same time however far it is. An inspection takes a fixed time,
  and if it's overdue the room is expected in a minute.
- No room is given that would be finished after `ends`, though its inspection may come later. An
  attendant without `ends` never goes home, so a promise may depend on a room of theirs at 18:00.
- A break comes before the first room that would otherwise be finished after its `latest`, or that it
  wouldn't delay. With no such room it comes last, and a room that's dropped doesn't count. There it
  begins as soon as the attendant is free, but not before `earliest`. If they aren't free by `latest`,
  they take it in full as soon as they are, even past `ends`, and it's printed as `LATE`.
- A change of floor comes after a break, even if the attendant is idle before it. So a room that
  nobody needs may be put first, if that gets them to the floor in time to keep a promise or house a
  party. That's only done just to shorten a wait if it's a free change.
- Spare time goes to the other dirty rooms, with the attendant's own floor preferred. Rooms that are
  occupied tonight are never put on a list. Nor is a spare room that would change whose promise is
  missed, or make a late guest later, compared with the plan for the promises alone.

Refusals:
- A hotel is refused if an attendant's `ends` is before their `starts`, or if they have an unfinished
  room and start later than now. A shift that's already over isn't refused. That attendant gets no
  rooms, and any breaks that they still have are late.
- A hotel is refused if a break's `latest` is before its `earliest`, or if a break begun at its
  `latest` would run past the next one's `earliest` or past `ends`.
- A time of cleaning or inspection that's later than now is refused, and so are a duration of over a
  day and a field that the command doesn't know.
