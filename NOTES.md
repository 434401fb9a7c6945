# Notes

## Open questions
None.

## Rules that must always hold
1. No room goes to two parties, and nobody gets a room that lacks what they need.
2. Nobody gets a key until the room has been cleaned and inspected.
3. An early guest never takes a room if that breaks a promise that would otherwise be kept. That
   includes the promise to a guest who comes after their time, if the room was ready for them.
4. No attendant is given more work, or more changes of floor, than they have left. An unfinished room
   that's past the limit is finished, and nothing more is given.
5. No attendant is pulled from an unfinished room.
6. An attendant is only redirected when the gain justifies it: one more promise kept, one more party
   with a room, or `redirect_minutes` of waiting saved for each attendant who is redirected. Even if
   that's 0, some waiting has to be saved. The gain is measured against the rivals, which are the
   plans that put that attendant, or all the redirected ones, back on their lists. With at most 50
   parties, the plan for a `redirect_minutes` of 1440 is a rival too.
7. The rooms that the plan makes ready keep as many promises as they can. Among the ways to do that,
   as many promised parties as possible have rooms. Only then does the earlier promise win, and of
   equal ones the first listed. Parties without a promise have no say in this.
8. Nobody is told "no room left" if the planned rooms could be shared so that they had one, with
   everyone else still housed and the same promises kept.
9. A party without a promise makes a missed promise later only if one more party then has a room.
10. With at most three attendants, and at most five rooms still waiting for one, no other lists keep
    more promises. Nor do any house more parties, with the same promises kept and the same promised
    parties housed, unless rule 7 would have their rooms keep an earlier promise in place of one.
11. A promise is called kept exactly when the party's room was, or will be, cleaned and inspected by
    the time it falls due. That's what kept means in every other rule.
12. Apart from finishing the room that they're in, nobody cleans or changes floors outside their
    shift or during a break. Every time in the other rules allows for shifts and breaks.
13. Every break is given in full, and no room that the plan adds or keeps on a list makes one late.
14. Of two guests in the lobby with no promise and the same needs, a VIP never gets a later room than
    one who isn't a VIP, and is never left out in their favor.
15. In a hotel with no VIP in the lobby, `is_vip` changes nothing but the mark at the desk.
16. At any size, no promise is missed where moving one room would keep one more, unless the move
    would break rule 3 or 9.
17. No free change is left unmade. A change is free if it shortens someone's wait or lateness, leaves
    no party worse off, and redirects nobody who wasn't redirected already, with the rooms shared by
    the usual rules. Within the limits of rule 10 that covers all other lists, and with at most 50
    parties, every move of one room.
18. At any size, a hotel keeps at least as many promises with its marks as without them, and the only
    VIP in the lobby never gets a later room, or none, for being marked. Where that would break rule 3,
    6, 9 or 16, those win.

## Other rules
- An early guest is one with no promise, or one who comes before the promised time.
- A promise falls due at its time, even if the guest is expected later. If they come after it, it
  falls due when they come, and while they're overdue it's due now.
- A ready room that was inspected too late for a promise is late until now, and not just until its
  inspection.
- A change that houses one more party, and leaves nobody worse off, is free too.
- A free change may leave a redirection that no longer pays. By rule 6 that's then taken back, even
  though someone waits longer for it.
- Rule 16 also holds of handing a room to another attendant, and cleaning one that was left dirty.
- In a larger hotel, a party that's left out is helped by chains of changes, which can miss a way to
  house them.
- If over 50 promises are still missed once the standing lists have been improved, new lists are built
  too. If they keep more promises they're used, though most attendants are then redirected and fewer
  parties may have rooms.
- Rules 7 and 8 are about the rooms that get cleaned. No attendant is redirected just so that an
  earlier promise is kept in place of a later one, or to change who is left out. So nobody is
  redirected just to house an earlier guest in place of a later one.
- If only one of two promises that have both passed can have a room, the earlier promised time wins,
  whichever guest came first or is a VIP.
- Of two promises that compete, the winner may have the room before its promised time. By rule 7, the
  loser may be a guest whose room was held, if only they can use another.
- Guests whose promises are missed are served before early guests, unless waiting longer gives one
  more party a room. Redirecting an attendant to find that room is tried first.
- If a late guest has to wait longer, the longest lateness is kept as short as can be, a VIP's first.
  That's so even if it houses a later arrival in place of an earlier one, or of a VIP.
- If rooms run short, they go by the order of the promises, then to the VIPs who are here, and then to
  the rest, both in order of arrival. That also decides which rooms are cleaned, unless others would
  house more parties or spare a redirection. A guest may be kept waiting so that a later one with
  special needs has a room at all.
- A VIP never comes before a promise, or redirects an attendant for less than anyone else. So a VIP
  without a promise waits behind a guest whose promise is missed, and a VIP's promise loses to an
  earlier one. A VIP is told "no room left" if housing them in someone's place takes a redirection
  that gains nothing else.
- No attendant is redirected away from a VIP's room, even if the others save more than the VIP loses.
- The waits of the VIPs who are here are shortened before anyone else's, whatever that costs the
  others. It may change which party without a promise is left out, but not how many are.
- Among those VIPs, and then among the rest, the longest wait, counted from arrival, is shortened
  first. So like guests are served in order, and a rare room is held for a later guest who would wait
  longer for another.
- A VIP whose promise is missed goes ahead of other late guests once they're here and their promised
  time has come. Until then they're an early guest, and make no missed promise later. Rule 7 decides
  whose promise is kept and who has a room, and not which late guest is served first.
- In choosing what to clean, the total wait of the VIPs who are here comes before everyone's. But a
  redirection still has to pay by rule 6, where a VIP's minute counts the same as anyone's. If it
  only pays with another room cleaned before the VIP's, that room comes first.
- Of rooms that are ready together, the one with the fewest features is tried first. All rooms that
  are ready now count as ready together, unless a promise turns on when they were inspected.
- Only a room whose key is given is final. Any other may change in the next plan.
- An attendant without `ends` never goes home. One with 30 minutes left may be given a room at 18:00,
  and a promise may depend on that.
- `ends` is compared with `starts` as they're given, so a shift that's already over isn't refused.
  That attendant gets no rooms, and any breaks that they still have are late.
- A break is placed among the rooms that are kept, so one that's dropped doesn't bring it forward.
- A change of floor comes after a break, even if the attendant is idle before it. So a room that
  nobody needs may be put first, if that gets them to the floor in time to keep a promise or house a
  party. That's only done just to shorten a wait if it's a free change.
- Cleaning and changing floors count as work. Breaks and waiting for a guest to leave don't. A change
  of floor takes the same time however far it is.
- Inspection takes a fixed time, and isn't an attendant's work. If it's overdue, the room is expected
  in a minute.
- An attendant is redirected if their list changes anywhere but by adding to its end. It doesn't
  count when a room is dropped for needing no cleaning, or for being past their limits or the end of
  their shift, or when a break moves. It does count if they haven't started yet.
- In judging a redirection, only the waits of parties that have a room either way count. A guest whose
  promise is missed counts as waiting from the promised time, even if they're expected later.
- A redirection that helps a promised guest may make early guests wait longer than it saves. It has
  to pay in the plan for the promises alone, and rules 3 and 9 then come before rule 6. That holds
  even if it costs another promised guest as much as it saves, so planning again with nothing changed
  can, rarely, send attendants back and forth.
- Spare time goes to the other dirty rooms, with their own floor preferred. Rooms that are occupied
  tonight are never put on a list. Nor is a spare room that would change whose promise is missed, or
  make a late guest later, compared with the plan for the promises alone.
- A field that the command doesn't know is refused, and so is a duration of over a day.
