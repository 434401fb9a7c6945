# Notes

## Open questions
- **The room that an attendant is in would take them past their limit.** The spec forbids both the
  overwork and pulling them out. They finish that room, and are given nothing more.
- **Two promises, and a room for only one.** As many promises are kept as can be, the earlier ones
  first. The winner may have the room before its promised time, since the other couldn't have had it
  anyway. A promise that's already missed never costs one that can still be kept.
- **What gain justifies an interruption?** One more promise kept, one more party with a room, or
  `redirect_minutes` of waiting saved for each attendant who is redirected.

## Rules that must always hold
1. No room goes to two parties, and nobody gets a room that lacks what they need.
2. Nobody gets a key until the room has been cleaned and inspected.
3. An early guest never takes a room if that breaks another guest's promised time.
4. No attendant is given more work, or more changes of floor, than they have left.
5. No attendant is pulled from an unfinished room.
6. An attendant is only redirected when the gain justifies it.
