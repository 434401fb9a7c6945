// Judges a finished draft's redirections by rule 6, against rivals that redirect fewer attendants.
//
// Each one paid when the search made it. But later moves and the rooms that fill spare time change
// who gets which room, and can undo the gain or bring it about anyway.
import ./days { Day }
import ./drafts { Draft }
import ./goals { Goal }
import ./hotel { Hotel }
import ./matching { Offer }
import ./pledges { Pledge }
import ./positions
import ./rules
import ./spare_time

// A plan with these rooms, and these attendants redirected, gains enough over the rival.
pub spec fn outdoes(hotel: Hotel, held: [Offer?], redirected: [Bool], rival: Draft) -> Bool {
  extra = redirected.count(is_redirected => is_redirected)
    - rival.redirected.count(is_redirected => is_redirected)
  rules.is_worth(hotel, extra, held, rival.matching.held)
}

// Rule 6. The redirections also count as paid if a promised guest would do worse with the rival
// than both in the plan and by the pledge.
pub spec fn is_paid(
  hotel: Hotel,
  held: [Offer?],
  redirected: [Bool],
  rival: Draft,
  pledge: Pledge,
) -> Bool {
  outdoes(hotel, held, redirected, rival)
    or rules.lets_down(hotel, held, rival.matching.held)
      and rules.lets_down(hotel, pledge.held, rival.matching.held)
}

// Returns the drafts in which one redirected attendant is put back on their list, or all of them
// are, and the draft for the `steady` lists of `Terms`, if there are any.
pub fn rivals(day: Day, lists: [List<Size>], steady: List<List<Size>>?) -> List<Draft> {
  claim every rival in result { rival.is_valid(day) }

  redirected =
    positions.up_to(lists.size).filter(attendant => day.redirects(attendant, lists[attendant]))
  var found = List<Draft>()
  for attendant in redirected { found.push(share(day, put_back(day, lists, [attendant]))) }
  if redirected.size > 1 { found.push(share(day, put_back(day, lists, redirected))) }
  if steady is some(other) { found.push(share(day, other)) }

  found
}

// The attendants get back the lists that they had, and any other rooms of theirs come after those.
fn put_back(day: Day, lists: [List<Size>], attendants: [Size]) -> List<List<Size>> {
  returned = Set.of(attendants.flat_map(attendant => day.standing[attendant]))
  var restored = lists.map(list => list.filter(room => not returned.has(room)))
  for attendant in attendants {
    rest = replace(edit restored[attendant], day.standing[attendant])
    restored[attendant] += rest
  }

  spare_time.fill(day, restored)
}

fn share(day: Day, lists: [List<Size>]) -> Draft { Draft(day, Goal.comparing(day), lists) }

// Does the draft gain enough over the rival for the attendants that it redirects as well?
pub fn pays(day: Day, draft: Draft, rival: Draft) -> Bool {
  claim result == rules.is_worth(
    day.housekeeping.hotel,
    draft.redirections() - rival.redirections(),
    draft.matching.held,
    rival.matching.held,
  )

  extra = draft.redirections() - rival.redirections()
  (ours, theirs) = (day.tally(draft.matching.held), day.tally(rival.matching.held))
  if extra <= 0 or ours.kept > theirs.kept or ours.housed > theirs.housed { return true }
  price = max(extra * day.redirect_minutes(), 1)
  ours.kept == theirs.kept
    and ours.housed == theirs.housed
    and day.minutes_saved(draft.matching.held, rival.matching.held) >= price
}
