// Takes back the redirections that a finished draft turns out not to need.
//
// Each one paid when the search made it. But later moves and the rooms that fill spare time change
// who gets which room, and can undo the gain or bring it about anyway.
import ./allocation { keeps_all, spares_all }
import ./days { Day }
import ./drafts { Draft }
import ./goals { Goal }
import ./hotel { Hotel }
import ./matching { Offer }
import ./positions
import ./rules
import ./spare_time

// Returns a draft whose redirections pay, compared with each of its rivals. They also count as paid
// if a promised guest would do worse with the rival than both in the draft and in `promises`.
pub fn drop_unpaid(day: Day, start: Draft, steady: List<List<Size>>?, promises: [Offer?]) -> Draft {
  proved require start.is_valid(day)
  claim result.is_valid(day) and result.housed() >= start.housed()
  claim if keeps_all(day.demand.due, promises, start.matching.held) {
    keeps_all(day.demand.due, promises, result.matching.held)
  }

  claim if spares_all(day.demand.due, day.demand.now, promises, start.matching.held) {
    spares_all(day.demand.due, day.demand.now, promises, result.matching.held)
  }

  claim every rival in rivals(day, result.lists, steady) {
    is_paid(day.housekeeping.hotel, result.matching.held, result.redirected, rival, promises)
  }

  var draft = start

  // Each new draft redirects fewer attendants, so this ends.
  while better_rival(day, draft, steady, promises) is some(rival) { draft = rival }

  draft
}

// Rule 6, for a plan with these rooms and these attendants redirected.
pub spec fn is_paid(
  hotel: Hotel,
  held: [Offer?],
  redirected: [Bool],
  rival: Draft,
  promises: [Offer?],
) -> Bool {
  extra = redirected.count(is_redirected => is_redirected)
    - rival.redirected.count(is_redirected => is_redirected)
  rules.is_worth(hotel, extra, held, rival.matching.held)
    or rules.lets_down(hotel, held, rival.matching.held)
      and rules.lets_down(hotel, promises, rival.matching.held)
}

fn better_rival(day: Day, draft: Draft, steady: List<List<Size>>?, promises: [Offer?]) -> Draft? {
  proved require draft.is_valid(day)
  claim if result is some(rival) {
    rival.is_valid(day)
      and rival.housed() >= draft.housed()
      and (spares_all(day.demand.due, day.demand.now, promises, rival.matching.held)
        or spares_all(day.demand.due, day.demand.now, draft.matching.held, rival.matching.held))
  } else {
    every rival in rivals(day, draft.lists, steady) {
      is_paid(day.housekeeping.hotel, draft.matching.held, draft.redirected, rival, promises)
    }
  }

  for rival in take rivals(day, draft.lists, steady) {
    if pays(day, draft, rival) { continue }
    held = rival.matching.held
    if day.demand.spares(promises, held) or day.demand.spares(draft.matching.held, held) {
      return rival
    }
  }

  none
}

// Returns the drafts in which one redirected attendant is put back on their list, or all of them
// are, and the draft for the `steady` lists if there are any.
pub fn rivals(day: Day, lists: [List<Size>], steady: List<List<Size>>?) -> List<Draft> {
  claim every rival in result { rival.is_valid(day) }

  redirected =
    positions.up_to(lists.size).filter(attendant => day.redirects(attendant, lists[attendant]))
  var found = List<Draft>()
  for attendant in redirected { found.push(share(day, put_back(day, lists, [attendant]))) }
  if redirected.size > 1 { found.push(share(day, put_back(day, lists, redirected))) }
  if steady is some(other) { found.push(share(day, other)) }

  found
}

// The attendants get back the lists that they had, and any other rooms of theirs come after those.
fn put_back(day: Day, lists: [List<Size>], attendants: [Size]) -> List<List<Size>> {
  returned = Set.of(attendants.flat_map(attendant => day.standing[attendant]))
  var restored = lists.map(list => list.filter(room => not returned.has(room)))
  for attendant in attendants {
    rest = replace(edit restored[attendant], day.standing[attendant])
    restored[attendant] += rest
  }

  spare_time.fill(day, restored)
}

fn share(day: Day, lists: [List<Size>]) -> Draft { Draft(day, Goal.comparing(day), lists) }

// Does the draft gain enough over the rival for the attendants that it redirects as well?
pub fn pays(day: Day, draft: Draft, rival: Draft) -> Bool {
  claim result == rules.is_worth(
    day.housekeeping.hotel,
    draft.redirections() - rival.redirections(),
    draft.matching.held,
    rival.matching.held,
  )

  extra = draft.redirections() - rival.redirections()
  (ours, theirs) = (day.tally(draft.matching.held), day.tally(rival.matching.held))
  if extra <= 0 or ours.kept > theirs.kept or ours.housed > theirs.housed { return true }
  price = max(extra * day.redirect_minutes(), 1)
  ours.kept == theirs.kept
    and ours.housed == theirs.housed
    and day.minutes_saved(draft.matching.held, rival.matching.held) >= price
}
