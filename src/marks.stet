// Keeps a VIP's mark from doing harm.
//
// The marks send the search down another path, which can end somewhere worse. So the hotel is
// planned without them too, and those lists are used if they have to be.
import ./allocation
import ./days { Day }
import ./drafts { Draft }
import ./goals { Goal }
import ./hotel { Hotel, Party }
import ./last_look
import ./pledges { Pledge }
import ./positions
import ./redirections
import ./vips { Terms }

// Only the marks of those who are here change a plan.
pub fn vips_in_lobby(hotel: Hotel) -> List<Size> {
  positions.up_to(hotel.parties.size)
    .filter(party => hotel.parties[party].is_vip and hotel.parties[party].is_here)
}

pub fn remove(hotel: Hotel) -> Hotel {
  Hotel { ..hotel, parties: hotel.parties.map(party => Party { ..party, is_vip: false }) }
}

// Returns `found` if it does as well as the draft for the same hotel without its marks. Otherwise
// it goes on from that draft's lists, as far as rule 6 and the pledge allow.
pub fn undo_harm(
  day: Day,
  found: Draft,
  without_marks: Draft?,
  steady: List<List<Size>>?,
  pledge: Pledge,
) -> Draft {
  proved require pledge.allows(day, found, steady)
  claim pledge.allows(day, result, steady)

  unmarked = without_marks else return found
  var best = copy found
  if harm(day, unmarked, best) == no_harm { return best }

  shared = Draft(day, Goal.comparing(day), unmarked.lists)
  if not pledge.is_honored_by(day, shared) { return best }
  paid = redirections.drop_unpaid(day, shared, steady, pledge.held)

  // Hurrying a VIP's room may house one more party instead, so the lists are tried without it too.
  goal = Goal.refining(day, paid.matching)
  for start in [vips.hurry(Terms { day, goal, steady, promises: pledge.held }, paid), paid] {
    draft = last_look.review(day, start, steady, pledge)
    if harm(day, unmarked, draft) < harm(day, unmarked, best) { best = draft }
    if harm(day, unmarked, best) == no_harm { return best }
  }

  best
}

const no_harm = (0, 0)

// Returns how many fewer promises are kept with the marks, and how much later a lone VIP's room is.
fn harm(day: Day, unmarked: Draft, marked: Draft) -> (Int, Int) {
  lost = max(day.tally(unmarked.matching.held).kept - day.tally(marked.matching.held).kept, 0)
  [vip] = vips_in_lobby(day.housekeeping.hotel) else return (lost, 0)
  had = unmarked.matching.available_at(vip) else return (lost, 0)
  (lost, max((marked.matching.available_at(vip) else allocation.far_off) - had, 0))
}
