// Keeps a VIP's mark from doing harm.
//
// The marks send the search down another path, which can end somewhere worse. So the hotel is
// planned without them too, and those lists are used if they have to be.
import ./allocation
import ./days { Day }
import ./drafts { Draft }
import ./goals { Goal }
import ./hotel { Hotel, Party }
import ./last_look
import ./positions
import ./terms { Terms }
import ./vips

// Only the marks of those who are here change a plan.
pub fn vips_in_lobby(hotel: Hotel) -> List<Size> {
  positions.up_to(hotel.parties.size)
    .filter(party => hotel.parties[party].is_vip and hotel.parties[party].is_here)
}

pub fn remove(hotel: Hotel) -> Hotel {
  Hotel { ..hotel, parties: hotel.parties.map(party => Party { ..party, is_vip: false }) }
}

// Returns `found` if it does as well as the draft for the same hotel without its marks. Otherwise
// it goes on from that draft's lists, as far as rule 6 and the pledge allow.
pub fn undo_harm(day: Day, terms: Terms, found: Draft, without_marks: Draft?) -> Draft {
  proved require terms.are_met_by(day, found)
  claim terms.are_met_by(day, result)

  unmarked = without_marks else return found
  var best = copy found
  if harm(day, unmarked, best) == no_harm { return best }

  shared = Draft(day, Goal.comparing(day), unmarked.lists)
  if not terms.pledge.is_honored_by(day, shared) { return best }
  paid = terms.drop_unpaid(day, shared)

  // Hurrying a VIP's room may house one more party instead, so the lists are tried without it too.
  for start in [vips.hurry(day, terms, paid, :any_that_pay), paid] {
    draft = last_look.review(day, terms, start)
    if harm(day, unmarked, draft) < harm(day, unmarked, best) { best = draft }
    if harm(day, unmarked, best) == no_harm { return best }
  }

  best
}

const no_harm = (0, 0)

// Returns how many fewer promises are kept with the marks, and how much later a lone VIP's room is.
fn harm(day: Day, unmarked: Draft, marked: Draft) -> (Int, Int) {
  lost = max(day.tally(unmarked.matching.held).kept - day.tally(marked.matching.held).kept, 0)
  [vip] = vips_in_lobby(day.housekeeping.hotel) else return (lost, 0)
  had = unmarked.matching.available_at(vip) else return (lost, 0)
  (lost, max((marked.matching.available_at(vip) else allocation.far_off) - had, 0))
}
