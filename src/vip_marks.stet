// Measures the harm that marking parties as VIPs has done, which rule 15 forbids.
//
// The marks send the search down another path, which can end somewhere worse. So the hotel is
// planned without them too, and endings.stet uses those lists if it has to.
import ./allocation
import ./days { Day }
import ./drafts { Draft }
import ./hotel { Hotel, Party }
import ./positions

// Only the marks of those who are here change a plan.
pub fn vips_in_lobby(hotel: Hotel) -> List<Size> {
  positions.up_to(hotel.parties.size)
    .filter(party => hotel.parties[party].is_vip and hotel.parties[party].is_here)
}

pub fn remove(hotel: Hotel) -> Hotel {
  Hotel { ..hotel, parties: hotel.parties.map(party => Party { ..party, is_vip: false }) }
}

pub const no_harm = (0, 0)

// Returns how many fewer promises are kept with the marks, and how much later a lone VIP's room is.
pub fn harm(day: Day, unmarked: Draft, marked: Draft) -> (Int, Int) {
  lost = max(day.tally(unmarked.matching.held).kept - day.tally(marked.matching.held).kept, 0)
  [vip] = vips_in_lobby(day.housekeeping.hotel) else return (lost, 0)
  had = unmarked.matching.available_at(vip) else return (lost, 0)
  (lost, max((marked.matching.available_at(vip) else allocation.far_off) - had, 0))
}
