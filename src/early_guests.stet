// Takes the early guests out of a hotel. The promises are planned for in what's left, so an early
// guest has no way to sway that plan.
import ./hotel { Hotel, Party }
import ./rules

// An early guest has no promise, or comes before the promised time.
pub fn are_in(hotel: Hotel) -> Bool {
  claim result == any party in hotel.parties { rules.is_early(party) }

  hotel.parties.any(party => party.promised is not some(time) or party.arrival < time)
}

// Returns the positions of the parties that `remove` leaves in the hotel.
pub fn promised_parties(hotel: Hotel) -> List<Size> {
  claim result == rules.promised_parties(hotel.parties)

  var positions = List<Size>()
  for index, party in hotel.parties {
    if party.promised is not none { positions.push(index) }
  }

  positions
}

// Returns the hotel as it would be if only the promised parties came, and none before its time.
pub fn remove(hotel: Hotel) -> Hotel {
  claim rules.lacks_only_early_guests(result, hotel)

  Hotel {
    ..hotel,
    parties: promised_parties(hotel).map(party => on_time(hotel, hotel.parties[party])),
  }
}

fn on_time(hotel: Hotel, party: Party) -> Party {
  promised = party.promised else panic("only the promised parties are left")
  if party.arrival >= promised { return party }
  Party { ..party, arrival: promised, is_here: party.is_here and promised <= hotel.now }
}
