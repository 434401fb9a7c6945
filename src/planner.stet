// The library's entry point: `plan` takes a Hotel, and says who gets which room and who cleans
// what.
import ./allocation
import ./drafts { Day }
import ./hotel { Hotel, Party }
import ./matching { Matching, Offer }
import ./rounds { Round }
import ./rules
import ./search

// Rooms are given by their positions in the Hotel, and times as minutes after midnight.
pub data Plan {
  answers: List<Answer>,   // for each party
  rounds: List<Round>,     // for each attendant
  redirected: List<Bool>,  // for each attendant: is their list changed, other than at its end?
  left_dirty: List<Size>,
}

// What the desk can tell a party.
pub type Answer =
  | placed(Placement)
  | none_left   // every room that would do is taken, or can't be made ready
  | none_suits  // the hotel has no room that meets their needs

pub data Placement {
  room: Size,
  ready_at: Int,
  gets_key: Bool,     // If not, the room is an estimate, which a later plan may change.
  wait_minutes: Int,  // from now, or from when they're expected
  late_minutes: Int,  // past their promise, or 0 if they have none
}

// Fails with a hotel.Problem if the hotel contradicts itself.
pub fn plan(hotel: Hotel) -> Plan {
  claim succeeds == rules.is_consistent(hotel)
  claim if succeeds { rules.shares_rooms_properly(hotel, result.answers) }
  claim if succeeds { rules.gives_keys_to_ready_rooms(hotel, result.answers) }
  claim if succeeds { rules.gives_keys_to_those_here(hotel, result.answers) }
  claim if succeeds {
    rules.has_true_ready_times(hotel, result.rounds, result.answers)
  }

  claim if succeeds { rules.are_true_answers(hotel, result.answers) }
  claim if succeeds {
    rules.keeps_promises(hotel, search.promises_alone(Day(hotel)).matching.held, result.answers)
  }

  claim if succeeds and search.undelayed(Day(hotel)) returns undelayed {
    rules.spares_promises(hotel, search.promises_alone(Day(hotel)).matching.held, result.answers)
      or rules.housed(result.answers) > undelayed.housed()
  }

  claim if succeeds { rules.are_fair_rounds(hotel, result.rounds) }
  claim if succeeds { rules.cleans_rooms_once(result.rounds) }
  claim if succeeds {
    rules.are_left_dirty(hotel, result.rounds, result.left_dirty)
  }

  hotel.validate()
  day = Day(hotel)
  draft = search.best_draft(day)

  Plan {
    answers: answers(hotel, draft.matching),
    rounds: draft.schedule.rounds,
    redirected: draft.redirected,
    left_dirty: day.housekeeping.left_dirty(draft.schedule),
  }
}

fn answers(hotel: Hotel, matching: Matching) -> List<Answer> {
  require matching.held.size == hotel.parties.size
  claim rules.are_true_answers(hotel, result)
  claim every party in 0..result.size {
    tells_of(hotel, hotel.parties[party], result[party], matching.held[party])
  }

  claim rules.housed(result) == matching.held.count(offer => offer is not none)

  List.filled_by(
    hotel.parties.size,
    party => answer(hotel, hotel.parties[party], matching.held[party]),
  )
}

spec fn tells_of(hotel: Hotel, party: Party, answer: Answer, held: Offer?) -> Bool {
  :placed(placement) = answer else return held is none
  held == Offer { room: placement.room, ready_at: placement.ready_at }
    and placement.gets_key == (party.is_here and placement.ready_at <= Int(hotel.now))
}

fn answer(hotel: Hotel, party: Party, held: Offer?) -> Answer {
  claim tells_of(hotel, party, result, held) and rules.is_true_answer(hotel, party, result)

  offer = held else {
    return if hotel.rooms.any(room => allocation.suits(room, party)) {
      :none_left
    } else {
      :none_suits
    }
  }

  due = allocation.due_time(hotel, party)
  :placed(Placement {
    room: offer.room,
    ready_at: offer.ready_at,
    gets_key: party.is_here and offer.ready_at <= Int(hotel.now),
    wait_minutes: max(offer.ready_at - Int(max(party.arrival, hotel.now)), 0),
    late_minutes: if due is some(time) { max(offer.ready_at - time, 0) } else { 0 },
  })
}
