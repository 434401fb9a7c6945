// Checks that a draft keeps as many promises as its rooms allow, and as the standing lists would.
//
// Take any set of promised parties. Each promise that's kept in it uses up a room that would be in
// time for one of them. So those rooms, and the promises outside the set, are a ceiling on the
// promises kept. For the right set, the best sharing reaches that ceiling. (This is Hall's
// theorem.)
import ./allocation
import ./contest
import ./days { Day }
import ./drafts { Draft }
import ./hotel { Hotel }
import ./matching { Offer }
import ./rounds { Schedule }
import ./rules

// Panics if the draft falls short, since only a bug in the search can cause that.
pub fn check(day: Day, draft: Draft) {
  proved require draft.is_valid(day)
  claim rules.none_keeps_more(
    day.housekeeping.hotel,
    draft.schedule.rounds,
    rules.promises_kept(day.housekeeping.hotel, draft.matching.held),
  )
  claim rules.none_keeps_more(
    day.housekeeping.hotel,
    day.standing_schedule().rounds,
    rules.promises_kept(day.housekeeping.hotel, draft.matching.held),
  )

  if not reaches(day, draft, draft.schedule) { panic("the rooms could keep more promises") }
  if not reaches(day, draft, day.standing_schedule()) {
    panic("the standing lists keep more promises")
  }
}

fn reaches(day: Day, draft: Draft, schedule: Schedule) -> Bool {
  proved require rounds.are_ready_times(day.housekeeping.hotel, schedule.rounds, schedule.ready_at)
  claim if result {
    rules.none_keeps_more(
      day.housekeeping.hotel,
      schedule.rounds,
      rules.promises_kept(day.housekeeping.hotel, draft.matching.held),
    )
  }

  // A wrong set can only make the ceiling higher, so this needs no proof.
  parties = contest.contenders(day.demand, day.demand.serve_promises(schedule.ready_at))
  day.tally(draft.matching.held).kept >= ceiling(day.housekeeping.hotel, schedule, parties)
}

fn ceiling(hotel: Hotel, schedule: Schedule, parties: [Size]) -> Int {
  proved require rounds.are_ready_times(hotel, schedule.rounds, schedule.ready_at)
  claim rules.none_keeps_more(hotel, schedule.rounds, result)

  var rooms = List<Size>()
  for index, room in hotel.rooms {
    time = schedule.ready_at[index] else continue
    if parties.any(party => {
      allocation.due_time(hotel, hotel.parties[party]) is some(due)
        and time <= due
        and allocation.suits(room, hotel.parties[party])
    }) {
      rooms.push(index)
    }
  }

  var others = 0
  for index, party in hotel.parties {
    if party.promised is not none and not parties.has(index) { others += 1 }
  }

  prove every held: List<Offer?> {
    if rules.is_sharing(hotel, schedule.rounds, held) {
      rules.promises_kept(hotel, held) <= rooms.size + others
    }
  } by {
    stays_below(hotel, schedule, parties, rooms, held)
  }

  rooms.size + others
}

// The room would keep the promise of one of the parties.
spec fn is_wanted(hotel: Hotel, parties: [Size], room: Int, ready_at: Int?) -> Bool {
  (some(offered), some(time)) = (hotel.rooms.get(room), ready_at) else return false
  any index in parties {
    hotel.parties.get(index) is some(party)
      and party.promised is not none
      and time <= rules.due_at(hotel, party)
      and rules.meets_needs(offered, party)
  }
}

spec fn is_among(parties: [Size], index: Int) -> Bool {
  any party in parties { party == index }
}

spec fn is_other(hotel: Hotel, parties: [Size], index: Int) -> Bool {
  hotel.parties.get(index) is some(party)
    and party.promised is not none
    and not is_among(parties, index)
}

spec fn room_of(held: [Offer?], party: Int) -> Size {
  if held.get(party) is some(some(offer)) { offer.room } else { 0 }
}

proof fn stays_below(
  hotel: Hotel,
  schedule: Schedule,
  parties: [Size],
  rooms: [Size],
  held: [Offer?],
) {
  require rounds.are_ready_times(hotel, schedule.rounds, schedule.ready_at)
  require rules.is_sharing(hotel, schedule.rounds, held)
  require every room in 0..hotel.rooms.size {
    if is_wanted(hotel, parties, room, schedule.ready_at[room]) { rooms.has(room) }
  }

  claim rules.promises_kept(hotel, held)
    <= rooms.size + range_list(0, hotel.parties.size).count(one => is_other(hotel, parties, one))

  everyone = range_list(0, hotel.parties.size)
  kept = everyone.filter(party => rules.is_kept(hotel, held, party) and is_among(parties, party))
  prove every offer in held {
    if offer is some(had) { schedule.ready_at[had.room] == had.ready_at }
  }

  prove kept.all_distinct(party => party)

  // The parties in the set whose promises are kept have different rooms, and each is one of
  // `rooms`.
  prove kept.all_distinct(party => room_of(held, party))
  pigeonhole(kept, party => room_of(held, party), rooms)
}
