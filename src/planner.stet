// The library's entry point: `plan` takes a Hotel, and says who gets which room and who cleans
// what.
import ./allocation
import ./arrival_search
import ./ceiling
import ./days { Day }
import ./drafts { Draft }
import ./early_guests
import ./hotel { Hotel, Party }
import ./matching { Matching, Offer }
import ./redirections { is_paid, outdoes, rivals }
import ./rounds { Round }
import ./rules
import ./stages

// Rooms are given by their positions in the Hotel, and times as minutes after midnight.
pub data Plan {
  answers: List<Answer>,   // for each party
  rounds: List<Round>,     // for each attendant
  redirected: List<Bool>,  // for each attendant: is their list changed, other than at its end?
  left_dirty: List<Size>,
}

// What the desk can tell a party.
pub type Answer =
  | placed(Placement)
  | none_left   // every room that would do is taken, or can't be made ready
  | none_suits  // the hotel has no room that meets their needs

pub data Placement {
  room: Size,
  ready_at: Int,      // now, if it's ready already
  gets_key: Bool,     // If not, the room is an estimate, which a later plan may change.
  wait_minutes: Int,  // from now, or from when they're expected
  late_minutes: Int,  // past their promise, or 0 if it's kept or they have none
}

// Fails with a hotel.Problem if the hotel contradicts itself.
pub fn plan(hotel: Hotel) -> Plan {
  claim succeeds == rules.is_consistent(hotel)

  // What the desk is told is true, which includes rules 1 and 2 of NOTES.md.
  claim if succeeds { rules.shares_rooms_properly(hotel, result.answers) }
  claim if succeeds { rules.gives_keys_to_ready_rooms(hotel, result.answers) }
  claim if succeeds { rules.gives_keys_to_those_here(hotel, result.answers) }
  claim if succeeds {
    rules.has_true_ready_times(hotel, result.rounds, result.answers)
  }

  claim if succeeds { rules.are_true_answers(hotel, result.answers) }

  // Rules 3, 7 and 9. `early_guests_break_no_promise` states rule 3 without naming any draft.
  claim if succeeds {
    kept = rules.promises_kept(hotel, rules.offers_in(hotel, result.answers))
    rules.none_keeps_more(hotel, result.rounds, kept)
      and rules.none_keeps_more(hotel, Day(hotel).standing_schedule().rounds, kept)
  }

  claim if succeeds { stages.promises_alone(hotel) returns _ }
  claim if succeeds {
    rules.keeps_promises(hotel, stages.promises_alone(hotel).marked.matching.held, result.answers)
  }

  claim if succeeds and not early_guests.are_in(hotel) {
    report_rooms(hotel, result.answers, stages.promises_alone(hotel).marked.matching.held)
  }

  claim if succeeds and early_guests.are_in(hotel) {
    start = arrival_search.carry_over(Day(hotel), stages.promises_alone(hotel).marked)
    rules.spares_promises(hotel, stages.promises_alone(hotel).marked.matching.held, result.answers)
      or rules.housed(result.answers) > arrival_search.undelayed(Day(hotel), start).housed()
  }

  // The rounds can be carried out, which includes rules 4, 5, 12 and 13.
  claim if succeeds { rules.are_fair_rounds(hotel, result.rounds) }
  claim if succeeds { rules.cleans_rooms_once(result.rounds) }
  claim if succeeds {
    rules.are_left_dirty(hotel, result.rounds, result.left_dirty)
  }

  // Rule 14.
  claim if succeeds { rules.puts_vips_first(hotel, result.answers) }

  // Rule 6.
  claim if succeeds {
    rules.flags_redirections(Day(hotel).standing, result.rounds, result.redirected)
  }

  claim if succeeds and not early_guests.are_in(hotel) {
    every rival in rivals(Day(hotel), rounds.lists_of(result.rounds), stages.steady_lists(hotel)) {
      outdoes(hotel, rules.offers_in(hotel, result.answers), result.redirected, rival)
    }
  }

  claim if succeeds and early_guests.are_in(hotel) {
    stages.pledge_after(Day(hotel), stages.promises_alone(hotel).marked) returns _
  }

  claim if succeeds and early_guests.are_in(hotel) {
    pledge = stages.pledge_after(Day(hotel), stages.promises_alone(hotel).marked)
    every rival in rivals(Day(hotel), rounds.lists_of(result.rounds), stages.steady_lists(hotel)) {
      is_paid(hotel, rules.offers_in(hotel, result.answers), result.redirected, rival, pledge)
    }
  }

  hotel.validate()
  day = Day(hotel)
  draft = stages.best_drafts(hotel).marked
  made = publish(day, draft)
  prove rounds.lists_of(made.rounds) == draft.lists
  if early_guests.are_in(hotel) {
    spec alone = stages.promises_alone(hotel).marked
    spec start = arrival_search.carry_over(day, alone)
    proof passes_on(
      day, alone.matching.held, start.matching.held, draft.matching.held, made.answers,
    )
  } else {
    prove early_guests.remove(hotel) == hotel
  }

  made
}

// What the search has proved of its drafts holds of the answers too.
proof fn passes_on(
  day: Day,
  alone: [Offer?],
  pledged: [Offer?],
  held: [Offer?],
  answers: [Answer],
) {
  spec hotel = day.housekeeping.hotel

  require arrival_search.has_same_rooms(hotel, alone, pledged)
  require report_rooms(hotel, answers, held)
  require rules.is_consistent(hotel)

  claim if allocation.keeps_all(day.demand.due, pledged, held) {
    rules.keeps_promises(hotel, alone, answers)
  }

  claim if allocation.spares_all(day.demand.due, day.demand.now, pledged, held) {
    rules.spares_promises(hotel, alone, answers)
  }
}

// Compares the plan with the one that the hotel would get if no guest came early.
pub proof fn early_guests_break_no_promise(hotel: Hotel, punctual: Hotel) {
  require rules.lacks_only_early_guests(punctual, hotel)
  claim if plan(hotel) returns actual and plan(punctual) returns ideal {
    rules.breaks_no_promise(hotel, ideal.answers, actual.answers)
  }

  if plan(hotel) returns actual and plan(punctual) returns ideal {
    prove not early_guests.are_in(punctual)
    prove early_guests.remove(hotel) == punctual
    prove early_guests.remove(punctual) == punctual
    prove every index, party in rules.promised_parties(hotel.parties) {
      rules.due_at(hotel, hotel.parties[party]) == rules.due_at(punctual, punctual.parties[index])
    }

    prove rules.breaks_no_promise(hotel, ideal.answers, actual.answers)
  }
}

// Checks the draft, and says what it means for each party and attendant.
fn publish(day: Day, draft: Draft) -> Plan {
  proved require draft.is_valid(day) and rules.is_consistent(day.housekeeping.hotel)
  spec hotel = day.housekeeping.hotel
  claim result.rounds == draft.schedule.rounds and result.redirected == draft.redirected
  claim report_rooms(hotel, result.answers, draft.matching.held)
  claim rules.offers_in(hotel, result.answers) == draft.matching.held
  claim rules.housed(result.answers) == draft.housed()
  claim rules.shares_rooms_properly(hotel, result.answers)
  claim rules.gives_keys_to_ready_rooms(hotel, result.answers)
  claim rules.gives_keys_to_those_here(hotel, result.answers)
  claim rules.has_true_ready_times(hotel, result.rounds, result.answers)
  claim rules.are_true_answers(hotel, result.answers)
  claim rules.puts_vips_first(hotel, result.answers)
  claim rules.are_left_dirty(hotel, result.rounds, result.left_dirty)
  claim rules.none_keeps_more(hotel, result.rounds, rules.promises_kept(hotel, draft.matching.held))
  claim rules.none_keeps_more(
    hotel,
    day.standing_schedule().rounds,
    rules.promises_kept(hotel, draft.matching.held),
  )

  ceiling.check(day, draft)
  told = answers(day.housekeeping.hotel, draft.matching)
  if not serves_vips_first(day.housekeeping.hotel, told) { panic("a VIP was passed over") }
  Plan {
    answers: told,
    rounds: draft.schedule.rounds,
    redirected: draft.redirected,
    left_dirty: day.housekeeping.left_dirty(draft.schedule),
  }
}

fn answers(hotel: Hotel, matching: Matching) -> List<Answer> {
  require matching.held.size == hotel.parties.size
  proved require every held in matching.held {
    if held is some(offer) { rules.is_honest_time(hotel, offer.room, offer.ready_at) }
  }

  claim rules.are_true_answers(hotel, result)
  claim report_rooms(hotel, result, matching.held)
  claim rules.housed(result) == matching.held.count(offer => offer is not none)

  List.filled_by(
    hotel.parties.size,
    party => answer(hotel, hotel.parties[party], matching.held[party]),
  )
}

// Each answer gives the room that its party holds, or says that there is none.
spec fn report_rooms(hotel: Hotel, answers: [Answer], held: [Offer?]) -> Bool {
  answers.size == hotel.parties.size and held.size == answers.size and every party in 0..held.size {
    matches_offer(hotel, hotel.parties[party], answers[party], held[party])
  }
}

spec fn matches_offer(hotel: Hotel, party: Party, answer: Answer, held: Offer?) -> Bool {
  :placed(placement) = answer else return held is none
  held == Offer { room: placement.room, ready_at: rules.inspected_at(hotel, placement) }
    and placement.ready_at == max(rules.inspected_at(hotel, placement), Int(hotel.now))
    and placement.gets_key == (party.is_here and placement.ready_at <= Int(hotel.now))
}

fn answer(hotel: Hotel, party: Party, held: Offer?) -> Answer {
  proved require if held is some(offer) { rules.is_honest_time(hotel, offer.room, offer.ready_at) }
  claim matches_offer(hotel, party, result, held) and rules.is_true_answer(hotel, party, result)

  offer = held else {
    return if hotel.rooms.any(room => allocation.suits(room, party)) {
      :none_left
    } else {
      :none_suits
    }
  }

  due = allocation.due_time(hotel, party)
  ready_at = max(offer.ready_at, Int(hotel.now))
  :placed(Placement {
    room: offer.room,
    ready_at,
    gets_key: party.is_here and offer.ready_at <= Int(hotel.now),
    wait_minutes: max(ready_at - Int(max(party.arrival, hotel.now)), 0),
    late_minutes: if due is some(time) and offer.ready_at > time { ready_at - time } else { 0 },
  })
}

// Checks rule 14, which only a bug in sharing out the rooms can break.
fn serves_vips_first(hotel: Hotel, answers: [Answer]) -> Bool {
  require answers.size == hotel.parties.size
  claim result == rules.puts_vips_first(hotel, answers)

  for first, vip in hotel.parties {
    if not vip.is_vip { continue }
    for second, other in hotel.parties {
      :placed(theirs) = answers[second] else continue
      if other.is_vip or not are_alike(vip, other) { continue }
      :placed(ours) = answers[first] else return false
      if ours.ready_at > theirs.ready_at { return false }
    }
  }

  true
}

fn are_alike(one: Party, other: Party) -> Bool {
  claim result == rules.are_alike(one, other)

  one.is_here
    and other.is_here
    and one.promised is none
    and other.promised is none
    and one.room == other.room
    and one.needs.all(need => other.needs.has(need))
    and other.needs.all(need => one.needs.has(need))
}
