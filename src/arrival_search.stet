// The second stage's search: fits the early guests into a draft for the promises alone.
import ./allocation
import ./days { Day }
import ./drafts { Draft }
import ./early_guests
import ./goals { Goal }
import ./hotel { Hotel }
import ./matching { Offer, any_time }
import ./rules
import ./search

// Takes a draft for the hotel that `early_guests.remove` left, and returns the same draft for the
// whole hotel.
pub fn carry_over(day: Day, punctual: Draft) -> Draft {
  claim result.is_valid(day)
  claim has_same_rooms(day.housekeeping.hotel, punctual.matching.held, result.matching.held)

  parties = early_guests.promised_parties(day.housekeeping.hotel)
  schedule = day.housekeeping.lay_out(punctual.lists)
  matching = day.demand.adopt(parties, punctual.matching.held, schedule.ready_at)
  Draft.complete(day, Goal.promises(day), schedule, matching)
}

pub spec fn has_same_rooms(hotel: Hotel, punctual: [Offer?], held: [Offer?]) -> Bool {
  promised = rules.promised_parties(hotel.parties)
  punctual.size == promised.size
    and held.size == hotel.parties.size
    and every index, party in promised { held[party] == punctual[index] }
}

// Returns the draft in which no promised guest does worse for anyone else.
pub fn undelayed(day: Day, start: Draft) -> Draft {
  proved require start.is_valid(day)
  claim result.is_valid(day)
  claim allocation.spares_all(
    day.demand.due, day.demand.now, start.matching.held, result.matching.held,
  )

  goal = Goal.everyone(day, start.matching)
  search.settle_fully(day, goal, Draft.complete(day, goal, start.schedule, start.matching))
}

// Houses more parties for as long as the guests whose promises are missed can make way.
pub fn house_most(day: Day, start: Draft) -> Draft {
  proved require start.is_valid(day)
  claim result.is_valid(day)
  claim result == start or result.housed() > start.housed()
  claim allocation.keeps_all(day.demand.due, start.matching.held, result.matching.held)

  var draft = copy start
  while house_more(day, draft) is some(better) { draft = better }

  draft
}

// Returns a draft with rooms for more parties, if the late ones can make way by waiting longer.
fn house_more(day: Day, draft: Draft) -> Draft? {
  proved require draft.is_valid(day)
  claim if result is some(better) {
    better.is_valid(day)
      and allocation.keeps_all(day.demand.due, draft.matching.held, better.matching.held)
      and better.housed() > draft.housed()
  }

  goal = Goal.most_rooms(day, draft.matching)
  is_anyone_late = goal.deadline.has(any_time)
  is_anyone_left_out = goal.helped.any(party => draft.matching.held[party] is none)
  if not is_anyone_late or not is_anyone_left_out { return none }

  fuller = search.settle_fully(day, goal, Draft(day, goal, draft.lists))
  if not houses_more(fuller, draft) { return none }

  // The others' waits didn't count in that, and now they do.
  waits = Goal.everyone_with_delay(day, fuller.matching)
  better = search.settle_fully(day, waits, Draft(day, waits, fuller.lists))
  if houses_more(better, draft) { better } else { fuller }
}

fn houses_more(after: Draft, before: Draft) -> Bool {
  after.guest_cost.missed_deadlines == 0 and after.housed() > before.housed()
}
