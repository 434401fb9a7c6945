// Scores a set of cleaning lists by what they'd mean for the guests and the attendants.
import ./allocation { Demand }
import ./hotel { Hotel }
import ./matching { Matching }
import ./rounds { Housekeeping, Schedule }
import ./rules

// Lower is better, and each field outweighs those after it.
pub data Cost { missed_deadlines: Int = 0, roomless: Int = 0, minutes: Int = 0 }

pub Cost is Ordered

pub fn Cost.plus(self, other: Cost) -> Cost {
  Cost {
    missed_deadlines: @missed_deadlines + other.missed_deadlines,
    roomless: @roomless + other.roomless,
    minutes: @minutes + other.minutes,
  }
}

pub fn Cost.minus(self, other: Cost) -> Cost {
  Cost {
    missed_deadlines: @missed_deadlines - other.missed_deadlines,
    roomless: @roomless - other.roomless,
    minutes: @minutes - other.minutes,
  }
}

// Whose waits count, and by when each of them must have a room.
pub data Goal {
  parties: List<Size>,
  helped: List<Size>,     // those that the search finds moves for, in order
  deadline: List<Int?>,   // for each party in the hotel
  waits_from: List<Int>,  // for each party in the hotel
  has_early_guests: Bool,
}

// Only the promises count, and nobody is waiting until their room is due.
pub fn Goal.promises(demand: Demand) -> Goal {
  waits_from =
    List.filled_by(demand.due.size, party => demand.due[party] else demand.waits_from[party])
  Goal {
    parties: demand.promised,
    helped: demand.promised,
    deadline: demand.due,
    waits_from,
    has_early_guests: false,
  }
}

// Everyone's wait counts, but no promised guest may do worse than in `promises`.
pub fn Goal.everyone(demand: Demand, promises: Matching) -> Goal {
  deadline = List.filled_by(demand.due.size, party => {
    due = demand.due[party] else return none
    promises.ready_at(party).map(time => max(time, due))
  })

  early = demand.arrivals.filter(party => {
    due = demand.due[party] else return true
    demand.waits_from[party] < due
  })

  Goal {
    parties: demand.arrivals,
    helped: early,
    deadline,
    waits_from: demand.waits_from,
    has_early_guests: true,
  }
}

// Returns what it costs for a party's room to be ready at this time, or never.
pub fn Goal.cost(self, party: Size, ready_at: Int?) -> Cost {
  is_missed =
    @deadline[party] is some(deadline) and not (ready_at is some(time) and time <= deadline)
  Cost {
    missed_deadlines: if is_missed { 1 } else { 0 },
    roomless: if ready_at is none { 1 } else { 0 },
    minutes: if ready_at is some(time) { max(time - @waits_from[party], 0) } else { 0 },
  }
}

// What stays the same throughout a search.
pub type Day {
  pub readonly housekeeping: Housekeeping,
  pub readonly demand: Demand,
  pub readonly standing: List<List<Size>>,
}
  claim @demand.is_for(@housekeeping.hotel)

pub fn Day.new(hotel: Hotel) -> Day {
  claim result.housekeeping.hotel == hotel

  housekeeping = Housekeeping(hotel)
  Day { standing: housekeeping.standing_lists(), housekeeping, demand: Demand(hotel) }
}

// Adding rooms to the end of a list interrupts nobody. Any other change does.
pub fn Day.redirects(self, attendant: Size, list: [Size]) -> Bool {
  list.first_items(@standing[attendant].size) != @standing[attendant]
}

pub data Draft {
  lists: List<List<Size>>,
  schedule: Schedule,
  matching: Matching,
  guest_cost: Cost,
  redirected: List<Bool>,  // for each attendant
}

pub spec fn Day.is_sound(self, draft: Draft) -> Bool {
  rules.are_fair_rounds(@housekeeping.hotel, draft.schedule.rounds)
    and rules.is_honest(@housekeeping.hotel, draft.schedule.ready_at)
    and @demand.made(draft.matching, draft.schedule.ready_at)
}

// Any lists will do, so nothing that the search proposes can break a rule.
pub fn Day.draft(self, goal: Goal, proposed: [List<Size>]) -> Draft {
  claim @is_sound(result)

  schedule = @housekeeping.lay_out(proposed)
  var matching = @demand.serve_promises(schedule.ready_at)
  if goal.has_early_guests { @demand.serve_arrivals(edit matching) }

  var guest_cost = Cost {}
  for party in goal.parties {
    guest_cost = guest_cost.plus(goal.cost(party, matching.ready_at(party)))
  }

  lists = schedule.lists()
  redirected = List.filled_by(lists.size, attendant => @redirects(attendant, lists[attendant]))
  Draft { lists, schedule, matching, guest_cost, redirected }
}

// The rule for interruptions: each has to be paid for with `redirect_minutes` of waiting saved,
// unless it keeps a promise or finds a party a room.
pub fn is_improvement(before: Draft, after: Draft, redirect_minutes: Int) -> Bool {
  (after.cost(redirect_minutes), after.guest_cost)
    < (before.cost(redirect_minutes), before.guest_cost)
}

pub fn Draft.cost(self, redirect_minutes: Int) -> Cost {
  @guest_cost.plus(Cost {
    minutes: @redirected.count(is_redirected => is_redirected) * redirect_minutes,
  })
}
