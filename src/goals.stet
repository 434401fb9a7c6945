// What a search is trying to do, and how it scores a way of sharing the rooms.
import ./allocation { Demand, far_off }
import ./costs { Cost }
import ./days { Day }
import ./early_guests
import ./matching { Matching, any_time }
import ./positions

// A VIP's wait counts before anyone else's, and before whether it's one party without a promise
// that's left out or another.
pub type Rank = vip | usual | after_vips

fn ranks(demand: Demand, vips: [Size]) -> List<Rank> {
  is_vip = demand.membership(vips)
  List.filled_by(is_vip.size, party => {
    if is_vip[party] { return Rank.vip }
    if vips.is_empty() or demand.due[party] is not none { :usual } else { :after_vips }
  })
}

// Who gets the rooms that the promises leave. `Draft.complete` shares them out.
pub type Sharing =
  | promises_only  // nobody
  | without_delay  // the early guests, as long as no promised guest does worse for it
  | with_delay     // the early guests, and a missed promise may be later still to house more

// What a goal's minutes are. That only matters for a room that was inspected in the past, which may
// have been in time for a promise, though the guest has waited until now.
type Measure = lateness | waiting

// Whose waits count, by when each of them must have a room, and how the rooms are shared.
pub type Goal {
  pub readonly sharing: Sharing,
  pub readonly parties: List<Size>,
  pub readonly helped: List<Size>,     // those that the search finds moves for, in order
  pub readonly deadline: List<Int?>,   // for each party in the hotel
  pub readonly waits_from: List<Int>,  // for each party in the hotel
  pub readonly rank: List<Rank>,       // for each party in the hotel
  precedence: List<Int>,               // for each party in the hotel
  measure: Measure,
  now: Int,
}

// Only the promises count, and nobody is waiting until their room is due.
pub fn Goal.promises(day: Day) -> Goal {
  demand = day.demand
  waits_from =
    List.filled_by(demand.due.size, party => demand.due[party] else demand.waits_from[party])
  Goal {
    sharing: :promises_only,
    parties: demand.promised,
    helped: demand.promised,
    deadline: demand.due,
    waits_from,
    rank: ranks(demand, demand.due_vips),
    precedence: demand.precedence(),
    measure: :lateness,
    now: demand.now,
  }
}

// Each promised party waits from now until its room is ready, and does no worse than in `before`.
pub fn Goal.all_waiting(day: Day, before: Matching) -> Goal {
  Goal {
    ..Goal.promises(day),
    deadline: day.demand.deadlines(before),
    waits_from: day.demand.due.map(_ => day.demand.now),
    measure: :waiting,
  }
}

// Everyone's wait counts, but no promised guest may do worse than in `before`.
pub fn Goal.everyone(day: Day, before: Matching) -> Goal {
  demand = day.demand
  early = demand.arrivals.filter(party => {
    due = demand.due[party] else return true
    demand.waits_from[party] < due
  })

  Goal {
    sharing: :without_delay,
    parties: positions.up_to(demand.due.size),
    helped: early,
    deadline: demand.deadlines(before),
    waits_from: demand.waits_from,
    rank: ranks(demand, demand.vips),
    precedence: demand.precedence(),
    measure: :waiting,
    now: demand.now,
  }
}

// Does the job of `everyone`, once late guests may have made way for others in `before`. The rooms
// have to be shared with delay for those others to keep theirs.
pub fn Goal.everyone_with_delay(day: Day, before: Matching) -> Goal {
  Goal { ..Goal.everyone(day, before), sharing: :with_delay }
}

// Everyone's room counts, but only the waits past a promise. Each promised party keeps a room, and
// is on time if it is in `before`.
pub fn Goal.most_rooms(day: Day, before: Matching) -> Goal {
  demand = day.demand
  deadline: List<Int?> = List.filled_by(demand.due.size, party => {
    due = try demand.due[party]
    if (try before.ready_at(party)) <= due { due } else { any_time }
  })

  Goal {
    sharing: :with_delay,
    parties: positions.up_to(demand.due.size),
    helped: demand.arrivals.filter(
      party => demand.due[party] is none or deadline[party] == any_time
    ),
    deadline,
    waits_from: demand.due.map(due => due else far_off),
    rank: ranks(demand, demand.due_vips),
    // No late guest waits longer just to change who has a room.
    precedence: demand.due.map(_ => 0),
    measure: :lateness,
    now: demand.now,
  }
}

// Returns the goal for a search that goes on from a finished draft with this matching.
pub fn Goal.refining(day: Day, before: Matching) -> Goal {
  if has_early_guests(day) { Goal.everyone_with_delay(day, before) } else { Goal.promises(day) }
}

// Returns the goal for seeing what other lists would give. Only the promises are scored, but the
// rooms are shared as a finished draft's are.
pub fn Goal.comparing(day: Day) -> Goal {
  sharing: Sharing = if has_early_guests(day) { :with_delay } else { :promises_only }
  Goal { ..Goal.promises(day), sharing }
}

fn has_early_guests(day: Day) -> Bool { early_guests.are_in(day.housekeeping.hotel) }

// Returns what it costs for a party's room to be ready at this time, or never.
pub fn Goal.cost(self, party: Size, ready_at: Int?) -> Cost {
  is_missed =
    @deadline[party] is some(deadline) and not (ready_at is some(time) and time <= deadline)
  missed_deadlines = if is_missed { 1 } else { 0 }
  if ready_at is some(time) {
    minutes = @minutes(party, time)
    Cost { missed_deadlines, vip_minutes: if @rank[party] is :vip { minutes } else { 0 }, minutes }
  } else if @rank[party] is :after_vips {
    Cost { missed_deadlines, roomless: 1, passed_over: @precedence[party] }
  } else {
    Cost { missed_deadlines, roomless: 1, precedence: @precedence[party] }
  }
}

fn Goal.minutes(self, party: Size, ready_at: Int) -> Int {
  from = @waits_from[party]
  if ready_at >= @now { return max(ready_at - from, 0) }
  if @measure is :lateness and ready_at <= from { 0 } else { max(@now - from, 0) }
}

pub fn Goal.total_cost(self, matching: Matching) -> Cost {
  claim counts_misses(self, @parties, matching, result.missed_deadlines)

  var total = Cost {}
  for party in @parties { total = total.plus(@cost(party, matching.ready_at(party))) }

  total
}

// The count is zero exactly when all these parties have rooms by their deadlines.
pub spec fn counts_misses(goal: Goal, parties: [Size], matching: Matching, count: Int) -> Bool {
  count >= 0 and (count == 0) == every party in parties { is_in_time(goal, matching, party) }
}

pub spec fn is_in_time(goal: Goal, matching: Matching, party: Size) -> Bool {
  some(some(deadline)) = goal.deadline.get(party) else return true
  matching.held.get(party) is some(some(offer)) and offer.ready_at <= deadline
}
