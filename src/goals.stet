// What a search is trying to do, and how it scores a way of sharing the rooms.
import ./allocation { Demand, far_off }
import ./costs { Cost }
import ./matching { Matching, any_time }
import ./positions

// A VIP's wait counts before anyone else's, and before whether it's one party without a promise
// that's left out or another.
pub type Rank = vip | usual | after_vips

fn ranks(demand: Demand, vips: [Size]) -> List<Rank> {
  is_vip = demand.marks(vips)
  List.filled_by(is_vip.size, party => {
    if is_vip[party] { return Rank.vip }
    if vips.is_empty() or demand.due[party] is not none { :usual } else { :after_vips }
  })
}

// Whose waits count, and by when each of them must have a room.
pub data Goal {
  parties: List<Size>,
  helped: List<Size>,     // those that the search finds moves for, in order
  deadline: List<Int?>,   // for each party in the hotel
  waits_from: List<Int>,  // for each party in the hotel
  precedence: List<Int>,  // for each party in the hotel
  rank: List<Rank>,       // for each party in the hotel
  now: Int,
  counts_lateness: Bool,  // does a wait begin when a promise falls due?
  has_early_guests: Bool,
  may_delay: Bool = false,  // may a missed promise be later still, to give another party a room?
}

// Only the promises count, and nobody is waiting until their room is due.
pub fn Goal.promises(demand: Demand) -> Goal {
  waits_from =
    List.filled_by(demand.due.size, party => demand.due[party] else demand.waits_from[party])
  Goal {
    parties: demand.promised,
    helped: demand.promised,
    deadline: demand.due,
    waits_from,
    precedence: demand.precedence(),
    rank: ranks(demand, demand.due_vips),
    now: demand.now,
    counts_lateness: true,
    has_early_guests: false,
  }
}

// Everyone's wait counts, but no promised guest may do worse than in `promises`.
pub fn Goal.everyone(demand: Demand, promises: Matching) -> Goal {
  early = demand.arrivals.filter(party => {
    due = demand.due[party] else return true
    demand.waits_from[party] < due
  })

  Goal {
    parties: positions.up_to(demand.due.size),
    helped: early,
    deadline: demand.deadlines(promises),
    waits_from: demand.waits_from,
    precedence: demand.precedence(),
    rank: ranks(demand, demand.vips),
    now: demand.now,
    counts_lateness: false,
    has_early_guests: true,
  }
}

// Each promised party waits from now until its room is ready, and does no worse than in `promises`.
pub fn Goal.all_waiting(demand: Demand, promises: Matching) -> Goal {
  Goal {
    ..Goal.promises(demand),
    deadline: demand.deadlines(promises),
    waits_from: demand.due.map(_ => demand.now),
    counts_lateness: false,
  }
}

// Everyone's room counts, but only the waits past a promise. Each promised party keeps a room, and
// is on time if it is in `before`.
pub fn Goal.most_rooms(demand: Demand, before: Matching) -> Goal {
  deadline: List<Int?> = List.filled_by(demand.due.size, party => {
    due = try demand.due[party]
    if (try before.ready_at(party)) <= due { due } else { any_time }
  })

  Goal {
    parties: positions.up_to(demand.due.size),
    helped: demand.arrivals.filter(
      party => demand.due[party] is none or deadline[party] == any_time
    ),
    deadline,
    waits_from: demand.due.map(due => due else far_off),
    // No late guest waits longer just to change who has a room.
    precedence: demand.due.map(_ => 0),
    rank: ranks(demand, demand.due_vips),
    now: demand.now,
    counts_lateness: true,
    has_early_guests: true,
    may_delay: true,
  }
}

// Returns what it costs for a party's room to be ready at this time, or never.
pub fn Goal.cost(self, party: Size, ready_at: Int?) -> Cost {
  is_missed =
    @deadline[party] is some(deadline) and not (ready_at is some(time) and time <= deadline)
  missed_deadlines = if is_missed { 1 } else { 0 }
  if ready_at is some(time) {
    minutes = @minutes(party, time)
    Cost { missed_deadlines, vip_minutes: if @rank[party] is :vip { minutes } else { 0 }, minutes }
  } else if @rank[party] is :after_vips {
    Cost { missed_deadlines, roomless: 1, passed_over: @precedence[party] }
  } else {
    Cost { missed_deadlines, roomless: 1, precedence: @precedence[party] }
  }
}

// A room that was inspected in the past is ready now, but isn't late if that kept the promise.
fn Goal.minutes(self, party: Size, ready_at: Int) -> Int {
  from = @waits_from[party]
  if ready_at >= @now { return max(ready_at - from, 0) }
  if @counts_lateness and ready_at <= from { 0 } else { max(@now - from, 0) }
}

pub fn Goal.total_cost(self, matching: Matching) -> Cost {
  claim counts_misses(self, @parties, matching, result.missed_deadlines)

  var total = Cost {}
  for party in @parties { total = total.plus(@cost(party, matching.ready_at(party))) }

  total
}

// The count is zero exactly when all these parties have rooms by their deadlines.
pub spec fn counts_misses(goal: Goal, parties: [Size], matching: Matching, count: Int) -> Bool {
  count >= 0 and (count == 0) == every party in parties { is_in_time(goal, matching, party) }
}

pub spec fn is_in_time(goal: Goal, matching: Matching, party: Size) -> Bool {
  some(some(deadline)) = goal.deadline.get(party) else return true
  matching.held.get(party) is some(some(offer)) and offer.ready_at <= deadline
}
