// A set of cleaning lists, timed, with its rooms shared out and scored for a goal.
import ./allocation
import ./costs { Cost }
import ./days { Day }
import ./goals { Goal, counts_misses }
import ./matching { Matching }
import ./rounds { Schedule }
import ./rules

pub data Draft {
  lists: List<List<Size>>,
  schedule: Schedule,
  matching: Matching,
  guest_cost: Cost,
  redirected: List<Bool>,  // for each attendant
}

pub fn Draft.housed(self) -> Int { @matching.held.count(offer => offer is not none) }

pub fn Draft.redirections(self) -> Int { @redirected.count(is_redirected => is_redirected) }

spec fn is_feasible(day: Day, schedule: Schedule, matching: Matching) -> Bool {
  hotel = day.housekeeping.hotel
  rules.are_fair_rounds(hotel, schedule.rounds)
    and rules.cleans_rooms_once(schedule.rounds)
    and rounds.are_ready_times(hotel, schedule.rounds, schedule.ready_at)
    and rules.is_honest(hotel, schedule.ready_at)
    and day.demand.made(matching, schedule.ready_at)
}

// The draft can be carried out, and its lists and redirections agree with its rounds.
pub spec fn Draft.is_valid(self, day: Day) -> Bool {
  is_feasible(day, @schedule, @matching)
    and rounds.are_lists_of(@schedule.rounds, @lists)
    and rules.flags_redirections(day.standing, @schedule.rounds, @redirected)
}

// The draft is valid, and its cost says truly whether it meets this goal's deadlines.
pub spec fn Draft.is_sound(self, day: Day, goal: Goal) -> Bool {
  @is_valid(day) and counts_misses(goal, goal.parties, @matching, @guest_cost.missed_deadlines)
}

// Any lists will do, so nothing that the search proposes can break a rule.
pub fn Draft.new(day: Day, goal: Goal, proposed: [List<Size>]) -> Draft {
  claim result.is_sound(day, goal)

  schedule = day.housekeeping.lay_out(proposed)
  Draft.complete(day, goal, schedule, day.demand.serve_promises(schedule.ready_at))
}

// Makes a draft from a schedule whose promises have been served.
pub fn Draft.complete(
  day: Day,
  goal: Goal,
  take schedule: Schedule,
  take matching: Matching,
) -> Draft {
  claim if is_feasible(day, old schedule, old matching) { result.is_sound(day, goal) }
  claim if goal.sharing is :without_delay {
    allocation.spares_all(
      day.demand.due,
      (old matching).now,
      (old matching).held,
      result.matching.held,
    )
  }

  match goal.sharing {
    :promises_only => {}
    :without_delay => day.demand.serve_arrivals(edit matching)
    :with_delay => matching = day.demand.serve_most(matching, schedule.ready_at)
  }

  guest_cost = goal.total_cost(matching)
  lists = schedule.lists()
  redirected = List.filled_by(lists.size, attendant => day.redirects(attendant, lists[attendant]))
  Draft { lists, schedule, matching, guest_cost, redirected }
}
