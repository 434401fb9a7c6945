// Scores a set of cleaning lists by what they'd mean for the guests and the attendants.
import ./allocation { Demand, far_off }
import ./hotel { Hotel }
import ./matching { Matching, Offer, any_time }
import ./positions
import ./rounds { Housekeeping, Schedule }
import ./rules

// Lower is better, and each field outweighs those after it.
pub data Cost {
  missed_deadlines: Int = 0,
  roomless: Int = 0,
  precedence: Int = 0,  // of the roomless, or it would pay to leave out whoever has waited longest
  vip_minutes: Int = 0,
  passed_over: Int = 0,  // the precedence of the roomless who come after the VIPs
  minutes: Int = 0,      // everyone's, with the VIPs'
}

pub Cost is Ordered

pub fn Cost.plus(self, other: Cost) -> Cost {
  Cost {
    missed_deadlines: @missed_deadlines + other.missed_deadlines,
    roomless: @roomless + other.roomless,
    precedence: @precedence + other.precedence,
    vip_minutes: @vip_minutes + other.vip_minutes,
    passed_over: @passed_over + other.passed_over,
    minutes: @minutes + other.minutes,
  }
}

pub fn Cost.minus(self, other: Cost) -> Cost {
  Cost {
    missed_deadlines: @missed_deadlines - other.missed_deadlines,
    roomless: @roomless - other.roomless,
    precedence: @precedence - other.precedence,
    vip_minutes: @vip_minutes - other.vip_minutes,
    passed_over: @passed_over - other.passed_over,
    minutes: @minutes - other.minutes,
  }
}

pub fn Cost.without_waits(self) -> Cost { Cost { ..self, vip_minutes: 0, minutes: 0 } }

// Leaves out what only counts after the VIPs' waits.
pub fn Cost.for_vips(self) -> Cost { Cost { ..self, passed_over: 0, minutes: 0 } }

// A VIP's wait counts before anyone else's, and before whether it's one party without a promise
// that's left out or another.
pub type Rank = vip | usual | after_vips

fn ranks(demand: Demand, vips: [Size]) -> List<Rank> {
  is_vip = demand.marks(vips)
  List.filled_by(is_vip.size, party => {
    if is_vip[party] { return Rank.vip }
    if vips.is_empty() or demand.due[party] is not none { :usual } else { :after_vips }
  })
}

// Whose waits count, and by when each of them must have a room.
pub data Goal {
  parties: List<Size>,
  helped: List<Size>,     // those that the search finds moves for, in order
  deadline: List<Int?>,   // for each party in the hotel
  waits_from: List<Int>,  // for each party in the hotel
  precedence: List<Int>,  // for each party in the hotel
  rank: List<Rank>,       // for each party in the hotel
  now: Int,
  counts_lateness: Bool,  // does a wait begin when a promise falls due?
  has_early_guests: Bool,
  may_delay: Bool = false,  // may a missed promise be later still, to give another party a room?
}

// Only the promises count, and nobody is waiting until their room is due.
pub fn Goal.promises(demand: Demand) -> Goal {
  waits_from =
    List.filled_by(demand.due.size, party => demand.due[party] else demand.waits_from[party])
  Goal {
    parties: demand.promised,
    helped: demand.promised,
    deadline: demand.due,
    waits_from,
    precedence: demand.precedence(),
    rank: ranks(demand, demand.due_vips),
    now: demand.now,
    counts_lateness: true,
    has_early_guests: false,
  }
}

// Everyone's wait counts, but no promised guest may do worse than in `promises`.
pub fn Goal.everyone(demand: Demand, promises: Matching) -> Goal {
  early = demand.arrivals.filter(party => {
    due = demand.due[party] else return true
    demand.waits_from[party] < due
  })

  Goal {
    parties: positions.up_to(demand.due.size),
    helped: early,
    deadline: demand.deadlines(promises),
    waits_from: demand.waits_from,
    precedence: demand.precedence(),
    rank: ranks(demand, demand.vips),
    now: demand.now,
    counts_lateness: false,
    has_early_guests: true,
  }
}

// Each promised party waits from now until its room is ready, and does no worse than in `promises`.
pub fn Goal.all_waiting(demand: Demand, promises: Matching) -> Goal {
  Goal {
    ..Goal.promises(demand),
    deadline: demand.deadlines(promises),
    waits_from: demand.due.map(_ => demand.now),
    counts_lateness: false,
  }
}

// Everyone's room counts, but only the waits past a promise. Each promised party keeps a room, and
// is on time if it is in `before`.
pub fn Goal.most_rooms(demand: Demand, before: Matching) -> Goal {
  deadline: List<Int?> = List.filled_by(demand.due.size, party => {
    due = try demand.due[party]
    if (try before.ready_at(party)) <= due { due } else { any_time }
  })

  Goal {
    parties: positions.up_to(demand.due.size),
    helped: demand.arrivals.filter(
      party => demand.due[party] is none or deadline[party] == any_time
    ),
    deadline,
    waits_from: demand.due.map(due => due else far_off),
    // No late guest waits longer just to change who has a room.
    precedence: demand.due.map(_ => 0),
    rank: ranks(demand, demand.due_vips),
    now: demand.now,
    counts_lateness: true,
    has_early_guests: true,
    may_delay: true,
  }
}

// Returns what it costs for a party's room to be ready at this time, or never.
pub fn Goal.cost(self, party: Size, ready_at: Int?) -> Cost {
  is_missed =
    @deadline[party] is some(deadline) and not (ready_at is some(time) and time <= deadline)
  missed_deadlines = if is_missed { 1 } else { 0 }
  if ready_at is some(time) {
    minutes = @minutes(party, time)
    Cost { missed_deadlines, vip_minutes: if @rank[party] is :vip { minutes } else { 0 }, minutes }
  } else if @rank[party] is :after_vips {
    Cost { missed_deadlines, roomless: 1, passed_over: @precedence[party] }
  } else {
    Cost { missed_deadlines, roomless: 1, precedence: @precedence[party] }
  }
}

// A room that was inspected in the past is ready now, but isn't late if that kept the promise.
fn Goal.minutes(self, party: Size, ready_at: Int) -> Int {
  from = @waits_from[party]
  if ready_at >= @now { return max(ready_at - from, 0) }
  if @counts_lateness and ready_at <= from { 0 } else { max(@now - from, 0) }
}

pub fn Goal.total_cost(self, matching: Matching) -> Cost {
  claim counts_misses(self, @parties, matching, result.missed_deadlines)

  var total = Cost {}
  for party in @parties { total = total.plus(@cost(party, matching.ready_at(party))) }

  total
}

// What stays the same throughout a search.
pub type Day {
  pub readonly housekeeping: Housekeeping,
  pub readonly demand: Demand,
  pub readonly standing: List<List<Size>>,
}
  claim @demand.is_for(@housekeeping.hotel)
  claim @standing.size == @housekeeping.hotel.attendants.size

pub fn Day.new(hotel: Hotel) -> Day {
  claim result.housekeeping.hotel == hotel

  housekeeping = Housekeeping(hotel)
  Day { standing: housekeeping.standing_lists(), housekeeping, demand: Demand(hotel) }
}

pub fn Day.redirect_minutes(self) -> Int { @housekeeping.hotel.policy.redirect_minutes }

pub fn Day.standing_schedule(self) -> Schedule { @housekeeping.lay_out(@standing) }

// Adding rooms to the end of a list interrupts nobody. Any other change does.
pub fn Day.redirects(self, attendant: Size, list: [Size]) -> Bool {
  claim result == not @standing[attendant].is_prefix_of(list)

  list.first_items(@standing[attendant].size) != @standing[attendant]
}

// Returns how many rooms at the front of the list have to stay there, if changing it is to make no
// new redirection.
pub fn Day.fixed_count(self, attendant: Size, list: [Size]) -> Size {
  if @redirects(attendant, list) { 0 } else { @standing[attendant].size }
}

// Is any attendant still following a list that they had?
pub fn Day.could_redirect(self, draft: Draft) -> Bool {
  for attendant, list in @standing {
    if not list.is_empty() and not draft.redirected[attendant] { return true }
  }

  false
}

// What the guests are told.
pub data Tally { kept: Int = 0, housed: Int = 0 }

pub fn Day.tally(self, held: [Offer?]) -> Tally {
  require held.size == @demand.due.size
  claim result.kept == rules.promises_kept(@housekeeping.hotel, held)
  claim result.housed == held.count(offer => offer is not none)

  var total = Tally {}
  for index, due in @demand.due {
    invariant total.kept
      == range_list(0, index).count(one => rules.is_kept(@housekeeping.hotel, held, one))

    offer = held[index] else continue
    if due is some(time) and offer.ready_at <= time { total.kept += 1 }
    total.housed += 1
  }

  total
}

// Returns how much less the parties that have rooms in both wait for `ours` than for `theirs`. A
// guest who is past their promise counts as waiting, even if they haven't come.
pub fn Day.minutes_saved(self, ours: [Offer?], theirs: [Offer?]) -> Int {
  require ours.size == @demand.due.size and theirs.size == ours.size
  claim result == rules.minutes_saved(@housekeeping.hotel, ours, theirs)

  spec hotel = @housekeeping.hotel
  var total = 0
  for index in 0..ours.size {
    invariant total
      == range_list(0, index).sum(one => rules.minutes_saved_for(hotel, ours, theirs, one))

    (some(our_room), some(their_room)) = (ours[index], theirs[index]) else continue
    total += @minutes_waited(index, their_room) - @minutes_waited(index, our_room)
  }

  total
}

fn Day.minutes_waited(self, party: Size, offer: Offer) -> Int {
  var since = max(Int(@housekeeping.hotel.parties[party].arrival), @demand.now)
  if @demand.due[party] is some(due) and offer.ready_at > due { since = min(since, due) }
  max(max(offer.ready_at, @demand.now) - since, 0)
}

pub data Draft {
  lists: List<List<Size>>,
  schedule: Schedule,
  matching: Matching,
  guest_cost: Cost,
  redirected: List<Bool>,  // for each attendant
}

pub fn Draft.housed(self) -> Int { @matching.held.count(offer => offer is not none) }

pub fn Draft.redirections(self) -> Int { @redirected.count(is_redirected => is_redirected) }

pub spec fn Day.is_feasible(self, schedule: Schedule, matching: Matching) -> Bool {
  rules.are_fair_rounds(@housekeeping.hotel, schedule.rounds)
    and rules.cleans_rooms_once(schedule.rounds)
    and rounds.are_ready_times(@housekeeping.hotel, schedule.rounds, schedule.ready_at)
    and rules.is_honest(@housekeeping.hotel, schedule.ready_at)
    and @demand.made(matching, schedule.ready_at)
}

// The draft's lists and marks agree with its rounds.
pub spec fn Day.is_valid(self, draft: Draft) -> Bool {
  @is_feasible(draft.schedule, draft.matching)
    and rounds.are_lists_of(draft.schedule.rounds, draft.lists)
    and rules.marks_redirections(@standing, draft.schedule.rounds, draft.redirected)
}

pub spec fn Day.is_sound(self, goal: Goal, draft: Draft) -> Bool {
  @is_valid(draft)
    and counts_misses(goal, goal.parties, draft.matching, draft.guest_cost.missed_deadlines)
}

// The count is zero exactly when all these parties have rooms by their deadlines.
spec fn counts_misses(goal: Goal, parties: [Size], matching: Matching, count: Int) -> Bool {
  count >= 0 and (count == 0) == every party in parties { is_in_time(goal, matching, party) }
}

pub spec fn is_in_time(goal: Goal, matching: Matching, party: Size) -> Bool {
  some(some(deadline)) = goal.deadline.get(party) else return true
  matching.held.get(party) is some(some(offer)) and offer.ready_at <= deadline
}

// Any lists will do, so nothing that the search proposes can break a rule.
pub fn Day.draft(self, goal: Goal, proposed: [List<Size>]) -> Draft {
  claim @is_sound(goal, result)

  schedule = @housekeeping.lay_out(proposed)
  @complete(goal, schedule, @demand.serve_promises(schedule.ready_at))
}

// Makes a draft from a schedule whose promises have been served.
pub fn Day.complete(self, goal: Goal, take schedule: Schedule, take matching: Matching) -> Draft {
  claim if @is_feasible(old schedule, old matching) { @is_sound(goal, result) }
  claim if goal.has_early_guests and not goal.may_delay {
    allocation.spares_all(
      @demand.due,
      (old matching).now,
      (old matching).held,
      result.matching.held,
    )
  }

  if goal.may_delay {
    matching = @demand.serve_most(matching, schedule.ready_at)
  } else if goal.has_early_guests {
    @demand.serve_arrivals(edit matching)
  }

  guest_cost = goal.total_cost(matching)
  lists = schedule.lists()
  redirected = List.filled_by(lists.size, attendant => @redirects(attendant, lists[attendant]))
  Draft { lists, schedule, matching, guest_cost, redirected }
}

// The guests are better off in `after`. If that's only by the waits of those who aren't VIPs, they
// gain at least the price of the extra redirections.
pub spec fn is_justified(before: Draft, after: Draft, redirect_minutes: Int) -> Bool {
  (was, now) = (before.guest_cost, after.guest_cost)
  if now.missed_deadlines != was.missed_deadlines {
    return now.missed_deadlines < was.missed_deadlines
  }

  if now.roomless != was.roomless { return now.roomless < was.roomless }
  if now.precedence != was.precedence { return now.precedence < was.precedence }
  if now.vip_minutes != was.vip_minutes { return now.vip_minutes < was.vip_minutes }
  if now.passed_over != was.passed_over { return now.passed_over < was.passed_over }
  saves_price(before, after, redirect_minutes)
}

spec fn saves_price(before: Draft, after: Draft, redirect_minutes: Int) -> Bool {
  extra = after.redirected.count(is_redirected => is_redirected)
    - before.redirected.count(is_redirected => is_redirected)
  before.guest_cost.minutes - after.guest_cost.minutes >= extra * redirect_minutes
}

// The rule for interruptions: each has to be paid for with `redirect_minutes` of waiting saved,
// unless it keeps a promise or finds a party a room. None is made just to change who is left out,
// and in paying for one a VIP's minute counts the same as anyone's.
pub fn is_improvement(before: Draft, after: Draft, redirect_minutes: Int) -> Bool {
  claim if result { is_justified(before, after, redirect_minutes) }
  claim if result and after.redirections() > before.redirections() {
    after.guest_cost.missed_deadlines < before.guest_cost.missed_deadlines
      or after.guest_cost.roomless < before.guest_cost.roomless
      or saves_price(before, after, redirect_minutes)
  }

  (was, now) = (before.guest_cost, after.guest_cost)
  if (now.missed_deadlines, now.roomless) == (was.missed_deadlines, was.roomless)
      and after.redirections() > before.redirections()
      and (now.without_waits() != was.without_waits()
        or after.cost(redirect_minutes).minutes > before.cost(redirect_minutes).minutes) {
    return false
  }

  (after.cost(redirect_minutes), after.guest_cost)
    < (before.cost(redirect_minutes), before.guest_cost)
}

pub fn Draft.cost(self, redirect_minutes: Int) -> Cost {
  @guest_cost.plus(Cost { minutes: @redirections() * redirect_minutes })
}
