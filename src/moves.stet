// Suggests changes to the lists that might get one party a room sooner.
//
// A full Draft is too slow to make for every change, so each is estimated as if the other parties
// kept their rooms. A wrong estimate can cost a good plan, but can't break a rule.
import ./costs { Cost }
import ./days { Day }
import ./drafts { Draft }
import ./goals { Goal }
import ./openings { Opening }
import ./rounds { Progress, after_inspection }

// A draft, and what a move may do to it.
pub data Scope { day: read Day, goal: read Goal, draft: read Draft, may_redirect: Bool }

// A party to clean a room for, and what others would gain if it gave up the room that it has.
data Taker { party: Size, relief: Cost }

// A room that could be cleaned for a party.
data Lead {
  room: Size,
  taker: Taker,
  donor: Size?,  // the attendant whose list it's on now
  cost: Cost,    // of taking it from them
}

// Ties go to the move that changes floors less, and then to the one that wastes less time.
data Estimate { cost: Cost, floor_changes: Int, minutes_added: Int, ready_at: Int }

Estimate is Ordered

pub data Move { room: Size, attendant: Size, list: List<Size>, estimate: Estimate }

// Returns up to `count` moves that help the party, best first.
pub fn Scope.best_moves(self, party: Size, count: Size) -> List<Move> {
  if not @could_gain(party) { return [] }

  leads = @leads(party)
  var best = List<Move>()
  for opening in @openings() {
    for lead in leads {
      @each_insertion(opening, lead, (position, estimate) => {
        if best.size == count and best.last() is some(worst) and worst.estimate <= estimate {
          return
        }

        list = opening.with_room(lead.room, position)
        rank = best.partition_point(move => move.estimate <= estimate)
        best.insert(rank, Move { room: lead.room, attendant: opening.attendant, list, estimate })
        best.truncate(count)
      })
    }
  }

  best
}

// A party that has a ready room can only gain by another that was inspected in time for it.
fn Scope.could_gain(self, party: Size) -> Bool {
  matching = @draft.matching
  cost = @goal.cost(party, matching.ready_at(party))
  if matching.available_at(party) != matching.now { return cost != Cost {} }
  cost.missed_deadlines > 0
    and @goal.deadline[party] is some(deadline)
    and matching.offers[matching.group_of[party]].any(offer => offer.ready_at <= deadline)
}

// Returns the draft's lists with the move made.
pub fn Scope.lists_after(self, move: Move) -> List<List<Size>> {
  var lists = copy @draft.lists
  for edit list in lists { list.retain(room => room != move.room) }
  lists[move.attendant] = move.list
  lists
}

// Returns the rooms that could be cleaned for the party, or for someone who is in its way.
fn Scope.leads(self, party: Size) -> List<Lead> {
  var leads = List<Lead>()
  for taker in @takers(party) {
    for room in @day.demand.suitable[@day.demand.group_of[taker.party]] {
      if not @day.housekeeping.needs_attendant(room) { continue }
      if @draft.matching.holder[room] is some(holder)
          and not (taker.party == party and @may_take_over(party, holder)) {
        continue
      }

      donor = @draft.lists.find_where(list => list.has(room))
      is_redirection = donor is some(attendant)
        and not @draft.redirected[attendant]
        and @day.standing[attendant].has(room)
      if is_redirection and not @may_redirect { continue }
      leads.push(Lead { room, taker, donor, cost: @price(is_redirection) })
    }
  }

  leads
}

// If a room were ready sooner, a VIP would have it ahead of the guest who has it now.
fn Scope.may_take_over(self, party: Size, holder: Size) -> Bool {
  holder == party or @goal.rank[party] is :vip and @goal.rank[holder] is not :vip
}

// Returns the party, and then those whose rooms it could have if they had others, directly or along
// a chain. They'd all take the same rooms, so one from each group is enough: the one that's in the
// least hurry.
fn Scope.takers(self, party: Size) -> List<Taker> {
  matching = @draft.matching
  var takers: List<Taker> = [Taker { party, relief: Cost {} }], next = 0
  var is_seen = List.filled(matching.offers.size, false)
  is_seen[matching.group_of[party]] = true
  while takers.get(next) is some(taker) {
    next += 1
    var blockers = List<Taker>()
    for offer in matching.offers[matching.group_of[taker.party]] {
      relief = taker.relief.plus(@change(taker.party, offer.ready_at))
      if relief >= Cost {} {
        // The ready rooms aren't in the order that they were inspected.
        if offer.ready_at > matching.now { break } else { continue }
      }

      if matching.holder[offer.room] is some(holder) and not is_seen[matching.group_of[holder]] {
        blockers.push(Taker { party: holder, relief })
      }
    }

    blockers.sort_by(blocker => (blocker.relief.missed_deadlines, -@goal.waits_from[blocker.party]))
    for blocker in blockers {
      if not replace(edit is_seen[matching.group_of[blocker.party]], true) { takers.push(blocker) }
    }
  }

  takers
}

fn Scope.price(self, is_redirection: Bool) -> Cost {
  Cost { minutes: if is_redirection { @day.redirect_minutes() } else { 0 } }
}

fn Scope.openings(self) -> List<Opening> {
  var openings = List<Opening>()
  for attendant, list in @draft.lists {
    openings.push(Opening.free(@day, attendant, list, @draft.matching.holder))
    if @may_redirect and openings.last() is some(free) and free.fixed > 0 {
      openings.push(free.unfixed(@draft.matching.holder))
    }
  }

  openings
}

// Visits each position in the list where the room would help. Once it doesn't fit or doesn't help,
// it won't any later, unless a break is in the way.
fn Scope.each_insertion(self, opening: Opening, lead: Lead, visit: fn(Size, Estimate)) {
  hotel = @day.housekeeping.hotel
  attendant = hotel.attendants[opening.attendant]
  is_own = lead.donor == opening.attendant
  if is_own and opening.is_fixed(lead.room) { return }
  var before = Progress(hotel, attendant)
  var cost_before = @price(opening.redirects)
  if not is_own { cost_before = cost_before.plus(lead.cost) }

  for position in 0..=opening.rooms.size {
    if position > 0 {
      if opening.rooms[position - 1] == lead.room { continue }
      cost_before =
        cost_before.plus(@clean(edit before, opening, opening.rooms[position - 1], lead))
    }

    if position < opening.fixed { continue }
    var after = copy before
    may_go_on =
      @day.housekeeping.may_gain_after(opening.attendant, lead.room, opening.rooms[position..])
    stop = after.clean(hotel, attendant, lead.room) else {
      if may_go_on { continue } else { return }
    }

    ready_at = after_inspection(hotel, stop.finish)
    gain = lead.taker.relief.plus(@change(lead.taker.party, ready_at))
    if gain >= Cost {} {
      if may_go_on { continue } else { return }
    }

    minutes_added = after.time - before.time
    var cost = cost_before.plus(gain)
    for room in opening.rooms[position..] {
      if room != lead.room { cost = cost.plus(@clean(edit after, opening, room, lead)) }
    }

    floor_changes = after.floor_changes - @draft.schedule.rounds[opening.attendant].floor_changes
    visit(position, Estimate { cost, floor_changes, minutes_added, ready_at })
  }
}

// Cleans a room next, and returns what its new time costs whoever is waiting for it.
fn Scope.clean(self, edit progress: Progress, opening: Opening, room: Size, lead: Lead) -> Cost {
  hotel = @day.housekeeping.hotel
  stop = progress.clean(hotel, hotel.attendants[opening.attendant], room)
  holder = @draft.matching.holder[room] else return Cost {}
  if holder == lead.taker.party { return Cost {} }
  @change(holder, stop.map(made => after_inspection(hotel, made.finish)))
}

// Much of a search's time is spent here, often on a room whose time is the same.
inline fn Scope.change(self, party: Size, ready_at: Int?) -> Cost {
  had = @draft.matching.ready_at(party)
  if ready_at == had { Cost {} } else { @goal.cost(party, ready_at).minus(@goal.cost(party, had)) }
}
