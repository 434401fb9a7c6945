// Suggests changes to the lists that might get one party a room sooner.
//
// A full Draft is too slow to make for every change, so each is estimated as if the other parties
// kept their rooms. A wrong estimate can cost a good plan, but can't break a rule.
import ./drafts { Cost, Day, Draft, Goal }
import ./rounds { Progress }

// A draft, and what a move may do to it.
pub data Scope { day: read Day, goal: read Goal, draft: read Draft, may_redirect: Bool }

// A room that could be cleaned for a party.
data Lead {
  room: Size,
  party: Size,
  donor: Size?,  // the attendant whose list it's on now
  cost: Cost,    // of taking it from them
}

// A list that a room could be put into, without the rooms that nobody is waiting for. `spare_time`
// puts those back later.
data Base {
  attendant: Size,
  rooms: List<Size>,
  fixed: Size,  // how many rooms at its front have to stay there
  cost: Cost,   // of redirecting the attendant
}

// Ties go to the move that changes floors less, and then to the one that wastes less time.
data Estimate { cost: Cost, floor_changes: Int, minutes_added: Int, ready_at: Int }

Estimate is Ordered

pub data Move { room: Size, attendant: Size, list: List<Size>, estimate: Estimate }

// Returns up to `count` moves that help the party, best first.
pub fn Scope.best_moves(self, party: Size, count: Size) -> List<Move> {
  leads = @leads(party)
  var best = List<Move>()
  for base in @bases() {
    for lead in leads {
      @each_insertion(base, lead, (list, estimate) => {
        rank = best.partition_point(move => move.estimate <= estimate)
        if rank == count { return }
        best.insert(rank, Move { room: lead.room, attendant: base.attendant, list, estimate })
        best.truncate(count)
      })
    }
  }

  best
}

// Returns the draft's lists with the move made.
pub fn Scope.lists_after(self, move: Move) -> List<List<Size>> {
  var lists = copy @draft.lists
  for edit list in lists { list.retain(room => room != move.room) }
  lists[move.attendant] = move.list
  lists
}

// Returns the rooms that suit the party and that nobody else has.
fn Scope.leads(self, party: Size) -> List<Lead> {
  var leads = List<Lead>()
  for room in @day.demand.suitable[@day.demand.group_of[party]] {
    if not @day.housekeeping.needs_attendant(room) { continue }
    if (@draft.matching.holder[room] else party) != party { continue }
    donor = @draft.lists.find_where(list => list.has(room))
    is_standing = donor is some(attendant) and @day.standing[attendant].has(room)
    cost = if is_standing and donor is some(attendant) {
      @redirect_cost(attendant) else continue
    } else {
      Cost {}
    }

    leads.push(Lead { room, party, donor, cost })
  }

  leads
}

// Returns none if the attendant may not be redirected.
fn Scope.redirect_cost(self, attendant: Size) -> Cost? {
  if @draft.redirected[attendant] { return Cost {} }
  if not @may_redirect { return none }
  Cost { minutes: @day.housekeeping.hotel.policy.redirect_minutes }
}

fn Scope.bases(self) -> List<Base> {
  var bases = List<Base>()
  for attendant, list in @draft.lists {
    if not @draft.redirected[attendant] {
      fixed = @day.standing[attendant].size
      bases.push(Base {
        attendant,
        rooms: list[..fixed] + @wanted(list[fixed..]),
        fixed,
        cost: Cost {},
      })

      if fixed == 0 { continue }
    }

    cost = @redirect_cost(attendant) else continue
    bases.push(Base { attendant, rooms: @wanted(list), fixed: 0, cost })
  }

  bases
}

fn Scope.wanted(self, rooms: [Size]) -> List<Size> {
  rooms.filter(room => @draft.matching.holder[room] is not none)
}

// Visits each place in the list where the room would help its party.
fn Scope.each_insertion(self, base: Base, lead: Lead, visit: fn([Size], Estimate)) {
  if base.rooms[..base.fixed].has(lead.room) { return }
  hotel = @day.housekeeping.hotel
  attendant = hotel.attendants[base.attendant]
  rooms = base.rooms.filter(room => room != lead.room)
  var before = Progress(hotel, attendant), cost_before = base.cost
  if lead.donor != base.attendant { cost_before = cost_before.plus(lead.cost) }

  for position in 0..=rooms.size {
    var after = copy before
    if position >= base.fixed and after.clean(hotel, attendant, lead.room) is some(stop) {
      ready_at = stop.finish + hotel.policy.inspection_minutes
      gain = @change(lead.party, ready_at)
      if gain >= Cost {} { return }

      minutes_added = after.time - before.time
      var cost = cost_before.plus(gain)
      for room in rooms[position..] { cost = cost.plus(@clean(edit after, base, room, lead.party)) }
      floor_changes = after.floor_changes - @draft.schedule.rounds[base.attendant].floor_changes
      visit(rooms[..position] + [lead.room] + rooms[position..], Estimate {
        cost,
        floor_changes,
        minutes_added,
        ready_at,
      })
    }

    if rooms.get(position) is some(room) {
      cost_before = cost_before.plus(@clean(edit before, base, room, lead.party))
    }
  }
}

// Cleans a room next, and returns what its new time costs whoever is waiting for it.
fn Scope.clean(self, edit progress: Progress, base: Base, room: Size, leaving: Size) -> Cost {
  hotel = @day.housekeeping.hotel
  stop = progress.clean(hotel, hotel.attendants[base.attendant], room)
  holder = @draft.matching.holder[room] else return Cost {}
  if holder == leaving { return Cost {} }
  @change(holder, stop.map(made => made.finish + hotel.policy.inspection_minutes))
}

fn Scope.change(self, party: Size, ready_at: Int?) -> Cost {
  @goal.cost(party, ready_at).minus(@goal.cost(party, @draft.matching.ready_at(party)))
}
