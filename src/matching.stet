// Pairs parties with rooms, and moves them about to make space for one another.

// The deadline of a party that can wait as long as it has to.
pub const any_time = Int.max_value()

// A room, and when it passes inspection. That may be in the past, which only matters to a promise.
// For all else the room is ready now.
pub data Offer { room: Size, ready_at: Int }

// Returns when a room has to be ready, to do as well by a promise as one that's ready at this time.
// Of the ready rooms that miss it, none is later than another.
pub fn no_worse_by(due: Int, ready_at: Int, now: Int) -> Int {
  if ready_at <= due { due } else { max(ready_at, now) }
}

// Parties with the same needs form a group, and each group has one list of offers. The rooms that
// are ready come first, in any order, and then the rest, earliest first.
// A party that has a room never loses it, except for another that's ready by its deadline.
pub type Matching {
  pub readonly group_of: List<Size>,
  pub readonly offers: List<List<Offer>>,
  pub readonly held: List<Offer?>,   // for each party
  pub readonly deadline: List<Int>,  // for each party
  pub readonly holder: List<Size?>,  // for each room
  pub readonly now: Int,
}
  claim @held.size == @group_of.size and @deadline.size == @group_of.size
  claim every party in 0..@held.size {
    if @held[party] is some(offer) {
      offer.room < @holder.size
        and @holder[offer.room] == party
        and is_open_to(@offers, @group_of[party], offer)
        and offer.ready_at <= @deadline[party]
    }
  }
  claim every room in 0..@holder.size {
    if @holder[room] is some(party) { party < @held.size and @held[party]?.room == room }
  }

spec fn is_open_to(offers: [List<Offer>], group: Size, offer: Offer) -> Bool {
  group < offers.size and offers[group].has(offer)
}

pub spec fn nobody_loses(before: [Offer?], after: [Offer?]) -> Bool {
  after.size == before.size
    and every party in 0..before.size { before[party] is none or after[party] is not none }
}

data Move { party: Size, offer: Offer }

// A way to make space: the move into `free_room` frees another room, and so on back to the party
// that asked.
data Chain { move_into: List<Move?>, free_room: Size }

pub fn Matching.new(
  take group_of: List<Size>,
  take offers: List<List<Offer>>,
  room_count: Size,
  now: Int,
) -> Matching {
  party_count = group_of.size
  Matching {
    group_of,
    offers,
    held: List.filled(party_count, none),
    deadline: List.filled(party_count, any_time),
    holder: List.filled(room_count, none),
    now,
  }
}

// Adds rooms that suit every group, and are ready later than all the others.
pub fn Matching.add_rooms(edit self, count: Size, ready_at: Int) {
  added = List.filled_by(count, index => Offer { room: @holder.size + index, ready_at })
  @offers = @offers.map(offers => offers + added)
  @holder.grow_by(count, none)
}

// Gives a party that has no room one of its offers that nobody holds.
pub fn Matching.give(edit self, party: Size, offer: Offer) {
  require @held[party] is none and @holder[offer.room] is none
  require @offers[@group_of[party]].has(offer) and offer.ready_at <= @deadline[party]

  @held[party] = offer
  @holder[offer.room] = party
}

// From now on, the party's room is ready by this time, or no later than the one that it has.
pub fn Matching.protect(edit self, party: Size, time: Int) {
  offer = @held[party] else return
  @deadline[party] = min(@deadline[party], no_worse_by(time, offer.ready_at, @now))
}

// Gives the party a room that's ready by `time`, if the others can be moved to make space. Another
// party accepts a room that's no later than its own, or is ready by both `patience(other)` and its
// deadline. Returns false, and changes nothing, if there's no way.
pub fn Matching.place(edit self, party: Size, time: Int, patience: pure fn(Size) -> Int) -> Bool {
  claim nobody_loses(old @held, @held)

  chain = @find_chain(party, time, patience) else return false
  _ = @release(party)
  var room = chain.free_room
  loop {
    invariant room < @holder.size and @holder[room] is none
    invariant every other in 0..@held.size {
      other == party or (old @held)[other] is none or @held[other] is not none
    }

    move = chain.move_into[room] else panic("each room in a chain has a move")
    freed = @release(move.party)
    @held[move.party] = move.offer
    @holder[room] = move.party
    room = freed else return true
  }
}

// Returns the room that the party had.
fn Matching.release(edit self, party: Size) -> Size? {
  offer = try @held[party]
  @held[party] = none
  @holder[offer.room] = none
  offer.room
}

spec fn Matching.are_allowed(self, move_into: [Move?], asker: Size) -> Bool {
  every room in 0..move_into.size {
    if move_into[room] is some(move) {
      move.offer.room == room
        and move.party < @group_of.size
        and is_open_to(@offers, @group_of[move.party], move.offer)
        and move.offer.ready_at <= @deadline[move.party]
        and (move.party == asker or @held[move.party] is not none)
    }
  }
}

// A breadth-first search for an augmenting path, so as few parties as possible are moved.
fn Matching.find_chain(self, party: Size, time: Int, patience: pure fn(Size) -> Int) -> Chain? {
  claim if result is some(chain) {
    @are_allowed(chain.move_into, party)
      and chain.free_room < @holder.size
      and (@holder[chain.free_room] else party) == party
  }

  var move_into: List<Move?> = List.filled(@holder.size, none)
  var movers: List<Size> = [party], next = 0
  var tried = List.filled(@offers.size, Tried())
  while movers.get(next) is some(mover) {
    invariant @are_allowed(move_into, party)
    invariant every other in movers {
      other == party or other < @held.size and @held[other] is not none
    }

    next += 1
    limit = if mover == party { time } else { max(patience(mover), @available_at(mover) else time) }
    latest = min(limit, @deadline[mover])
    group = @group_of[mover]
    (from, to) = tried[group].extend_to(latest, @offers[group], @now)
    for offer in @offers[group][from..to] {
      if offer.ready_at > latest or move_into[offer.room] is not none { continue }
      move_into[offer.room] = Move { party: mover, offer }
      if @holder[offer.room] is some(other) and other != party {
        movers.push(other)
      } else {
        return Chain { move_into, free_room: offer.room }
      }
    }
  }

  none
}

// Returns when the party's room passes inspection, or none if it has no room.
pub fn Matching.ready_at(self, party: Size) -> Int? { @held[party]?.ready_at }

// Returns how soon the party can have its room, which is never before now.
pub fn Matching.available_at(self, party: Size) -> Int? { max(try @ready_at(party), @now) }

// How far a search has got through a group's offers. An offer that one party has tried needn't be
// tried by the rest of its group.
pub type Tried { count: Size, until: Int }

pub fn Tried.new() -> Tried { Tried { count: 0, until: Int.min_value() } }

// Returns the positions to look at, for the offers that are ready by this time and haven't been
// tried. For a time in the past that's every ready room, so the caller has to test each.
pub fn Tried.extend_to(edit self, time: Int, offers: [Offer], now: Int) -> (Size, Size) {
  if time <= @until { return (0, 0) }
  (from, to) = (@count, offers.partition_point(offer => offer.ready_at <= max(time, now)))
  @until = time
  if time >= now { @count = to }
  (from, to)
}
