// Keeps one more promise, or houses one more party, by a chain of changes, none of which would pay
// by itself.
//
// A party is served if it has a room by its deadline. One that isn't is given a room in time. That
// may take the room from another party, or push another's room off a list. That party is then given
// a room in the same way, and so on, until nobody is displaced.
import ./days { Day }
import ./drafts { Draft }
import ./openings { Opening }
import ./rounds { Progress, after_inspection }

// A chain so far. It serves as many parties as the draft did, and `party` is next to need a room.
data Chain {
  party: Size,
  lists: List<List<Size>>,
  holder: List<Size?>,    // for each room: the party that it serves
  touched: List<Size>,    // the attendants whose lists or deadlines have changed
  dropped: Size? = none,  // the party's room, if that was pushed off a list
}

// A breadth-first search. It stays quick by displacing a room's party only once in each way.
type Search {
  day: read Day,
  deadlines: [Int?],  // for each party, or none if it doesn't count
  chains: Deque<Chain>,
  was_taken: List<Bool>,    // for each room
  was_dropped: List<Bool>,  // for each room
  tried_by: List<Int>,      // for each room: the latest deadline that it's been fitted in for
}

// Returns lists that serve one more of the queue, and all that the draft serves, or none if it
// finds none.
pub fn lists_serving_more(
  day: Day,
  draft: Draft,
  deadlines: [Int?],
  queue: [Size],
) -> List<List<Size>>? {
  holder = draft.matching.holder.map(party => if is_served(draft, deadlines, try party) {
    party
  } else {
    none
  })

  var search = Search {
    day,
    deadlines,
    chains: Deque(),
    was_taken: List.filled(holder.size, false),
    was_dropped: List.filled(holder.size, false),
    tried_by: List.filled(holder.size, 0),
  }

  for party in queue {
    if is_served(draft, deadlines, party) { continue }
    search.chains.push_back(Chain { party, lists: draft.lists, holder, touched: [] })
  }

  while search.chains.pop_front() is some(chain) {
    if search.extend(chain) is some(lists) { return lists }
  }

  none
}

fn is_served(draft: Draft, deadlines: [Int?], party: Size) -> Bool {
  draft.matching.ready_at(party) is some(time) and deadlines[party] is some(due) and time <= due
}

fn Search.deadline(self, party: Size) -> Int {
  @deadlines[party] else panic("only a party that counts is in a chain")
}

// Queues each way to give the chain's party a room. Returns the lists of one that displaces nobody.
fn Search.extend(edit self, chain: Chain) -> List<List<Size>>? {
  due = @deadline(chain.party)
  ready_at = @day.housekeeping.lay_out(chain.lists).ready_at
  var too_late = List<Size>()
  for room in @day.demand.suitable[@day.demand.group_of[chain.party]] {
    if ready_at[room] is some(time) and time <= due {
      if @give(chain, room, chain.lists, none) { return chain.lists }
    } else if @day.housekeeping.needs_attendant(room) {
      too_late.push(room)
    }
  }

  untried = too_late.filter(room => room == chain.dropped or @tried_by[room] < due)
  for room in untried { @tried_by[room] = max(@tried_by[room], due) }

  for (opening, dropped) in @openings(chain) {
    for room in if chain.touched.has(opening.attendant) { too_late } else { untried } {
      if dropped is some(lost) and @was_dropped[lost] { break }
      if chain.holder[room] is not none and (dropped is not none or @was_taken[room]) { continue }

      list = @fit(chain, opening, room) else continue
      var lists = chain.lists.map(rooms => rooms.filter(other => other != room))
      lists[opening.attendant] = list
      if not @serves_the_others(chain, lists, room) { continue }
      if @give(chain, room, lists, dropped) { return lists }
    }
  }

  none
}

// Around a break, taking a room off a list can delay the rest. Returns whether they all still fit,
// and those other than `given` are in time for their parties.
fn Search.serves_the_others(self, chain: Chain, lists: [List<Size>], given: Size) -> Bool {
  for attendant, list in lists {
    if list == chain.lists[attendant] { continue }
    offers = @day.housekeeping.offers(attendant, list)
    if offers.size < list.size { return false }
    for offer in offers {
      party = chain.holder[offer.room] else continue
      if offer.room != given and offer.ready_at > @deadline(party) { return false }
    }
  }

  true
}

// Gives the chain's party a room that these lists make ready in time. Returns true if that
// displaces nobody, and otherwise queues whoever it does.
fn Search.give(edit self, chain: Chain, room: Size, lists: [List<Size>], dropped: Size?) -> Bool {
  lost = dropped else room
  party = chain.holder[lost] else return true
  edit was_lost = if dropped is none { @was_taken } else { @was_dropped }
  if replace(edit was_lost[lost], true) { return false }

  var next = Chain {
    party,
    lists: copy lists,
    holder: chain.holder,
    touched: chain.touched,
    dropped,
  }

  next.holder[lost] = none
  next.holder[room] = chain.party
  for attendant, list in lists {
    if list.has(room) or list != chain.lists[attendant] { next.touched.push_unique(attendant) }
  }

  @chains.push_back(next)
  false
}

// Returns each opening, with any party's room that has been dropped from it to make space. Those
// that redirect nobody come first, and those that drop a room last.
fn Search.openings(self, chain: Chain) -> List<(Opening, Size?)> {
  var free = List<(Opening, Size?)>(), redirecting = List<(Opening, Size?)>()
  var dropping = List<(Opening, Size?)>()
  for attendant, list in chain.lists {
    opening = Opening.free(@day, attendant, list, chain.holder)
    unfixed = opening.unfixed(chain.holder)
    for dropped in unfixed.rooms {
      if not @was_dropped[dropped] { dropping.push((unfixed.without(dropped), dropped)) }
    }

    free.push((opening, none))
    if unfixed.redirects { redirecting.push((unfixed, none)) }
  }

  free + redirecting + dropping
}

// Returns the opening's list with the room in it for the chain's party, and everyone on it still
// served.
fn Search.fit(self, chain: Chain, opening: Opening, room: Size) -> List<Size>? {
  if opening.is_fixed(room) { return none }
  hotel = @day.housekeeping.hotel
  var before = Progress(hotel, hotel.attendants[opening.attendant])
  for position in 0..=opening.rooms.size {
    if position > 0 and opening.rooms[position - 1] != room {
      _ = @clean(edit before, opening, opening.rooms[position - 1], none)
    }

    if position < opening.fixed { continue }

    var after = copy before
    if not @clean(edit after, opening, room, chain.party) {
      later = opening.rooms[position..]
      if @day.housekeeping.may_gain_after(opening.attendant, room, later) { continue }
      return none
    }

    var is_in_time = true
    for other in opening.rooms[position..] {
      is_in_time =
        is_in_time and (other == room or @clean(edit after, opening, other, chain.holder[other]))
    }

    if is_in_time { return opening.with_room(room, position) }
  }

  none
}

// Cleans a room next. Returns whether it fits in the limits, and is in time for its party if any.
fn Search.clean(self, edit progress: Progress, opening: Opening, room: Size, party: Size?) -> Bool {
  hotel = @day.housekeeping.hotel
  stop = progress.clean(hotel, hotel.attendants[opening.attendant], room) else return false
  party is not some(waiting) or after_inspection(hotel, stop.finish) <= @deadline(waiting)
}
