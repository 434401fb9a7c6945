// Chooses which promises to miss, so that as many promised parties as possible still have rooms.
//
// A contender is a party whose promise is missed in some way of keeping the most promises, and a
// contested room is one that would keep a contender's promise. The most promises are kept exactly
// when each contested room keeps a contender's, and all the other parties are on time in the other
// rooms. (This is the Dulmage-Mendelsohn decomposition.) No move here breaks that.
import ./allocation { Demand }
import ./matching { Matching, Offer, Tried, any_time }

// A winner is a contender whose promise it's been decided to keep.
type Role = safe | contender | winner

// Returns when a room has to be ready for a party to take it, or none if the party may not.
table latest(role: Role, is_contested: Bool, due: Int) -> Int? {
  :safe                 | false | _ => due
  :contender or :winner | true  | _ => due
  :contender            | false | _ => any_time
  _                     | _     | _ => none
}

type Contest {
  demand: read Demand,
  offers: [List<Offer>],     // for each group
  held: List<Offer?>,        // for each party
  role: List<Role>,          // for each party
  holder: List<Size?>,       // for each room
  is_contested: List<Bool>,  // for each room
}

// Takes a matching that keeps the most promises. Returns the due times of the promises to keep
// instead, or none if no other choice would give more of the promised parties rooms.
pub fn better_choice(demand: Demand, matching: Matching) -> List<Int?>? {
  roomless = demand.promised.filter(party => matching.held[party] is none)
  if roomless.is_empty() { return none }

  var contest = Contest(demand, matching), is_better = false
  for party in roomless {
    if contest.reseat(party) { is_better = true }
  }

  if not is_better { return none }

  // With that many rooms given, the earlier promise wins.
  for party in demand.promised {
    if contest.role[party] is not :contender { continue }
    contest.role[party] = :winner
    if not contest.is_kept(party) and not contest.reseat(party) { contest.role[party] = :contender }
  }

  List.filled_by(demand.due.size, party => if contest.is_kept(party) {
    demand.due[party]
  } else {
    none
  })
}

// Takes a matching that keeps the most promises. It misses as many as there are more contenders
// than contested rooms.
pub fn contenders(demand: Demand, matching: Matching) -> List<Size> {
  role = Contest(demand, matching).role
  demand.promised.filter(party => role[party] is :contender)
}

fn Contest.new(demand: Demand, matching: Matching) -> Contest {
  var contest = Contest {
    demand,
    offers: matching.offers,
    held: matching.held,
    role: List.filled(matching.held.size, Role.safe),
    holder: matching.holder,
    is_contested: List.filled(matching.holder.size, false),
  }

  var unvisited = demand.promised.filter(party => not contest.is_kept(party))
  var tried = List.filled(matching.offers.size, Tried())
  while unvisited.pop() is some(party) {
    contest.role[party] = :contender
    (group, due) = (demand.group_of[party], demand.due_of(party))
    (from, to) = tried[group].extend_to(due, matching.offers[group], demand.now)
    for offer in matching.offers[group][from..to] {
      if offer.ready_at > due { continue }
      if replace(edit contest.is_contested[offer.room], true) { continue }
      unvisited.push(matching.holder[offer.room] else panic("it could keep one more promise"))
    }
  }

  contest
}

fn Contest.is_kept(self, party: Size) -> Bool {
  @held[party] is some(offer) and offer.ready_at <= @demand.due_of(party)
}

// Finds the party a room that its role allows, by a breadth-first search for others to move along.
// A winner may leave a contender with no room, so long as the number with rooms stays the same.
// Returns false, and changes nothing, if there's no way.
fn Contest.reseat(edit self, party: Size) -> Bool {
  var movers: List<Size> = [party], next = 0, may_evict = @role[party] is :winner
  var successor: List<Size?> = List.filled(@held.size, none)  // who'd take each party's place
  var tried = List.filled(@offers.size, [Tried(); 2])
  while movers.get(next) is some(mover) {
    next += 1
    group = @demand.group_of[mover]
    for kind, is_contested in [true, false] {
      time = latest(@role[mover], is_contested, @demand.due_of(mover)) else continue
      (from, to) = tried[group][kind].extend_to(time, @offers[group], @demand.now)
      for offer in @offers[group][from..to] {
        if offer.ready_at > time or @is_contested[offer.room] != is_contested { continue }
        other = @holder[offer.room] else party
        if other == party {
          @shift(mover, offer, successor)
          return true
        }

        if successor[other] is none {
          successor[other] = mover
          movers.push(other)
        }
      }
    }

    if may_evict and @role[mover] is :contender {
      if @held[party] is none {
        @shift(mover, none, successor)
        return true
      }

      // The mover can only go without if someone else gets a room.
      may_evict = false
      for other in @demand.promised.filter(other => @held[other] is none) {
        successor[other] = mover
        movers.push(other)
      }
    }
  }

  false
}

// Gives the last party of a chain its new place, and each place that's left to the successor.
fn Contest.shift(edit self, last: Size, new_place: Offer?, successor: [Size?]) {
  var mover = last, place = new_place
  loop {
    if @held[mover] is some(left) and @holder[left.room] == mover { @holder[left.room] = none }
    if place is some(offer) { @holder[offer.room] = mover }
    place = replace(edit @held[mover], place)
    mover = successor[mover] else return
  }
}
