// Finds changes to the lists that are free. One is if it shortens someone's wait or lateness,
// leaves no party worse off, and redirects nobody who wasn't redirected already.
//
// Sharing out the rooms is too slow to do for every change. So that's only done for those that
// bring a room forward for someone who could use it, and leave enough rooms in time for everyone
// else.
import ./bottlenecks { Bottleneck, Change, Need }
import ./days { Day }
import ./drafts { Draft }
import ./exhaustive
import ./goals { Goal }
import ./matching { Offer, any_time, no_worse_by }

// Up to this limit, no move of one room is a free change.
const max_parties = 50

// A large hotel can have thousands of free moves that are much alike, so the best of this many will
// do.
const enough_moves = 50

// Keeps the best of the lists that it's shown, of those that are a free change from `start`.
type Search {
  day: read Day,
  start: read Draft,
  goal: Goal,
  offers: List<List<Offer>>,      // for each attendant: the rooms that their list makes ready
  limits: List<Int?>,             // for each party that has a room: the latest that's no worse
  hopes: List<Need>,              // what each party that could do better would need for that
  wanted_by: List<Int?>,          // for each room: the time that could let one of them gain
  bottlenecks: List<Bottleneck>,  // around each party whose room is on a list
  best: Draft? = none,
  found: Int = 0,
}

// Returns the free change that gains the most, of all lists in a small hotel and of all moves of
// one room in a larger one.
pub fn best(day: Day, start: Draft) -> Draft? {
  claim if result is some(better) { better.is_valid(day) }

  is_small = exhaustive.is_small(day)
  if not is_small and start.matching.held.size > max_parties { return none }

  var search = Search(day, start)
  if is_small { search.try_all_lists() } else { search.try_all_moves() }
  Draft(day, search.goal, (try search.best).lists)
}

fn Search.new(day: Day, start: Draft) -> Search {
  parties = day.demand.arrivals
  var search = Search {
    day,
    start,
    goal: Goal.comparing(day),
    offers: day.housekeeping.offers_by_attendant(start.lists),
    limits: List.filled_by(
      parties.size,
      party => limit(day, party, try start.matching.ready_at(party)),
    ),
    hopes: parties.filter_map(party => hope(day, party, start.matching.ready_at(party))),
    wanted_by: List.filled(start.schedule.ready_at.size, none),
    bottlenecks: [],
  }

  for need in search.with_those_in_the_way(search.hopes) {
    for room in day.demand.suitable[day.demand.group_of[need.party]] {
      if start.schedule.ready_at[room] is some(time) and time <= need.by { continue }
      search.wanted_by[room] = max(search.wanted_by[room] else need.by, need.by)
    }
  }

  for room in start.lists.flat_map(list => list) {
    party = start.matching.holder[room] else continue
    needs = search.with_those_in_the_way([search.need_of(party)])
    search.bottlenecks.push(Bottleneck(day, needs, start))
  }

  search
}

// Returns the latest time for the party's room that's no worse than this one.
fn limit(day: Day, party: Size, ready_at: Int) -> Int {
  same_wait = max(ready_at, max(day.demand.waits_from[party], day.demand.now))
  due = day.demand.due[party] else return same_wait
  min(same_wait, no_worse_by(due, ready_at, day.demand.now))
}

// Returns the latest time that's better, or none if the party neither waits nor is late.
fn hope(day: Day, party: Size, ready_at: Int?) -> Need? {
  time = ready_at else return Need { party, by: any_time }
  due = day.demand.due[party] else any_time
  if time > day.demand.now and time > min(day.demand.waits_from[party], due) {
    return Need { party, by: time - 1 }
  }

  if time > due { Need { party, by: due } } else { none }
}

fn Search.need_of(self, party: Size) -> Need {
  Need { party, by: @limits[party] else panic("the party holds a room") }
}

// Adds the parties whose rooms would meet these needs, and then those whose rooms would meet
// theirs.
fn Search.with_those_in_the_way(self, first: [Need]) -> List<Need> {
  matching = @start.matching
  var needs = copy first, next = 0
  var is_added = List.filled(@limits.size, false)
  while needs.get(next) is some(need) {
    next += 1
    for offer in matching.offers[matching.group_of[need.party]] {
      holder = matching.holder[offer.room] else continue
      if offer.ready_at > need.by or replace(edit is_added[holder], true) { continue }
      needs.push_unique(@need_of(holder))
    }
  }

  needs
}

fn Search.helps(self, change: Change) -> Bool {
  change.after.any(offer => @wanted_by[offer.room] is some(time) and offer.ready_at <= time)
}

// If this is false, the two changes together aren't free, nor with any of their rooms later.
fn Search.may_be_free(self, one: Change, other: Change = Change {}) -> Bool {
  (@helps(one) or @helps(other))
    and @bottlenecks.all(tight => tight.is_cleared_by(tight.relief(one) + tight.relief(other)))
}

fn Search.try_all_lists(edit self) {
  day = @day
  var change = Change { before: exhaustive.hoped_for(day, @start.lists, []) }
  exhaustive.explore(day, (lists, undecided) => {
    change.after = exhaustive.hoped_for(day, lists, undecided)
    if not @may_be_free(change) { return false }
    if undecided.is_empty() { @consider(lists) }
    true
  })
}

// A room that's put into a list can bring others forward too, around a break or by pushing one off.
// So even a room that nobody wants is tried.
fn Search.try_all_moves(edit self) {
  (housekeeping, lists) = (@day.housekeeping, @start.lists)
  last_wanted = @wanted_by.filter_map(time => time).max() else return
  for room in housekeeping.waiting_rooms() {
    if @found >= enough_moves { return }

    var rest = copy lists, release = Change {}
    donor = lists.find_where(list => list.has(room))
    if donor is some(from) {
      if lists[from][..@day.fixed_count(from, lists[from])].has(room) { continue }
      rest[from].retain(other => other != room)
      release = Change { before: copy @offers[from], after: housekeeping.offers(from, rest[from]) }
      if @may_be_free(release) { @consider(rest) }
    }

    // Unless it helps to take the room off its list, it has to go in before it's too late to help.
    goes_anywhere = @helps(release)
    for attendant, list in rest {
      if donor == attendant {
        @try_putting_in(rest, room, attendant, list.size, Change {})
      } else {
        last = @offers[attendant].count(offer => goes_anywhere or offer.ready_at < last_wanted)
        @try_putting_in(rest, room, attendant, last, release)
      }
    }
  }
}

// Tries the room at each position in the attendant's list, up to `last`. `release` is what taking
// it off someone else's list has changed.
fn Search.try_putting_in(
  edit self,
  lists: [List<Size>],
  room: Size,
  attendant: Size,
  last: Size,
  release: Change,
) {
  (housekeeping, list) = (@day.housekeeping, lists[attendant])
  var change = Change { before: copy @offers[attendant] }
  for position in @day.fixed_count(attendant, @start.lists[attendant])..=last {
    longer = list[..position] + [room] + list[position..]
    change.after = housekeeping.offers(attendant, longer)
    if not change.after.any(offer => offer.room == room) { continue }
    if not @may_be_free(change, release) { continue }

    var moved = copy lists
    moved[attendant] = longer
    @consider(moved)
  }
}

fn Search.consider(edit self, lists: [List<Size>]) {
  for attendant, list in lists {
    if not @start.redirected[attendant] and @day.redirects(attendant, list) { return }
  }

  draft = Draft(@day, @goal, lists)
  if not @is_free(draft) { return }
  @found += 1
  if @best is not some(best) or @gain(draft) > @gain(best) { @best = draft }
}

fn Search.is_free(self, draft: Draft) -> Bool {
  for attendant, is_redirected in draft.redirected {
    if is_redirected and not @start.redirected[attendant] { return false }
  }

  for party, latest in @limits {
    if latest is some(by) and not is_met(draft, Need { party, by }) { return false }
  }

  @hopes.any(need => is_met(draft, need))
}

fn is_met(draft: Draft, need: Need) -> Bool {
  draft.matching.ready_at(need.party) is some(time) and time <= need.by
}

fn Search.gain(self, draft: Draft) -> (Int, Int, Int, Int) {
  held = draft.matching.held
  tally = @day.tally(held)
  (tally.kept, tally.housed, @day.minutes_saved(held, @start.matching.held), -draft.redirections())
}
