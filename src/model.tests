// A slow, plain model of a hotel, written from NOTES.md. It shares no code with the planner, so
// that a slip there can't change what the planner is compared with.
import ./fixtures
import ./hotel { Attendant, Break, Hotel, Party, Room }
import ./planner { Answer, Plan }

pub fn indexes(count: Size) -> List<Size> { List.filled_by(count, index => index) }

pub fn lists_of(made: Plan) -> List<List<Size>> {
  made.rounds.map(round => round.stops.map(stop => stop.room))
}

// Returns the rooms that need cleaning, and that no attendant is in.
pub fn waiting_rooms(hotel: Hotel) -> List<Size> {
  indexes(hotel.rooms.size).filter(index => {
    room = hotel.rooms[index]
    room.state is :dirty | :departing(_)
      and not hotel.attendants.any(attendant => attendant.unfinished?.room == room.number)
  })
}

// Returns when each room passes inspection, if the attendants follow these lists of waiting rooms.
// They pass over a room that's past their limits, or that they'd finish after they go home.
pub fn ready_times(hotel: Hotel, lists: [List<Size>]) -> List<Int?> {
  (now, policy) = (Int(hotel.now), hotel.policy)
  var ready_at: List<Int?> = hotel.rooms.map(room => match room.state {
    :ready => now
    :inspected(at) => Int(at)
    :cleaned(at) => max(Int(at) + policy.inspection_minutes, now + 1)
    else => none
  })

  for index, attendant in hotel.attendants {
    if attendant.unfinished is some(unfinished) {
      inside = hotel.rooms.find_where(room => room.number == unfinished.room) else panic("no room")
      ready_at[inside] = now + unfinished.minutes_left + policy.inspection_minutes
    }

    for (room, finish) in follow(hotel, attendant, lists[index]).finishes {
      ready_at[room] = finish + policy.inspection_minutes
    }
  }

  ready_at
}

// When each room that an attendant cleans is finished, and when each of their breaks begins.
pub data Timetable { finishes: List<(Size, Int)> = [], break_starts: List<Int> = [] }

pub fn follow(hotel: Hotel, attendant: Attendant, list: [Size]) -> Timetable {
  busy = attendant.unfinished?.minutes_left else 0
  var clock = Int(max(attendant.starts else hotel.now, hotel.now)) + busy, floor = attendant.floor
  var work_left = attendant.work_minutes_left - busy
  var changes_left = Int(attendant.floor_changes_left), made = Timetable {}
  for next in list {
    room = hotel.rooms[next]
    (changes, travel) = if room.floor == floor {
      (0, 0)
    } else {
      (1, Int(hotel.policy.floor_change_minutes))
    }

    if changes > changes_left or travel + room.cleaning_minutes > work_left { continue }

    // Tries the room after none of the breaks that are left, after one, and so on.
    left = attendant.breaks[made.break_starts.size..]
    (starts, free) = in_a_row(left, clock)
    finishes = free.map(time => finish_time(hotel, room, time + travel))
    count = indexes(left.size).first_where(index => {
      finishes[index] <= Int(left[index].latest else left[index].earliest)
        and finishes[index + 1] != finishes[index]
    }) else left.size

    if attendant.ends is some(ends) and finishes[count] > Int(ends) { continue }
    changes_left -= changes
    work_left -= travel + room.cleaning_minutes
    floor = room.floor
    clock = finishes[count]
    made.finishes.push((next, clock))
    made.break_starts.extend(starts[..count])
  }

  made.break_starts += in_a_row(attendant.breaks[made.break_starts.size..], clock).0
  made
}

// Takes breaks one after another. Returns when each begins, and when the attendant is free before
// the first and after each.
fn in_a_row(breaks: [Break], from: Int) -> (List<Int>, List<Int>) {
  var starts = List<Int>(), free: List<Int> = [from]
  for index, one in breaks {
    starts.push(max(free[index], Int(one.earliest)))
    free.push(starts[index] + one.minutes)
  }

  (starts, free)
}

// Returns when a room is finished, if an attendant is at its door at this time.
fn finish_time(hotel: Hotel, room: Room, at_door: Int) -> Int {
  var clock = at_door
  now = Int(hotel.now)
  if room.state is :departing(at) {
    clock = max(clock, Int(at))
    if Int(at) <= now {
      clock = max(clock, max(2 * now - Int(at), now + hotel.policy.overstay_minutes))
    }
  }

  clock + room.cleaning_minutes
}

// Returns whether each list is a redirection. A room that needs no cleaning, or is past the
// attendant's limits or shift, doesn't count as part of the list that they had.
pub fn redirected(hotel: Hotel, lists: [List<Size>]) -> List<Bool> {
  waiting = waiting_rooms(hotel)
  given = hotel.attendants.map(attendant => {
    attendant.list.filter_map(
      number => waiting.first_where(room => hotel.rooms[room].number == number)
    )
  })

  ready_at = ready_times(hotel, given)
  indexes(lists.size).map(attendant => {
    had = given[attendant].filter(room => ready_at[room] is not none)
    lists[attendant].first_items(had.size) != had
  })
}

// Returns when the room has to be ready if the party's promise is to be kept.
pub fn due(hotel: Hotel, party: Party) -> Int? {
  promised = try party.promised
  if party.is_here and party.arrival > promised { return Int(party.arrival) }
  if not party.is_here and hotel.now > promised { return Int(hotel.now) }
  Int(promised)
}

pub fn is_kept(hotel: Hotel, party: Party, answer: Answer) -> Bool {
  inspected_at(hotel, answer) is some(at) and due(hotel, party) is some(time) and at <= time
}

// Returns when the room in the answer passes inspection, which may be in the past.
fn inspected_at(hotel: Hotel, answer: Answer) -> Int? {
  :placed(stay) = answer else return none
  if hotel.rooms[stay.room].state is :inspected(at) { Int(at) } else { stay.ready_at }
}

pub fn promises_kept(hotel: Hotel, made: Plan) -> Int {
  indexes(hotel.parties.size)
    .count(party => is_kept(hotel, hotel.parties[party], made.answers[party]))
}

pub fn will_do(room: Room, party: Party) -> Bool {
  (party.room else room.number) == room.number and party.needs.all(need => room.features.has(need))
}

// Returns the most parties that can have different rooms, each by its time in `latest`. A party
// that has no such time isn't counted.
pub fn most_served(hotel: Hotel, ready_at: [Int?], latest: [Int?]) -> Int {
  options = List.filled_by(hotel.parties.size, party => {
    indexes(ready_at.size).filter(room => {
      ready_at[room] is some(time)
        and latest[party] is some(limit)
        and time <= limit
        and will_do(hotel.rooms[room], hotel.parties[party])
    })
  })

  var holder = Map<Size, Size>()
  for party in 0..options.size {
    var seen = Set<Size>()
    _ = seat(party, options, edit holder, edit seen)
  }

  holder.size
}

// Finds the party one of its options, moving others to another of theirs.
pub fn seat(
  party: Size,
  options: [List<Size>],
  edit holder: Map<Size, Size>,
  edit seen: Set<Size>,
) -> Bool {
  for room in options[party] {
    if seen.has(room) { continue }
    seen.add(room)
    if holder.get(room) is some(other) and not seat(other, options, edit holder, edit seen) {
      continue
    }

    holder[room] = party
    return true
  }

  false
}

// Returns the most promises that can be kept with these lists.
pub fn most_kept(hotel: Hotel, lists: [List<Size>]) -> Int {
  most_served(hotel, ready_times(hotel, lists), hotel.parties.map(party => due(hotel, party)))
}

pub fn told_times(hotel: Hotel, made: Plan) -> List<Int?> {
  made.answers.map(answer => inspected_at(hotel, answer))
}

// Returns how long each party could wait, if each promise that these ready times keep is still
// kept.
fn patience(hotel: Hotel, told: [Int?]) -> List<Int?> {
  indexes(told.size).map(party => {
    time = due(hotel, hotel.parties[party]) else return Int.max_value()
    if told[party] is some(ready_at) and ready_at <= time { time } else { Int.max_value() }
  })
}

// Returns the most parties that can have rooms with these lists, if each promise that these ready
// times keep is still kept.
pub fn most_housed(hotel: Hotel, lists: [List<Size>], told: [Int?]) -> Int {
  most_served(hotel, ready_times(hotel, lists), patience(hotel, told))
}

// Could all these parties have rooms with these lists, and the same promises be kept as in `told`?
pub fn can_house(hotel: Hotel, lists: [List<Size>], told: [Int?], parties: [Size]) -> Bool {
  var latest = patience(hotel, told)
  for party, edit time in latest {
    if not parties.has(party) { time = none }
  }

  most_served(hotel, ready_times(hotel, lists), latest) == parties.size
}

// Returns every way to move the room to any place on any list.
pub fn with_room_moved(lists: [List<Size>], room: Size) -> List<List<List<Size>>> {
  without = lists.map(list => list.filter(other => other != room))
  var ways = List<List<List<Size>>>()
  for attendant, list in without {
    for position in 0..=list.size {
      var moved = copy without
      moved[attendant].insert(position, room)
      ways.push(moved)
    }
  }

  ways
}

// Returns every set of lists that has each waiting room anywhere in it, or leaves it out.
pub fn all_lists(hotel: Hotel) -> List<List<List<Size>>> {
  var ways: List<List<List<Size>>> = [hotel.attendants.map(_ => List<Size>())]
  for room in waiting_rooms(hotel) { ways += ways.flat_map(lists => with_room_moved(lists, room)) }

  ways
}

test "the model tries every order, and moves a party over to keep another's promise" {
  rooms = [fixtures.room("101", :dirty, ["view"]), fixtures.room("201", :dirty)]
  parties = [fixtures.promised("any", "13:15"), fixtures.promised("view", "12:40", ["view"])]
  hotel = fixtures.at_noon(rooms, parties, [fixtures.attendant("Ana", 1)])
  expect all_lists(hotel) == [[[]], [[0]], [[1]], [[1, 0]], [[0, 1]]]
  expect all_lists(hotel).map(lists => most_kept(hotel, lists)) == [0, 1, 1, 1, 2]
}
