// Turns lists of rooms into timed rounds that stay within each attendant's limits and shift, with
// their breaks in place.
//
// Rooms and attendants are known by their positions in the Hotel, and times are minutes after
// midnight.
import ./hotel { Attendant, Break, Floor, Hotel, Room }
import ./matching { Offer }
import ./positions
import ./rules

pub data Stop { room: Size, start: Int, finish: Int }

// A break as it's taken. It's late if it begins after its `latest`.
pub data Rest { start: Int, finish: Int, is_late: Bool }

// What one attendant does after the room that they're in. The work includes that room.
pub data Round {
  stops: List<Stop>,
  breaks: List<Rest> = [],  // for each of the attendant's breaks
  work_minutes: Int,
  floor_changes: Int,
}

// A round for each attendant, and for each room the time when it passes inspection, which may be in
// the past. That is none for a room that nobody will clean, or that can't be had today.
pub data Schedule { rounds: List<Round>, ready_at: List<Int?> }

// An attendant partway through a round.
pub data Progress {
  time: Int,
  floor: Floor,
  work_minutes: Int,
  floor_changes: Int,
  breaks_taken: Size,
}

pub fn Progress.new(hotel: Hotel, attendant: Attendant) -> Progress {
  busy_minutes = attendant.unfinished?.minutes_left else 0
  Progress {
    time: max(Int(hotel.now) + busy_minutes, Int(attendant.starts else hotel.now)),
    floor: attendant.floor,
    work_minutes: busy_minutes,
    floor_changes: 0,
    breaks_taken: 0,
  }
}

// Cleans a room next, after any breaks that come before it. Returns none, and changes nothing, if
// the room needs no cleaning or would take the attendant past a limit or the end of their shift.
pub inline fn Progress.clean(edit self, hotel: Hotel, attendant: Attendant, index: Size) -> Stop? {
  room = hotel.rooms[index]
  empty_at = try cleanable_from(hotel, room)
  changes = if room.floor == @floor { 0 } else { 1 }
  travel_minutes = changes * hotel.policy.floor_change_minutes
  work_minutes = @work_minutes + travel_minutes + room.cleaning_minutes
  if work_minutes > attendant.work_minutes_left { return none }
  if @floor_changes + changes > attendant.floor_changes_left { return none }

  (start, breaks_taken) = @start_around_breaks(attendant, room, travel_minutes, empty_at)
  if attendant.ends is some(ends) and start + room.cleaning_minutes > Int(ends) { return none }

  self = Progress {
    time: start + room.cleaning_minutes,
    floor: room.floor,
    work_minutes,
    floor_changes: @floor_changes + changes,
    breaks_taken,
  }

  Stop { room: index, start, finish: @time }
}

// Returns when the next room is started, and how many breaks have been taken by then.
fn Progress.start_around_breaks(
  self,
  attendant: Attendant,
  room: Room,
  travel_minutes: Int,
  empty_at: Int,
) -> (Int, Size) {
  claim result.1 >= @breaks_taken
  claim result.0
    == max(back_from(attendant, @breaks_taken, result.1, @time) + travel_minutes, empty_at)
  claim if attendant.breaks.get(result.1) is some(next) {
    result.0 + room.cleaning_minutes <= rules.latest_start(next)
  }

  var start = max(@time + travel_minutes, empty_at), free_at = @time, taken = @breaks_taken
  while attendant.breaks.get(taken) is some(next) {
    back_at = Rest(next, free_at).finish
    start_after = max(back_at + travel_minutes, empty_at)

    // A break waits if it would delay the room, and can still begin in time afterwards.
    if start_after > start and start + room.cleaning_minutes <= next.begins_by() { break }
    start = start_after
    free_at = back_at
    taken += 1
  }

  (start, taken)
}

fn Rest.new(asked: Break, free_at: Int) -> Rest {
  start = max(free_at, Int(asked.earliest))
  Rest { start, finish: start + asked.minutes, is_late: start > asked.begins_by() }
}

// When an attendant is free again, if they take their breaks `first..last` from this time on.
spec fn back_from(attendant: Attendant, first: Int, last: Int, time: Int) -> Int {
  claim result >= time

  if last <= first { return time }
  asked = attendant.breaks.get(last - 1) else return time
  max(back_from(attendant, first, last - 1, time), Int(asked.earliest)) + asked.minutes
}

// The breaks so far keep the rules, and the attendant is free for the next at this time. That's
// soon enough for it, unless they've had no time for a room.
spec fn is_rested(hotel: Hotel, attendant: Attendant, breaks: [Rest], time: Int) -> Bool {
  rules.are_whole_breaks(hotel, attendant, breaks)
    and time >= rules.first_free(hotel, attendant)
    and (every rest in breaks { rest.finish <= time })
    and if rules.has_consistent_breaks(attendant) {
      rules.delays_no_break(hotel, attendant, breaks)
        and (attendant.breaks.get(breaks.size) is not some(next)
          or time <= rules.latest_start(next)
          or breaks.is_empty() and time == rules.first_free(hotel, attendant)
          or breaks.last() is some(last) and last.is_late and time == last.finish)
    }
}

// Takes the attendant's next breaks from this time on, until `count` have been taken.
fn take_breaks(attendant: Attendant, from: Int, count: Size, edit breaks: List<Rest>) {
  require breaks.size <= count
  spec first = (old breaks).size
  claim breaks.size == count and breaks[..first] == old breaks
  claim every index in first..count { breaks[index].start >= from }
  claim every hotel: Hotel {
    if is_rested(hotel, attendant, old breaks, from) {
      is_rested(hotel, attendant, breaks, back_from(attendant, first, count, from))
    }
  }

  var free_at = from
  while breaks.size < count {
    invariant free_at == back_from(attendant, first, breaks.size, from)

    rest = Rest(attendant.breaks[breaks.size], free_at)
    free_at = rest.finish
    breaks.push(rest)
  }
}

// Returns when an attendant can first go into a room, or none if it needs no cleaning.
pub fn cleanable_from(hotel: Hotel, room: Room) -> Int? {
  match room.state {
    :dirty => Int(hotel.now)
    :departing(at) if at > hotel.now => Int(at)
    // An overdue guest is expected to stay as long again.
    :departing(at) => Int(hotel.now) + max(Int(hotel.now) - Int(at), hotel.policy.overstay_minutes)
    :ready | :inspected(_) | :cleaned(_) | :unavailable => none
  }
}

// Returns when a room is ready, if its cleaning is finished at this time.
pub fn after_inspection(hotel: Hotel, finish: Int) -> Int {
  finish + hotel.policy.inspection_minutes
}

// Returns when a room passes inspection if nobody starts on another, or none if it won't.
fn ready_unaided(hotel: Hotel, room: Room) -> Int? {
  claim result == rules.unaided_time(hotel, room)

  now = Int(hotel.now)
  match room.state {
    :ready => now
    :inspected(at) => Int(at)
    // However overdue its inspection is, the room isn't ready yet.
    :cleaned(at) => max(after_inspection(hotel, Int(at)), now + 1)
    :dirty | :departing(_) => {
      cleaner = try hotel.attendants.first_where(attendant => is_in(attendant, room))
      after_inspection(hotel, now + (try cleaner.unfinished).minutes_left)
    }
    :unavailable => none
  }
}

fn is_in(attendant: Attendant, room: Room) -> Bool {
  attendant.unfinished is some(unfinished) and unfinished.room == room.number
}

// The part of a schedule that no list can change. It's worked out once, since a search lays out
// thousands of lists.
pub type Housekeeping { pub readonly hotel: Hotel, pub readonly unaided: List<Int?> }
  claim rules.is_honest(@hotel, @unaided) and covers_unfinished(@hotel, @unaided)
  claim every room in 0..@unaided.size {
    @unaided[room] == rules.unaided_time(@hotel, @hotel.rooms[room])
  }

// Each unfinished room already has a time, which is what keeps it off every list.
spec fn covers_unfinished(hotel: Hotel, ready_at: [Int?]) -> Bool {
  ready_at.size == hotel.rooms.size and every room in 0..ready_at.size {
    if ready_at[room] is none and hotel.rooms[room].state is :dirty | :departing(_) {
      not rules.is_unfinished(hotel, hotel.rooms[room])
    }
  }
}

pub fn Housekeeping.new(take hotel: Hotel) -> Housekeeping {
  unaided = hotel.rooms.map(room => ready_unaided(hotel, room))
  Housekeeping { hotel, unaided }
}

// Returns whether a room has to be on a list if it's to be ready today.
pub fn Housekeeping.needs_attendant(self, room: Size) -> Bool {
  @unaided[room] is none and cleanable_from(@hotel, @hotel.rooms[room]) is not none
}

pub fn Housekeeping.waiting_rooms(self) -> List<Size> {
  positions.up_to(@unaided.size).filter(room => @needs_attendant(room))
}

// No list makes a waiting room ready sooner than this.
pub fn Housekeeping.soonest(self, index: Size) -> Offer {
  room = @hotel.rooms[index]
  start = cleanable_from(@hotel, room) else panic("the room is waiting to be cleaned")
  Offer { room: index, ready_at: after_inspection(@hotel, start + room.cleaning_minutes) }
}

// Returns the waiting rooms that one attendant's list makes ready, less any that don't fit.
pub fn Housekeeping.offers(self, attendant: Size, list: [Size]) -> List<Offer> {
  @offers_after(attendant, 0, list)
}

pub fn Housekeeping.offers_by_attendant(self, lists: [List<Size>]) -> List<List<Offer>> {
  List.filled_by(lists.size, attendant => @offers(attendant, lists[attendant]))
}

// Does the job of `offers` as if the attendant had no breaks. Adding rooms to the list can't do
// better for the ones that it has. It can do better than `offers`, since another room may get a
// change of floor done before a break, or have the break taken while the attendant would wait
// anyway.
pub fn Housekeeping.offers_at_best(self, attendant: Size, list: [Size]) -> List<Offer> {
  @offers_after(attendant, @hotel.attendants[attendant].breaks.size, list)
}

fn Housekeeping.offers_after(
  self,
  attendant: Size,
  breaks_taken: Size,
  list: [Size],
) -> List<Offer> {
  var progress = Progress { ..Progress(@hotel, @hotel.attendants[attendant]), breaks_taken }
  var offers = List<Offer>()
  offers.reserve(list.size)
  for room in list {
    stop = progress.clean(@hotel, @hotel.attendants[attendant], room) else continue
    offers.push(Offer { room, ready_at: after_inspection(@hotel, stop.finish) })
  }

  offers
}

// Could a room be ready sooner after some of these others than before them? Only if one of them
// gets the change to its floor done before a break.
pub fn Housekeeping.may_gain_after(self, attendant: Size, room: Size, others: [Size]) -> Bool {
  floor = @hotel.rooms[room].floor
  not @hotel.attendants[attendant].breaks.is_empty()
    and others.any(other => other != room and @hotel.rooms[other].floor == floor)
}

// Times a list of rooms for each attendant. Any lists will do, since a room is passed over if it
// needs no cleaning, if someone else has it, or if it doesn't fit their limits or shift.
pub fn Housekeeping.lay_out(self, lists: [List<Size>]) -> Schedule {
  require lists.size == @hotel.attendants.size
  claim rules.are_fair_rounds(@hotel, result.rounds)
  claim rules.is_honest(@hotel, result.ready_at)
  claim rules.cleans_rooms_once(result.rounds)
  claim are_ready_times(@hotel, result.rounds, result.ready_at)

  var rounds = List<Round>(), ready_at = @unaided
  for index, attendant in @hotel.attendants {
    rounds.push(walk(@hotel, attendant, lists[index], edit ready_at))
  }

  Schedule { rounds, ready_at }
}

// The times are exactly those that follow from the rounds.
pub spec fn are_ready_times(hotel: Hotel, rounds: [Round], ready_at: [Int?]) -> Bool {
  ready_at.size == hotel.rooms.size
    and (every round in rounds { are_noted(hotel, round.stops, ready_at) })
    and every room in 0..ready_at.size {
      unaided = rules.unaided_time(hotel, hotel.rooms[room])
      is_visited = any round in rounds { rules.visits(round.stops, room) }
      if is_visited { unaided is none } else { ready_at[room] == unaided }
    }
}

// Each stop's room is ready once it has been inspected.
spec fn are_noted(hotel: Hotel, stops: [Stop], ready_at: [Int?]) -> Bool {
  every stop in stops {
    stop.room < ready_at.size
      and ready_at[stop.room] is some(time)
      and time == stop.finish + hotel.policy.inspection_minutes
  }
}

// The stops are of rooms that had no time, and no other room's time has changed.
spec fn adds_only(stops: [Stop], before: [Int?], after: [Int?]) -> Bool {
  after.size == before.size and every room in 0..before.size {
    if rules.visits(stops, room) { before[room] is none } else { after[room] == before[room] }
  }
}

fn walk(hotel: Hotel, attendant: Attendant, list: [Size], edit ready_at: List<Int?>) -> Round {
  proved require rules.is_honest(hotel, ready_at) and covers_unfinished(hotel, ready_at)
  claim rules.is_honest(hotel, ready_at) and covers_unfinished(hotel, ready_at)
  claim rules.is_fair_round(hotel, attendant, result) and rules.has_no_repeats(result.stops)
  claim are_noted(hotel, result.stops, ready_at) and adds_only(result.stops, old ready_at, ready_at)

  var progress = Progress(hotel, attendant), stops = List<Stop>(), breaks = List<Rest>()
  for room in list {
    // Each stop follows from where and when the one before it ended.
    invariant rules.can_be_walked(hotel, attendant, stops)
    invariant are_noted(hotel, stops, ready_at) and adds_only(stops, old ready_at, ready_at)
    invariant every stop in stops { stop.finish <= progress.time }
    invariant progress.floor == rules.floor_after(hotel, attendant, stops)
    invariant progress.floor_changes == rules.floor_changes(hotel, attendant, stops)
    invariant progress.work_minutes == rules.workload(hotel, attendant, stops)
    invariant progress.breaks_taken == breaks.size
    invariant is_rested(hotel, attendant, breaks, progress.time)

    if ready_at[room] is not none { continue }
    free_at = progress.time
    stop = progress.clean(hotel, attendant, room) else continue
    take_breaks(attendant, free_at, progress.breaks_taken, edit breaks)
    ready_at[room] = after_inspection(hotel, stop.finish)
    stops.push(stop)
  }

  take_breaks(attendant, progress.time, attendant.breaks.size, edit breaks)
  Round {
    stops,
    breaks,
    work_minutes: progress.work_minutes,
    floor_changes: progress.floor_changes,
  }
}

// Returns the rooms of each attendant's round.
pub fn lists_of(rounds: [Round]) -> List<List<Size>> {
  claim are_lists_of(rounds, result)

  rounds.map(round => round.stops.map(stop => stop.room))
}

pub spec fn are_lists_of(rounds: [Round], lists: [List<Size>]) -> Bool {
  lists.size == rounds.size
    and every index in 0..lists.size { lists[index] == rules.rooms_of(rounds[index]) }
}

pub fn Schedule.lists(self) -> List<List<Size>> { lists_of(@rounds) }

// Returns the lists that the attendants already have, less what `lay_out` passes over.
pub fn Housekeeping.standing_lists(self) -> List<List<Size>> {
  lists = @hotel.attendants.map(attendant => {
    attendant.list.map(number => @hotel.find_room(number) else panic("the hotel was validated"))
  })

  @lay_out(lists).lists()
}

// Returns the rooms that need cleaning and are on nobody's round.
pub fn Housekeeping.left_dirty(self, schedule: Schedule) -> List<Size> {
  claim if are_ready_times(@hotel, schedule.rounds, schedule.ready_at) {
    rules.are_left_dirty(@hotel, schedule.rounds, result)
  }

  var rooms = List<Size>()
  for room, ready_at in schedule.ready_at {
    if ready_at is none and @needs_attendant(room) { rooms.push(room) }
  }

  rooms
}
