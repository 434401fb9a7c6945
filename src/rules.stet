// The rules of NOTES.md, as terms for claims. They read only the hotel and the answer, and share no
// code with the planner.
import ./clock { Time }
import ./hotel { Attendant, Break, Hotel, Name, Party, Room }
import ./matching { Offer }
import ./planner { Answer, Placement }
import ./rounds { Rest, Round, Stop }

// The hotel doesn't contradict itself, so it has to be given a plan.
pub spec fn is_consistent(hotel: Hotel) -> Bool {
  hotel.rooms.all_distinct(room => room.number)
    and hotel.parties.all_distinct(party => party.name)
    and hotel.attendants.all_distinct(attendant => attendant.name)
    and (every room in hotel.rooms {
      not (room.state is :cleaned(at) | :inspected(at) and at > hotel.now)
    })
    and (every party in hotel.parties {
      (not party.is_here or party.arrival <= hotel.now)
        and (party.room is not some(number) or has_room(hotel, number))
    })
    and has_consistent_lists(hotel)
    and every attendant in hotel.attendants {
      has_consistent_shift(attendant, hotel.now) and has_consistent_breaks(attendant)
    }
}

// The shift doesn't end before it starts, and has started if they're in a room.
pub spec fn has_consistent_shift(attendant: Attendant, now: Time) -> Bool {
  attendant.starts is not some(starts)
    or (attendant.ends else starts) >= starts and (attendant.unfinished is none or starts <= now)
}

pub spec fn latest_start(asked: Break) -> Int {
  if asked.latest is some(latest) { Int(latest) } else { Int(asked.earliest) }
}

// Each break has a time when it may begin. However late in that it does, it's over before the next
// may begin, and by the end of the shift.
pub spec fn has_consistent_breaks(attendant: Attendant) -> Bool {
  every index, asked in attendant.breaks {
    over_by = latest_start(asked) + asked.minutes
    Int(asked.earliest) <= latest_start(asked)
      and (attendant.breaks.get(index + 1) is not some(next) or over_by <= Int(next.earliest))
      and (attendant.ends is not some(ends) or over_by <= Int(ends))
  }
}

spec fn has_room(hotel: Hotel, number: Name) -> Bool {
  any room in hotel.rooms { room.number == number }
}

pub spec fn rooms_given_to(attendant: Attendant) -> [Name] {
  if attendant.unfinished is some(unfinished) {
    [unfinished.room] + attendant.list
  } else {
    attendant.list
  }
}

// Each attendant's rooms exist and are nobody else's. The one that they're in is dirty, and is on
// their floor.
pub spec fn has_consistent_lists(hotel: Hotel) -> Bool {
  hotel.attendants.flat_map(attendant => rooms_given_to(attendant)).all_distinct(number => number)
    and every attendant in hotel.attendants {
      (every number in attendant.list { has_room(hotel, number) })
        and if attendant.unfinished is some(unfinished) {
          hotel.rooms.first_where(room => room.number == unfinished.room) is some(room)
            and room.state is :dirty
            and room.floor == attendant.floor
        }
    }
}

pub spec fn meets_needs(room: Room, party: Party) -> Bool {
  (every need in party.needs { room.features.has(need) })
    and (party.room is none or party.room == room.number)
}

// The room has been cleaned and inspected.
spec fn is_ready(room: Room) -> Bool { room.state is :ready | :inspected(_) }

pub spec fn is_honest(hotel: Hotel, ready_at: [Int?]) -> Bool {
  ready_at.size == hotel.rooms.size and every room in 0..ready_at.size {
    if ready_at[room] is some(time) { is_honest_time(hotel, room, time) }
  }
}

// A room is said to be ready now only if it has passed inspection, and in the past only since the
// time that was given for that.
pub spec fn is_honest_time(hotel: Hotel, index: Int, time: Int) -> Bool {
  room = hotel.rooms.get(index) else return false
  match room.state {
    :inspected(at) => time == Int(at)
    :ready => time == Int(hotel.now)
    else => time > Int(hotel.now)
  }
}

pub spec fn busy_minutes(attendant: Attendant) -> Int {
  if attendant.unfinished is some(unfinished) { unfinished.minutes_left } else { 0 }
}

pub spec fn floor_after(hotel: Hotel, attendant: Attendant, stops: [Stop]) -> Int {
  last = stops.last() else return attendant.floor
  hotel.rooms.get(last.room)?.floor else attendant.floor
}

pub spec fn floor_changes(hotel: Hotel, attendant: Attendant, stops: [Stop]) -> Int {
  if stops.is_empty() { return 0 }
  before = stops[..stops.size - 1]
  is_same = floor_after(hotel, attendant, before) == floor_after(hotel, attendant, stops)
  floor_changes(hotel, attendant, before) + if is_same { 0 } else { 1 }
}

pub spec fn workload(hotel: Hotel, attendant: Attendant, stops: [Stop]) -> Int {
  busy_minutes(attendant)
    + stops.sum(stop => hotel.rooms.get(stop.room)?.cleaning_minutes else 0)
    + floor_changes(hotel, attendant, stops) * hotel.policy.floor_change_minutes
}

// An attendant whose unfinished room is already too much is given nothing.
pub spec fn is_within_limits(hotel: Hotel, attendant: Attendant, stops: [Stop]) -> Bool {
  (stops.is_empty() or workload(hotel, attendant, stops) <= attendant.work_minutes_left)
    and floor_changes(hotel, attendant, stops) <= attendant.floor_changes_left
}

pub spec fn is_unfinished(hotel: Hotel, room: Room) -> Bool {
  any attendant in hotel.attendants { attendant.unfinished?.room == room.number }
}

// The attendant finishes their own room first, and isn't sent to anyone else's.
pub spec fn leaves_unfinished_alone(hotel: Hotel, attendant: Attendant, stops: [Stop]) -> Bool {
  every stop in stops {
    stop.start >= Int(hotel.now) + busy_minutes(attendant)
      and stop.room < hotel.rooms.size
      and not is_unfinished(hotel, hotel.rooms[stop.room])
  }
}

// The room needs cleaning, and its guest has gone. One who should have left already stays as long
// again as they've overstayed, and at least `overstay_minutes`.
pub spec fn may_enter(hotel: Hotel, room: Room, time: Int) -> Bool {
  :departing(leaves) = room.state else return room.state is :dirty
  if leaves > hotel.now { return time >= Int(leaves) }
  minutes_left = time - Int(hotel.now)
  minutes_left >= Int(hotel.now) - Int(leaves) and minutes_left >= hotel.policy.overstay_minutes
}

pub spec fn free_after(hotel: Hotel, attendant: Attendant, stops: [Stop]) -> Int {
  stops.last()?.finish else (Int(hotel.now) + busy_minutes(attendant))
}

// There's time to finish the stops before this one, to get to its floor, and to clean the room.
pub spec fn can_follow(hotel: Hotel, attendant: Attendant, before: [Stop], stop: Stop) -> Bool {
  room = hotel.rooms.get(stop.room) else return false
  is_same_floor = room.floor == floor_after(hotel, attendant, before)
  travel_minutes = if is_same_floor { 0 } else { hotel.policy.floor_change_minutes }
  stop.start >= free_after(hotel, attendant, before) + travel_minutes
    and may_enter(hotel, room, stop.start)
    and stop.finish == stop.start + room.cleaning_minutes
}

pub spec fn can_be_walked(hotel: Hotel, attendant: Attendant, stops: [Stop]) -> Bool {
  every index in 0..stops.size { can_follow(hotel, attendant, stops[..index], stops[index]) }
}

// No attendant is in two rooms at once.
pub spec fn are_apart(stops: [Stop]) -> Bool {
  every later in 0..stops.size {
    every earlier in 0..later { stops[earlier].finish <= stops[later].start }
  }
}

// The attendant has come on duty, and has finished any room that they were in.
pub spec fn first_free(hotel: Hotel, attendant: Attendant) -> Int {
  max(Int(attendant.starts else hotel.now), Int(hotel.now) + busy_minutes(attendant))
}

// When the work for a stop begins, counting any change of floor.
pub spec fn sets_off(hotel: Hotel, attendant: Attendant, before: [Stop], stop: Stop) -> Int {
  is_same_floor =
    hotel.rooms.get(stop.room) is some(room) and room.floor == floor_after(hotel, attendant, before)
  stop.start - if is_same_floor { 0 } else { hotel.policy.floor_change_minutes }
}

// Work between these times is all within the shift, and none of it is during a break.
pub spec fn is_on_duty(attendant: Attendant, breaks: [Rest], from: Int, to: Int) -> Bool {
  (attendant.starts is not some(starts) or Int(starts) <= from)
    and (attendant.ends is not some(ends) or to <= Int(ends))
    and every rest in breaks { to <= rest.start or rest.finish <= from }
}

pub spec fn works_only_on_duty(
  hotel: Hotel,
  attendant: Attendant,
  stops: [Stop],
  breaks: [Rest],
) -> Bool {
  every index, stop in stops {
    is_on_duty(attendant, breaks, sets_off(hotel, attendant, stops[..index], stop), stop.finish)
  }
}

// These are the attendant's first breaks. Each is whole, and begins no sooner than it may, once
// they're free and back from the one before. It's flagged as late exactly when it is.
pub spec fn are_whole_breaks(hotel: Hotel, attendant: Attendant, breaks: [Rest]) -> Bool {
  breaks.size <= attendant.breaks.size and every index, rest in breaks {
    asked = attendant.breaks[index]
    rest.finish == rest.start + asked.minutes
      and rest.start >= Int(asked.earliest)
      and rest.start >= first_free(hotel, attendant)
      and (index == 0 or rest.start >= breaks[index - 1].finish)
      and rest.is_late == (rest.start > latest_start(asked))
  }
}

// No room makes a break late. Any late ones come first, back to back from when the attendant is
// first free.
pub spec fn delays_no_break(hotel: Hotel, attendant: Attendant, breaks: [Rest]) -> Bool {
  every index, rest in breaks {
    not rest.is_late
      or index == 0 and rest.start == first_free(hotel, attendant)
      or index > 0 and breaks[index - 1].is_late and rest.start == breaks[index - 1].finish
  }
}

// Rules 12 and 13. A hotel whose breaks aren't consistent gets no plan.
pub spec fn keeps_time_off(hotel: Hotel, attendant: Attendant, round: Round) -> Bool {
  works_only_on_duty(hotel, attendant, round.stops, round.breaks)
    and round.breaks.size == attendant.breaks.size
    and are_whole_breaks(hotel, attendant, round.breaks)
    and if has_consistent_breaks(attendant) { delays_no_break(hotel, attendant, round.breaks) }
}

pub spec fn is_fair_round(hotel: Hotel, attendant: Attendant, round: Round) -> Bool {
  is_within_limits(hotel, attendant, round.stops)
    and leaves_unfinished_alone(hotel, attendant, round.stops)
    and can_be_walked(hotel, attendant, round.stops)
    and are_apart(round.stops)
    and keeps_time_off(hotel, attendant, round)
    and round.work_minutes == workload(hotel, attendant, round.stops)
    and round.floor_changes == floor_changes(hotel, attendant, round.stops)
}

pub spec fn are_fair_rounds(hotel: Hotel, rounds: [Round]) -> Bool {
  rounds.size == hotel.attendants.size and every index in 0..rounds.size {
    is_fair_round(hotel, hotel.attendants[index], rounds[index])
  }
}

pub spec fn visits(stops: [Stop], room: Int) -> Bool {
  any stop in stops { stop.room == room }
}

pub spec fn has_no_repeats(stops: [Stop]) -> Bool {
  every later in 0..stops.size {
    every earlier in 0..later { stops[earlier].room != stops[later].room }
  }
}

// No room is on two rounds, or twice on one.
pub spec fn cleans_rooms_once(rounds: [Round]) -> Bool {
  every later in 0..rounds.size {
    has_no_repeats(rounds[later].stops) and every earlier in 0..later {
      every stop in rounds[later].stops { not visits(rounds[earlier].stops, stop.room) }
    }
  }
}

// When a room passes inspection if it's on no round, or none if it won't.
pub spec fn unaided_time(hotel: Hotel, room: Room) -> Int? {
  (now, inspection_minutes) = (Int(hotel.now), hotel.policy.inspection_minutes)
  match room.state {
    :ready => now
    :inspected(at) => Int(at)
    :cleaned(at) => max(Int(at) + inspection_minutes, now + 1)
    :dirty | :departing(_) => {
      cleaner = try hotel.attendants.first_where(one => one.unfinished?.room == room.number)
      now + busy_minutes(cleaner) + inspection_minutes
    }
    :unavailable => none
  }
}

// If the rounds are followed, this is when the room was, or will be, cleaned and inspected.
pub spec fn is_ready_at(hotel: Hotel, rounds: [Round], room: Size, time: Int) -> Bool {
  if room >= hotel.rooms.size { return false }
  if unaided_time(hotel, hotel.rooms[room]) is some(unaided) { return time == unaided }
  any round in rounds {
    any stop in round.stops {
      stop.room == room and time == stop.finish + hotel.policy.inspection_minutes
    }
  }
}

// The rooms are exactly those that need cleaning, and that nobody is in or will go to.
pub spec fn are_left_dirty(hotel: Hotel, rounds: [Round], rooms: [Size]) -> Bool {
  (every room in rooms { room < hotel.rooms.size }) and every index, room in hotel.rooms {
    rooms.has(index)
      == (room.state is :dirty | :departing(_)
        and not is_unfinished(hotel, room)
        and not any round in rounds { visits(round.stops, index) })
  }
}

// No room goes to two parties, and each party's room meets their needs.
pub spec fn shares_rooms_properly(hotel: Hotel, answers: [Answer]) -> Bool {
  answers.size == hotel.parties.size and every party in 0..answers.size {
    if answers[party] is :placed(placement) {
      placement.room < hotel.rooms.size
        and meets_needs(hotel.rooms[placement.room], hotel.parties[party])
        and every other in 0..party {
          not (answers[other] is :placed(theirs) and theirs.room == placement.room)
        }
    }
  }
}

// Both are in the lobby with no promise, and need the same things, in whatever order.
pub spec fn are_alike(one: Party, other: Party) -> Bool {
  one.is_here
    and other.is_here
    and one.promised is none
    and other.promised is none
    and one.room == other.room
    and (every need in one.needs { other.needs.has(need) })
    and every need in other.needs { one.needs.has(need) }
}

// Rule 14. If a guest who isn't a VIP has a room, each VIP who's like them has one that's no later.
pub spec fn puts_vips_first(hotel: Hotel, answers: [Answer]) -> Bool {
  answers.size == hotel.parties.size and every first, vip in hotel.parties {
    every second, other in hotel.parties {
      if vip.is_vip
          and not other.is_vip
          and are_alike(vip, other)
          and answers[second] is :placed(theirs) {
        answers[first] is :placed(ours) and ours.ready_at <= theirs.ready_at
      }
    }
  }
}

pub spec fn gives_keys_to_ready_rooms(hotel: Hotel, answers: [Answer]) -> Bool {
  every answer in answers {
    if answer is :placed(placement) and placement.gets_key {
      placement.room < hotel.rooms.size and is_ready(hotel.rooms[placement.room])
    }
  }
}

// A party gets a key exactly when they're here and their room is ready.
pub spec fn gives_keys_to_those_here(hotel: Hotel, answers: [Answer]) -> Bool {
  answers.size == hotel.parties.size and every party in 0..answers.size {
    if answers[party] is :placed(placement) {
      placement.room < hotel.rooms.size
        and placement.gets_key
          == (hotel.parties[party].is_here and is_ready(hotel.rooms[placement.room]))
    }
  }
}

// When the party's room passes inspection. The party is told that it's ready now if that's past.
pub spec fn inspected_at(hotel: Hotel, placement: Placement) -> Int {
  room = hotel.rooms.get(placement.room) else return placement.ready_at
  if room.state is :inspected(at) { Int(at) } else { placement.ready_at }
}

pub spec fn has_true_ready_times(hotel: Hotel, rounds: [Round], answers: [Answer]) -> Bool {
  every answer in answers {
    if answer is :placed(placement) {
      is_ready_at(hotel, rounds, placement.room, inspected_at(hotel, placement))
        and placement.ready_at == max(inspected_at(hotel, placement), Int(hotel.now))
    }
  }
}

// A party's wait and lateness follow from when its room is ready, and its promise is called kept
// exactly when the room passes inspection in time. It's only told that no room suits if none does.
pub spec fn is_true_answer(hotel: Hotel, party: Party, answer: Answer) -> Bool {
  :placed(placement) = answer
    else return (answer is :none_left) == any room in hotel.rooms { meets_needs(room, party) }

  is_late = party.promised is not none and inspected_at(hotel, placement) > due_at(hotel, party)
  placement.wait_minutes == max(placement.ready_at - max(Int(party.arrival), Int(hotel.now)), 0)
    and (placement.late_minutes > 0) == is_late
    and placement.late_minutes
      == if is_late { placement.ready_at - due_at(hotel, party) } else { 0 }
}

pub spec fn are_true_answers(hotel: Hotel, answers: [Answer]) -> Bool {
  answers.size == hotel.parties.size and every party in 0..answers.size {
    is_true_answer(hotel, hotel.parties[party], answers[party])
  }
}

// A promise counts as kept if the room is ready by this time.
pub spec fn due_at(hotel: Hotel, party: Party) -> Int {
  max(
    Int(party.promised else hotel.now),
    Int(if party.is_here { party.arrival } else { hotel.now }),
  )
}

// How late a room is for the party's promise, if it passes inspection at this time. One that's
// ready but missed the promise is late until now.
spec fn minutes_late(hotel: Hotel, party: Party, time: Int) -> Int {
  if time <= due_at(hotel, party) { 0 } else { max(time, Int(hotel.now)) - due_at(hotel, party) }
}

pub spec fn is_early(party: Party) -> Bool {
  party.promised is not some(time) or party.arrival < time
}

// The positions of the parties that have promises, in order.
pub spec fn promised_parties(parties: [Party]) -> [Int] {
  claim every party in result {
    0 <= party < parties.size and parties[party].promised is not none
  }

  claim result.all_distinct(party => party)
  claim every party in 0..parties.size { parties[party].promised is none or result.has(party) }
  claim if (every party in parties { party.promised is not none }) {
    result == range_list(0, parties.size)
  }

  last = parties.last() else return []
  before = promised_parties(parties[..parties.size - 1])
  if last.promised is none { before } else { before + [parties.size - 1] }
}

// The party comes at its promised time, if it would have come before.
pub spec fn when_due(hotel: Hotel, party: Party) -> Party {
  some(time) = party.promised else return party
  if party.arrival >= time { return party }
  Party { ..party, arrival: time, is_here: party.is_here and time <= hotel.now }
}

// `punctual` is the same hotel, except that only the promised parties come, and none is early.
pub spec fn lacks_only_early_guests(punctual: Hotel, hotel: Hotel) -> Bool {
  promised = promised_parties(hotel.parties)
  punctual == Hotel { ..hotel, parties: punctual.parties }
    and punctual.parties.size == promised.size
    and every index, party in promised {
      punctual.parties[index] == when_due(hotel, hotel.parties[party])
    }
}

// Each party that has a room when no guest is early has one in the answers too, and each promise
// that's kept then is still kept.
pub spec fn breaks_no_promise(hotel: Hotel, if_punctual: [Answer], answers: [Answer]) -> Bool {
  promised = promised_parties(hotel.parties)
  answers.size == hotel.parties.size
    and if_punctual.size == promised.size
    and every index, party in promised {
      if if_punctual[index] is :placed(then) {
        answers[party] is :placed(placement)
          and (then.late_minutes > 0 or placement.late_minutes == 0)
      }
    }
}

// Each promised party that has a room in `alone` has one in the answers too, and each promise
// that's kept there is still kept. `alone` has an item for each promised party.
pub spec fn keeps_promises(hotel: Hotel, alone: [Offer?], answers: [Answer]) -> Bool {
  promised = promised_parties(hotel.parties)
  alone.size == promised.size
    and answers.size == hotel.parties.size
    and every index, party in promised {
      if alone[index] is some(offer) {
        due = due_at(hotel, hotel.parties[party])
        answers[party] is :placed(placement)
          and (offer.ready_at > due or inspected_at(hotel, placement) <= due)
      }
    }
}

pub spec fn housed(answers: [Answer]) -> Int { answers.count(answer => answer is :placed(_)) }

// Each promised party that has a room in `alone` has one in the answers too. It's ready by the
// promised time, or at least no later than in `alone`.
pub spec fn spares_promises(hotel: Hotel, alone: [Offer?], answers: [Answer]) -> Bool {
  promised = promised_parties(hotel.parties)
  alone.size == promised.size
    and answers.size == hotel.parties.size
    and every index, party in promised {
      if hotel.parties[party].promised is some(time) and alone[index] is some(offer) {
        answers[party] is :placed(placement)
          and placement.ready_at <= max(Int(time), max(offer.ready_at, Int(hotel.now)))
      }
    }
}

pub spec fn rooms_of(round: Round) -> [Size] { round.stops.map(stop => stop.room) }

// An attendant is flagged exactly when their round doesn't begin with their standing list.
pub spec fn flags_redirections(standing: [List<Size>], rounds: [Round], flags: [Bool]) -> Bool {
  standing.size == rounds.size and flags.size == rounds.size and every index in 0..rounds.size {
    flags[index] == not standing[index].is_prefix_of(rooms_of(rounds[index]))
  }
}

pub spec fn offers_in(hotel: Hotel, answers: [Answer]) -> [Offer?] {
  answers.map(answer => offer_in(hotel, answer))
}

spec fn offer_in(hotel: Hotel, answer: Answer) -> Offer? {
  :placed(placement) = answer else return none
  Offer { room: placement.room, ready_at: inspected_at(hotel, placement) }
}

pub spec fn is_kept(hotel: Hotel, held: [Offer?], index: Int) -> Bool {
  (some(party), some(some(offer))) = (hotel.parties.get(index), held.get(index)) else return false
  party.promised is not none and offer.ready_at <= due_at(hotel, party)
}

// A party's wait, or how late its room is if that's more.
pub spec fn minutes_waited(hotel: Hotel, held: [Offer?], index: Int) -> Int {
  (some(party), some(some(offer))) = (hotel.parties.get(index), held.get(index)) else return 0
  wait_minutes = max(offer.ready_at - max(Int(party.arrival), Int(hotel.now)), 0)
  if party.promised is none {
    wait_minutes
  } else {
    max(wait_minutes, minutes_late(hotel, party, offer.ready_at))
  }
}

pub spec fn promises_kept(hotel: Hotel, held: [Offer?]) -> Int {
  range_list(0, hotel.parties.size).count(party => is_kept(hotel, held, party))
}

// One way to give the parties different rooms that meet their needs, if the rounds are followed.
pub spec fn is_sharing(hotel: Hotel, rounds: [Round], held: [Offer?]) -> Bool {
  held.size == hotel.parties.size and every party in 0..held.size {
    if held[party] is some(offer) {
      is_ready_at(hotel, rounds, offer.room, offer.ready_at)
        and meets_needs(hotel.rooms[offer.room], hotel.parties[party])
        and every other in 0..party { held[other]?.room != offer.room }
    }
  }
}

// However the rooms that these rounds make ready are shared, at most this many promises are kept.
pub spec fn none_keeps_more(hotel: Hotel, rounds: [Round], count: Int) -> Bool {
  every held: List<Offer?> {
    if is_sharing(hotel, rounds, held) { promises_kept(hotel, held) <= count }
  }
}

// Only a party that has a room either way can have it sooner. Turning one away saves no waiting.
pub spec fn minutes_saved_for(hotel: Hotel, ours: [Offer?], theirs: [Offer?], index: Int) -> Int {
  (some(some(_)), some(some(_))) = (ours.get(index), theirs.get(index)) else return 0
  minutes_waited(hotel, theirs, index) - minutes_waited(hotel, ours, index)
}

pub spec fn minutes_saved(hotel: Hotel, ours: [Offer?], theirs: [Offer?]) -> Int {
  range_list(0, hotel.parties.size).sum(party => minutes_saved_for(hotel, ours, theirs, party))
}

// Compared with `theirs`, these rooms are worth this many more redirections. However cheap those
// are, there has to be some gain.
pub spec fn is_worth(hotel: Hotel, extra: Int, ours: [Offer?], theirs: [Offer?]) -> Bool {
  more_kept = promises_kept(hotel, ours) - promises_kept(hotel, theirs)
  more_housed = ours.count(offer => offer is not none) - theirs.count(offer => offer is not none)
  extra <= 0
    or more_kept > 0
    or more_housed > 0
    or more_kept == 0
      and more_housed == 0
      and minutes_saved(hotel, ours, theirs) >= max(extra * hotel.policy.redirect_minutes, 1)
}

// Some promised party loses its room, or is made late, or later than it was.
pub spec fn lets_down(hotel: Hotel, before: [Offer?], after: [Offer?]) -> Bool {
  any index, party in hotel.parties {
    party.promised is not none
      and before.get(index) is some(some(had))
      and not (after.get(index) is some(some(offer))
        and minutes_late(hotel, party, offer.ready_at) <= minutes_late(hotel, party, had.ready_at))
  }
}
