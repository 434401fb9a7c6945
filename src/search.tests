import random
import ./clock
import ./fixtures {
  crowded_hotel, late_hotel, mixed_rushed_hotel, random_hotel, rushed_hotel, with_breaks, with_vips,
}
import ./hotel { Hotel, Party }
import ./model { all_lists, lists_of, most_kept, promises_kept, waiting_rooms, with_room_moved }
import ./planner { plan }
import ./stages

// Visits hotels that are small enough to try all lists for.
fn for_each_small_hotel<E>(count: Int, check: fn(Hotel) fails E) {
  for seed in 0..count {
    hotel = random_hotel(seed, 7, 5, 2)
    if waiting_rooms(hotel).size <= 5 { check(hotel) }
  }
}

fn check_no_lists_keep_more(hotel: Hotel) {
  expect promises_kept(hotel, plan(hotel))
    == all_lists(hotel).map(lists => most_kept(hotel, lists)).max()
}

test "in small hotels, no other lists keep more promises" {
  set_time_limit(120s)
  for_each_small_hotel(3000, check_no_lists_keep_more)
}

test "in small hotels whose promises need every room, no other lists keep more promises" {
  set_time_limit(120s)
  for seed in 0..1200 {
    check_no_lists_keep_more(rushed_hotel(seed, 2 + seed % 4, 1 + seed % 3))
  }
}

test "in small hotels whose promises compete, no other lists keep more under any policy" (
  seed: Int,
  policy: hotel.Policy,
) {
  check_no_lists_keep_more(Hotel { ..crowded_hotel(seed, 5, 6, 3), policy })
}

// Deals out the rooms at random, and promises some of them for just when that makes them ready. So
// all the promises can be kept, but with no minute to spare. Shifts may end on the minute too.
fn tight_hotel(seed: Int, dirty_count: Int, attendant_count: Int) -> Hotel {
  var rng = random.new(~seed)
  var hotel = with_breaks(seed, rushed_hotel(seed, dirty_count, attendant_count))
  var dealt = hotel.attendants.map(_ => List<Size>()), rooms = waiting_rooms(hotel)
  rng.shuffle(edit rooms)
  for room in rooms { dealt[rng.below(attendant_count)].push(room) }

  hotel.parties.clear()
  for index, list in dealt {
    hotel.attendants[index].work_minutes_left += 60
    timetable = model.follow(hotel, hotel.attendants[index], list)
    for (room, finish) in timetable.finishes {
      if rng.chance(0.4) { continue }
      at = clock.format(finish + hotel.policy.inspection_minutes)
      number = hotel.rooms[room].number
      hotel.parties.push(Party { ..fixtures.promised("for {number}", at), room: number })
    }

    (_, finish) = timetable.finishes.last() else continue
    edit attendant = hotel.attendants[index]
    if attendant.breaks.all(one => one.begins_by() + one.minutes <= finish) {
      attendant.ends = clock.Time(finish)
    }
  }

  hotel
}

test "in small hotels with shifts and breaks, no other lists keep more promises" {
  set_time_limit(120s)
  for seed in 0..1200 {
    check_no_lists_keep_more(with_breaks(seed, rushed_hotel(seed, 2 + seed % 4, 1 + seed % 3)))
  }
}

test "in small hotels with breaks, every promise is kept if some lists just manage that" {
  set_time_limit(120s)
  for seed in 0..6000 {
    hotel = tight_hotel(seed, 3 + seed % 3, 1 + seed / 3 % 3)
    expect promises_kept(hotel, plan(hotel)) == hotel.parties.size
  }
}

fn check_no_move_keeps_more(hotel: Hotel) {
  made = plan(hotel)
  kept = promises_kept(hotel, made)
  for room in waiting_rooms(hotel) {
    expect with_room_moved(lists_of(made), room).all(moved => most_kept(hotel, moved) <= kept)
  }
}

test "in larger hotels, no promise is missed that moving one room would keep" {
  set_time_limit(120s)
  for seed in 0..300 {
    check_no_move_keeps_more(rushed_hotel(seed, 10, 5))
    check_no_move_keeps_more(late_hotel(seed, 16, 14, 4))
  }
}

fn check_no_handover_keeps_more(hotel: Hotel) {
  made = plan(hotel)
  (best, kept) = (lists_of(made), promises_kept(hotel, made))
  for giver, list in best {
    for room in made.left_dirty {
      for longer in with_room_moved(best, room).filter(lists => lists[giver].has(room)) {
        for handed in list {
          handovers = with_room_moved(longer, handed).filter(lists => not lists[giver].has(handed))
          expect handovers.all(lists => most_kept(hotel, lists) <= kept)
        }
      }
    }
  }
}

test "in larger hotels, no promise is missed that handing a room over and cleaning another would keep" {
  set_time_limit(120s)
  for seed in 0..600 {
    hotel = if seed % 2 == 0 { rushed_hotel(seed, 10, 5) } else { rushed_hotel(seed, 7, 2) }
    check_no_handover_keeps_more(hotel)
  }
}

// Fitting in the early guests reorders the rooms of the promises that have time to spare.
test "where promised guests come early, no move or handover keeps more promises" {
  set_time_limit(120s)
  for seed in 0..3000 {
    var hotel = fixtures.full_lobby_hotel(seed, 8 + seed % 8)
    for edit party in hotel.parties {
      party.promised = party.promised else clock.Time(Int(party.arrival) + 90)
    }

    check_no_move_keeps_more(hotel)
    if seed % 4 == 0 { check_no_handover_keeps_more(hotel) }
  }
}

test "with shifts and breaks, no move or handover keeps more promises" {
  set_time_limit(120s)
  for seed in 0..2000 {
    (dirty_count, attendant_count) = (6 + seed % 7, 1 + seed % 4)
    for hotel in [
      tight_hotel(seed, dirty_count, attendant_count),
      with_breaks(seed, rushed_hotel(seed, dirty_count, attendant_count)),
    ] {
      check_no_move_keeps_more(hotel)
      check_no_handover_keeps_more(hotel)
    }
  }
}

// Returns the parties that have rooms, and those that don't.
fn housed_and_left_out(told: [Int?]) -> (List<Size>, List<Size>) {
  parties = model.indexes(told.size)
  (parties.filter(party => told[party] is not none), parties.filter(party => told[party] is none))
}

// Could these lists keep an earlier promise in place of one, with these parties still housed?
fn keep_earlier_promise(hotel: Hotel, lists: [List<Size>], told: [Int?], parties: [Size]) -> Bool {
  parties.any(earlier => parties.any(later => {
    (first, second) = (hotel.parties[earlier], hotel.parties[later])
    if (turn(hotel, first), earlier) >= (turn(hotel, second), later) { return false }
    if is_in_time(hotel, told, earlier) or not is_in_time(hotel, told, later) { return false }
    var swapped = copy told
    swapped[earlier] = model.due(hotel, first)
    swapped[later] = none
    model.can_house(hotel, lists, swapped, parties)
  }))
}

fn is_in_time(hotel: Hotel, told: [Int?], party: Size) -> Bool {
  told[party] is some(at) and model.due(hotel, hotel.parties[party]) is some(due) and at <= due
}

// Rule 10 also excuses lists whose rooms would keep an earlier promise. Most sets of hotels don't
// need that.
fn check_no_lists_house_more(hotel: Hotel, allows_excuse: Bool = false) {
  told = model.told_times(hotel, plan(hotel))
  (housed, left_out) = housed_and_left_out(told)
  if left_out.is_empty() { return }
  with_promises = housed.filter(party => hotel.parties[party].promised is not none)
  for lists in all_lists(hotel) {
    if not model.can_house(hotel, lists, told, with_promises) { continue }
    if allows_excuse and keep_earlier_promise(hotel, lists, told, with_promises) { continue }
    expect model.most_housed(hotel, lists, told) <= housed.size

    // A promised party comes before any number of others.
    for party in left_out.filter(party => hotel.parties[party].promised is not none) {
      expect not model.can_house(hotel, lists, told, with_promises + [party])
    }
  }
}

test "in small hotels, no other lists house more parties with the same promises kept" {
  set_time_limit(120s)
  for_each_small_hotel(1000, hotel => check_no_lists_house_more(hotel))
}

test "in small hotels whose parties need every room, no other lists house more" {
  set_time_limit(120s)
  for seed in 0..1200 {
    check_no_lists_house_more(mixed_rushed_hotel(seed, 2 + seed % 4, 1 + seed % 3))
  }
}

// The lower comes first, if rooms run short.
fn turn(hotel: Hotel, party: Party) -> (Bool, Int) {
  if party.promised is some(time) { return (false, Int(time)) }
  (true, Int(if party.is_here { party.arrival } else { max(party.arrival, hotel.now) }))
}

fn check_nobody_is_passed_over(hotel: Hotel) {
  made = plan(hotel)
  told = model.told_times(hotel, made)
  (housed, left_out) = housed_and_left_out(told)
  if left_out.is_empty() { return }

  // Everyone else keeps a room, and no promised guest is made late, or later.
  latest: List<Int?> = model.indexes(told.size).map(party => {
    (at, due) = (try told[party], model.due(hotel, hotel.parties[party]) else Int.max_value())
    if at <= due { due } else { max(at, Int(hotel.now)) }
  })

  for lists in all_lists(hotel).filter(lists => not model.redirected(hotel, lists).has(true)) {
    ready_at = model.ready_times(hotel, lists)
    for later in housed {
      if model.is_kept(hotel, hotel.parties[later], made.answers[later]) { continue }
      for earlier in left_out {
        if turn(hotel, hotel.parties[earlier]) >= turn(hotel, hotel.parties[later]) { continue }
        var swapped = copy latest
        swapped[earlier] = Int.max_value()
        swapped[later] = none
        expect model.most_served(hotel, ready_at, swapped) < housed.size
      }
    }
  }
}

test "in small hotels, nobody is left out for a later party, unless that spares a redirection" {
  set_time_limit(120s)
  for_each_small_hotel(1000, check_nobody_is_passed_over)
  for seed in 0..1200 {
    check_nobody_is_passed_over(mixed_rushed_hotel(seed, 2 + seed % 4, 1 + seed % 3))
  }
}

test "no lists keep more, house more or house an earlier party, where promises are past due" {
  set_time_limit(120s)
  for seed in 0..1000 {
    hotel = late_hotel(seed, 7, 6, 2)
    if waiting_rooms(hotel).size > 5 { continue }
    check_no_lists_keep_more(hotel)
    check_no_lists_house_more(hotel, allows_excuse: true)
    check_nobody_is_passed_over(hotel)
  }
}

test "no lists house more, or an earlier party, with shifts and breaks" {
  set_time_limit(120s)
  for seed in 0..1200 {
    hotel = with_breaks(seed, mixed_rushed_hotel(seed, 2 + seed % 4, 1 + seed % 3))
    check_no_lists_house_more(hotel)
    check_nobody_is_passed_over(hotel)
  }
}

test "no lists keep more promises or house more parties, with VIPs" {
  set_time_limit(120s)
  for seed in 0..800 {
    for given in [late_hotel(seed, 7, 6, 2), mixed_rushed_hotel(seed, 2 + seed % 4, 1 + seed % 3)] {
      var hotel = with_vips(seed, given)
      if waiting_rooms(hotel).size > 5 { continue }
      for edit party in hotel.parties {
        if party.is_vip {
          party = Party { ..party, is_here: true, arrival: min(party.arrival, hotel.now) }
        }
      }

      check_no_lists_keep_more(hotel)
      check_no_lists_house_more(hotel, allows_excuse: true)
    }
  }
}

test "in small hotels with breaks, everyone has a room if some lists just manage that" {
  set_time_limit(120s)
  for seed in 0..6000 {
    var hotel = tight_hotel(seed, 3 + seed % 3, 1 + seed / 3 % 3)
    for edit party in hotel.parties { party.promised = none }
    expect plan(hotel).answers.all(answer => answer is :placed(_))
  }
}

// The search isn't exact, so this only keeps it from getting worse. It's no rule, and the other
// lists are scored as the search scores them.
test "in small hotels, the waits are within 1% of the best" {
  set_time_limit(120s)
  has_breaks = each(false, true)
  var minutes = 0, least_minutes = 0, seed = 0
  for_each_small_hotel(1000, given => {
    seed += 1
    hotel = if has_breaks { with_breaks(seed, given) } else { given }
    day = Day(hotel)
    found = stages.with_early_guests(hotel, stages.promises_alone(hotel)).marked
    goal = Goal.everyone_with_delay(day, found.matching)
    cost = prices.full_cost(Draft(day, goal, found.lists), 20)
    least = all_lists(hotel).map(lists => prices.full_cost(Draft(day, goal, lists), 20)).min()
      else panic("there are some")
    expect cost.roomless == least.roomless
    minutes += cost.minutes
    least_minutes += least.minutes
  })

  expect minutes * 100 <= least_minutes * 101
}
