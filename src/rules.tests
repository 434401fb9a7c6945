// Checks the rules in NOTES.md on random hotels. The checks are written from the spec, and use
// nothing of the planner's but `plan`.
import ./fixtures { crowded_hotel, late_hotel, random_hotel, with_breaks, with_vips }
import ./hotel { Attendant, Hotel, Name, Party, Policy }
import ./model { lists_of, ready_times, seat }
import ./planner { Placement, Plan, plan }
import ./rounds { Round }

// Small hotels are the likeliest to be short of something, and larger ones have longer chains.
fn for_each_hotel<E>(check: fn(Hotel) fails E) {
  for seed in 0..600 { check(random_hotel(seed, 8, 5, 2)) }
  for seed in 0..60 { check(random_hotel(seed, 30, 16, 5)) }
  for seed in 0..600 { check(late_hotel(seed, 8, 7, 2)) }
  for seed in 0..60 { check(late_hotel(seed, 30, 20, 5)) }
  for seed in 0..600 { check(with_breaks(seed, random_hotel(seed, 8, 5, 2))) }
  for seed in 0..60 { check(with_breaks(seed, late_hotel(seed, 30, 20, 5))) }
  for seed in 0..600 { check(with_vips(seed, late_hotel(seed, 8, 7, 2))) }
  for seed in 0..60 {
    check(with_vips(seed, with_breaks(seed, random_hotel(seed, 30, 20, 5))))
  }
}

fn placement_of(made: Plan, party: Size) -> Placement? {
  if made.answers[party] is :placed(placement) { placement } else { none }
}

// Follows an attendant through their round, and notes when each room is finished.
fn check_round(hotel: Hotel, attendant: Attendant, round: Round, edit finished: Map<Text, Int>) {
  var clock = Int(hotel.now), floor = attendant.floor, work = 0, changes = 0
  if attendant.unfinished is some(unfinished) {
    clock += unfinished.minutes_left
    work += unfinished.minutes_left
    expect not finished.has(unfinished.room)
    finished[unfinished.room] = clock
  }

  for stop in round.stops {
    room = hotel.rooms[stop.room]
    if room.floor != floor {
      floor = room.floor
      changes += 1
      clock += hotel.policy.floor_change_minutes
      work += hotel.policy.floor_change_minutes
    }

    expect room.state is :dirty or room.state is :departing(leaves) and stop.start >= Int(leaves)
    expect stop.start >= clock and stop.finish == stop.start + room.cleaning_minutes
    expect not finished.has(room.number)
    clock = stop.finish
    work += room.cleaning_minutes
    finished[room.number] = clock
    expect work <= attendant.work_minutes_left and changes <= attendant.floor_changes_left
  }

  expect round.work_minutes == work and round.floor_changes == changes
}

// Goes through the day a minute at a time, with no thought for where a break belongs.
fn check_time_off(hotel: Hotel, attendant: Attendant, round: Round) {
  expect round.breaks.size == attendant.breaks.size
  var is_off = List.filled(round.stops.last()?.finish else 0, false)
  for minute, edit off in is_off {
    off = minute < Int(attendant.starts else hotel.now)
      or attendant.ends is some(ends) and minute >= Int(ends)
      or round.breaks.any(rest => rest.start <= minute < rest.finish)
  }

  var floor = attendant.floor
  for stop in round.stops {
    is_same_floor = replace(edit floor, hotel.rooms[stop.room].floor) == floor
    sets_off = stop.start - if is_same_floor { 0 } else { hotel.policy.floor_change_minutes }
    expect not is_off[sets_off..stop.finish].has(true)
  }

  idle = model.follow(hotel, attendant, []).break_starts
  for index, rest in round.breaks {
    asked = attendant.breaks[index]
    expect rest.finish - rest.start == asked.minutes and rest.start >= idle[index]
    expect rest.is_late == (rest.start > Int(asked.latest else asked.earliest))
    expect not rest.is_late or rest.start == idle[index]
  }
}

fn check_placement(hotel: Hotel, party: Party, placement: Placement, finished: Map<Text, Int>) {
  room = hotel.rooms[placement.room]
  expect Set.of(room.features).has_all(Set.of(party.needs))
  expect party.room is none or party.room == room.number
  expect placement.gets_key == (party.is_here and room.state is :ready | :inspected(_))
  match room.state {
    :ready | :inspected(_) => expect placement.ready_at == Int(hotel.now)
    :cleaned(at) => expect placement.ready_at >= Int(at) + hotel.policy.inspection_minutes
    else => expect finished.get(room.number) == placement.ready_at - hotel.policy.inspection_minutes
  }
}

fn check_plan(hotel: Hotel) {
  made = plan(hotel)
  var finished = Map<Text, Int>(), given = Set<Size>()
  for index, attendant in hotel.attendants {
    check_round(hotel, attendant, made.rounds[index], edit finished)
    check_time_off(hotel, attendant, made.rounds[index])
  }

  for index, party in hotel.parties {
    placement = placement_of(made, index) else continue
    check_placement(hotel, party, placement, finished)
    expect not given.has(placement.room)
    given.add(placement.room)
  }

  for index, room in hotel.rooms {
    expect made.left_dirty.has(index)
      == (room.state is :dirty | :departing(_) and not finished.has(room.number))
  }
}

test "every plan can be carried out, within the limits" { for_each_hotel(check_plan) }

test "under any policy, every plan can be carried out within the limits" (
  seed: Int,
  policy: hotel.Policy,
) {
  check_plan(Hotel { ..random_hotel(seed, 12, 8, 3), policy })
}

// Could the plan's rooms house as many parties, if each of these had one by this time?
fn could_house_as_many(hotel: Hotel, made: Plan, latest: Map<Size, Int>) -> Bool {
  ready_at = ready_times(hotel, lists_of(made))
  options = List.filled_by(hotel.parties.size, index => {
    party = hotel.parties[index]
    List.filled_by(ready_at.size, room => Size(room)).filter(room => {
      (ready_at[room] else return false) <= (latest.get(index) else Int.max_value())
        and Set.of(hotel.rooms[room].features).has_all(Set.of(party.needs))
        and (party.room is none or party.room == hotel.rooms[room].number)
    })
  })

  var holder = Map<Size, Size>()
  for party in latest.keys()
      + List.filled_by(options.size, party => Size(party)).filter(party => not latest.has(party)) {
    var seen = Set<Size>()
    if not seat(party, options, edit holder, edit seen) and latest.has(party) { return false }
  }

  holder.size >= made.answers.count(answer => answer is :placed(_))
}

fn check_early_guests(hotel: Hotel) {
  var punctual = copy hotel
  punctual.parties.retain(party => party.promised is not none)
  for edit party in punctual.parties {
    if party.promised is some(time) and time > party.arrival {
      party.arrival = time
      party.is_here = party.is_here and time <= hotel.now
    }
  }

  with_early = plan(hotel)
  without = plan(punctual)
  var latest = Map<Size, Int>(), is_anyone_later = false
  for index, party in punctual.parties {
    same = hotel.parties.find_where(other => other.name == party.name) else panic("it was copied")
    expect placement_of(with_early, same) is not none or placement_of(without, index) is none
    actual = placement_of(with_early, same) else continue
    best = placement_of(without, index) else actual
    expect actual.late_minutes == 0 or best.late_minutes > 0
    if actual.late_minutes > best.late_minutes { is_anyone_later = true }

    // A delay may also be shared out differently, so that another late guest does better.
    due = model.due(hotel, party) else panic("the rest were removed")
    latest[same] = due + min(best.late_minutes, actual.late_minutes)
  }

  expect not is_anyone_later or not could_house_as_many(hotel, with_early, latest)
}

test "an early guest breaks no promise, and only makes a missed one later to house more parties" {
  for_each_hotel(check_early_guests)
}

test "where promises compete, an early guest costs a promised one nothing that rules 3 and 9 forbid" {
  set_time_limit(120s)
  for seed in 0..1000 { check_early_guests(crowded_hotel(seed, 9, 9, 1 + seed % 4)) }

  // In the first, a promised party could lose its room. In the second, late guests share a delay.
  check_early_guests(crowded_hotel(627, 30, 26, 5))
  check_early_guests(crowded_hotel(12731, 9, 9, 4))
}

test "with shifts and breaks, an early guest costs a promised one nothing that rules 3 and 9 forbid" {
  set_time_limit(120s)
  for seed in 0..1000 {
    check_early_guests(with_breaks(seed, crowded_hotel(seed, 9, 9, 1 + seed % 4)))
  }
}

test "an early VIP costs a promised guest nothing that rules 3 and 9 forbid" {
  set_time_limit(120s)
  for seed in 0..1000 {
    check_early_guests(with_vips(seed, crowded_hotel(seed, 9, 9, 1 + seed % 4)))
  }
}

fn rooms_of(hotel: Hotel, round: Round) -> List<Text> {
  round.stops.map(stop => hotel.rooms[stop.room].number)
}

// Gives each attendant the list that they'd have in a hotel with no parties, so that it's in
// limits.
fn with_workable_lists(take hotel: Hotel) -> Hotel {
  quiet = plan(Hotel { ..hotel, parties: [] })
  lists = quiet.rounds.map(round => rooms_of(hotel, round))
  for index, edit attendant in hotel.attendants {
    attendant.list = lists[index].map(number => Name(number))
  }

  hotel
}

test "an attendant is called redirected exactly when their list changes before its end" {
  for_each_hotel(given => {
    hotel = with_workable_lists(given)
    made = plan(hotel)
    for index, attendant in hotel.attendants {
      start = rooms_of(hotel, made.rounds[index]).first_items(attendant.list.size).join(" ")
      expect made.redirected[index] == (start != attendant.list.join(" "))
    }
  })
}

test "dropping a listed room that needs no cleaning, or is past the limits, isn't a redirection" {
  for_each_hotel(hotel => {
    made = plan(hotel)
    expect made.redirected == model.redirected(hotel, lists_of(made))
  })
}

// Only the parties that have rooms in both plans count. A guest who is past their promise counts as
// waiting, even if they haven't come.
fn minutes_saved(made: Plan, other: Plan) -> Int {
  model.indexes(made.answers.size).sum(party => {
    (some(ours), some(theirs)) =
      (placement_of(made, party), placement_of(other, party)) else return 0
    max(theirs.wait_minutes, theirs.late_minutes) - max(ours.wait_minutes, ours.late_minutes)
  })
}

// Does a promised party lose its room with the other plan, or have it later past its promise?
fn lets_anyone_down(hotel: Hotel, made: Plan, other: Plan) -> Bool {
  model.indexes(hotel.parties.size).any(party => {
    stay = placement_of(made, party) else return false
    hotel.parties[party].promised is not none
      and (placement_of(other, party)?.late_minutes else Int.max_value()) > stay.late_minutes
  })
}

// Compares the plan with that for the same hotel, in which no wait is worth a redirection.
fn check_redirections(hotel: Hotel) {
  made = plan(hotel)
  steady = plan(Hotel { ..hotel, policy: Policy { ..hotel.policy, redirect_minutes: 1440 } })
  extra = made.redirected.count(flag => flag) - steady.redirected.count(flag => flag)
  if extra <= 0 { return }

  // Early guests may not cost a promised one anything, even to spare an attendant.
  has_early_guests = hotel.parties.any(party => (party.promised else return true) > party.arrival)
  if has_early_guests and lets_anyone_down(hotel, made, steady) { return }

  (housed, steady_housed) =
    (made.answers.count(one => one is :placed(_)), steady.answers.count(one => one is :placed(_)))
  expect model.promises_kept(hotel, made) > model.promises_kept(hotel, steady)
    or housed > steady_housed
    or minutes_saved(made, steady) >= max(extra * hotel.policy.redirect_minutes, 1)
}

fn without_promises(take hotel: Hotel) -> Hotel {
  for edit party in hotel.parties { party.promised = none }
  hotel
}

test "without promises, redirections house more parties or save their cost in waiting" {
  set_time_limit(120s)
  for_each_hotel(given => check_redirections(without_promises(with_workable_lists(given))))
  for seed in 0..5000 {
    check_redirections(without_promises(random_hotel(seed, 12, 10, 3)))
  }
}

test "with promises, redirections pay unless a promised guest depends on them" {
  set_time_limit(120s)
  for_each_hotel(given => check_redirections(with_workable_lists(given)))
  for seed in 0..2000 {
    check_redirections(crowded_hotel(seed, 12, 8, 1 + seed % 4))
    check_redirections(fixtures.rushed_hotel(seed, 6, 3))
  }
}

test "redirections pay where promises are past due, and some rooms were ready in time for them" {
  set_time_limit(120s)
  for seed in 0..2000 { check_redirections(late_hotel(seed, 12, 10, 1 + seed % 4)) }
}

test "redirections pay with shifts and breaks" {
  set_time_limit(120s)
  for seed in 0..1000 {
    hotel = with_breaks(seed, crowded_hotel(seed, 12, 8, 1 + seed % 4))
    check_redirections(hotel)
    check_redirections(without_promises(hotel))
  }
}

test "redirections pay with VIPs, whose minutes count the same as anyone's" {
  set_time_limit(120s)
  for seed in 0..1500 {
    for given in [late_hotel(seed, 12, 8, 1 + seed % 4), random_hotel(seed, 7, 6, 2)] {
      hotel = with_vips(seed, given)
      check_redirections(hotel)
      check_redirections(without_promises(hotel))
    }
  }
}

test "redirections gain something even where they cost nothing" {
  set_time_limit(120s)
  for seed in 0..2000 {
    check_redirections(Hotel {
      ..random_hotel(seed, 8, 5, 3),
      policy: Policy { redirect_minutes: 0 },
    })
  }
}

test "redirections pay under any policy" (seed: Int, policy: hotel.Policy) {
  hotel = Hotel { ..random_hotel(seed, 12, 8, 3), policy }
  check_redirections(hotel)
  check_redirections(without_promises(hotel))
}

// The tests in allocation.tests try every sharing, so their hotels are too small for long chains.
test "in larger hotels, nobody is left out who could be housed with the same promises kept" {
  set_time_limit(120s)
  (has_past_promises, has_vips) = each((false, false), (true, false), (true, true))
  for seed in 0..300 {
    var hotel = if has_past_promises {
      late_hotel(seed, 30, 26, 5)
    } else {
      crowded_hotel(seed, 30, 26, 5)
    }

    if has_vips { hotel = with_vips(seed, hotel) }
    made = plan(hotel)
    told = model.told_times(hotel, made)
    expect told.count(time => time is not none) == model.most_housed(hotel, lists_of(made), told)

    // Nor does a party without a promise have a room that one with a promise goes without.
    promised = model.indexes(26).filter(party => hotel.parties[party].promised is not none)
    fewer = Hotel { ..hotel, parties: promised.map(party => hotel.parties[party]) }
    expect promised.count(party => told[party] is not none)
      == model.most_housed(fewer, lists_of(made), promised.map(party => told[party]))
  }
}
