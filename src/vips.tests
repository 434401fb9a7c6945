// Which rooms VIPs get, and how they bear on what's cleaned.
import ./clock
import ./fixtures {
  at_noon, attendant, came, expected, late_hotel, pause, printed, promised, random_hotel, room,
  rushed_hotel, time, vip, waiting, with_breaks, with_vips,
}
import ./hotel { Attendant, Hotel, Party, Unfinished }
import ./model { all_lists, indexes, lists_of }
import ./planner { plan }

test "a VIP has the ready room, ahead of a guest who came first" {
  rooms = [room("101", :ready), room("102", :dirty)]
  parties = [waiting("Ito", "11:20"), vip(waiting("Roy", "11:50"))]
  expect printed(at_noon(rooms, parties, [attendant("Ana", 1, ["102"], left: 180)])) == """
    Desk at 12:00
      Ito        here 11:20  102  ready 12:40, wait 40 min
      Roy (VIP)  here 11:50  101  give the key

    Ana: 30 of 180 min
      12:00-12:30  102
    """
}

test "VIPs are served in the order that they came, with or without a promise" {
  rooms = [room("101", :ready), room("102", :dirty), room("103", :dirty)]
  parties = [
    waiting("Ito", "11:10"),
    vip(waiting("Roy", "11:50")),
    vip(came("Silva", "11:40", "15:00")),
  ]
  expect printed(at_noon(rooms, parties, [attendant("Ana", 1, ["102", "103"], left: 180)])) == """
    Desk at 12:00
      Ito          here 11:10  103  ready 13:10, wait 70 min
      Roy (VIP)    here 11:50  102  ready 12:40, wait 40 min
      Silva (VIP)  here 11:40  101  give the key              promised 15:00, kept

    Ana: 60 of 180 min
      12:00-12:30  102
      12:30-13:00  103
    """
}

test "if there's only one room, the VIP has it" {
  rooms = [room("101", :ready)]
  parties = [waiting("Ito", "11:20"), vip(waiting("Roy", "11:50"))]
  expect printed(at_noon(rooms, parties)) == """
    Desk at 12:00
      Ito        here 11:20  -    no room left
      Roy (VIP)  here 11:50  101  give the key
    """
}

test "a VIP has the soonest room, even if another guest then waits longer than they're spared" {
  rooms = [
    room("101", :ready, ["king", "view"]),
    room("102", :dirty, ["king"]),
    room("103", :dirty, ["view"]),
  ]
  parties = [waiting("Ito", "11:30", ["view"]), vip(waiting("Roy", "11:50", ["king"]))]
  ana = Attendant {
    ..attendant("Ana", 1, ["103"], left: 180),
    unfinished: Unfinished { room: "102", minutes_left: 15 },
  }

  expect printed(at_noon(rooms, parties, [ana])) == """
    Desk at 12:00
      Ito        here 11:30  103  ready 12:55, wait 55 min
      Roy (VIP)  here 11:50  101  give the key

    Ana: 45 of 180 min
      12:00-12:15  102  finish first
      12:15-12:45  103
    """
}

test "a VIP waits for a later room where that houses one more party" {
  rooms = [room("101", :ready, ["king", "accessible"]), room("102", :dirty, ["king"])]
  parties = [waiting("Ito", "11:55", ["accessible"]), vip(waiting("Roy", "11:50", ["king"]))]
  expect printed(at_noon(rooms, parties, [attendant("Ana", 1, ["102"], left: 180)])) == """
    Desk at 12:00
      Ito        here 11:55  101  give the key
      Roy (VIP)  here 11:50  102  ready 12:40, wait 40 min

    Ana: 30 of 180 min
      12:00-12:30  102
    """
}

test "where there's a choice of what to clean next, the VIP's room comes first" {
  rooms = [room("101", :dirty, ["king"]), room("102", :dirty, ["suite"], minutes: 45)]
  parties = [waiting("Ito", "11:20", ["king"]), vip(waiting("Roy", "11:50", ["suite"]))]
  ana = Attendant { ..attendant("Ana", 1, left: 180), breaks: [pause(30, "12:00", "13:00")] }
  expect printed(at_noon(rooms, parties, [ana])) == """
    Desk at 12:00
      Ito        here 11:20  101  ready 13:55, wait 115 min
      Roy (VIP)  here 11:50  102  ready 12:55, wait 55 min

    Ana: 75 of 180 min
      12:00-12:45  102
      12:45-13:15  break
      13:15-13:45  101
    """
}

test "no attendant is redirected just to move a wait from a VIP to another guest" {
  rooms = [room("101", :dirty, ["king"]), room("102", :dirty, ["suite"])]
  parties = [waiting("Ito", "11:20", ["king"]), vip(waiting("Roy", "11:50", ["suite"]))]
  expect printed(at_noon(rooms, parties, [attendant("Ana", 1, ["101", "102"], left: 180)])) == """
    Desk at 12:00
      Ito        here 11:20  101  ready 12:40, wait 40 min
      Roy (VIP)  here 11:50  102  ready 13:10, wait 70 min

    Ana: 60 of 180 min
      12:00-12:30  101
      12:30-13:00  102
    """
}

test "a VIP who isn't here yet is planned for like anyone else" {
  rooms = [room("101", :ready), room("102", :dirty)]
  parties = [waiting("Ito", "11:50"), vip(expected("Roy", "12:10"))]
  expect printed(at_noon(rooms, parties, [attendant("Ana", 1, ["102"], left: 180)])) == """
    Desk at 12:00
      Ito        here 11:50  101  give the key
      Roy (VIP)  due 12:10   102  ready 12:40, wait 30 min

    Ana: 30 of 180 min
      12:00-12:30  102
    """
}

test "a VIP doesn't get the ready room if a promise would be missed by a minute without it" {
  rooms = [room("101", :inspected(time("11:00"))), room("102", :departing(time("13:00")))]
  parties = [vip(waiting("Roy", "11:50")), promised("Okafor", "13:39")]
  expect printed(at_noon(rooms, parties, [attendant("Ana", 1)])) == """
    Desk at 12:00
      Roy (VIP)  here 11:50  102  ready 13:40, wait 100 min
      Okafor     due 13:39   101  ready, hold it             promised 13:39, kept

    Ana: 30 of 240 min
      13:00-13:30  102
    """
}

// Returns the rooms on the first attendant's round.
fn cleaned(hotel: Hotel) -> Text {
  lists_of(plan(hotel))[0].map(room => hotel.rooms[room].number).join(" ")
}

// The suite takes an hour, and each king ten minutes.
fn suite_and_kings(take list: List<Text>, take others: List<Party>) -> Hotel {
  rooms = [
    room("101", :dirty, ["suite"], minutes: 60),
    room("102", :dirty, ["king"], minutes: 10),
    room("103", :dirty, ["king"], minutes: 10),
  ]
  at_noon(rooms, [vip(waiting("Roy", "11:50", ["suite"]))] + others, [attendant("Ana", 1, list)])
}

test "a redirection for a VIP has to save what it would for anyone" {
  (redirect_minutes, list) = each((20, "101 102 103"), (21, "102 103 101"))
  var hotel = suite_and_kings(["102", "103", "101"], [])
  hotel.parties.push(expected("Ito", "15:00", ["king"]))
  hotel.policy.redirect_minutes = redirect_minutes
  expect cleaned(hotel) == list
}

test "an attendant isn't redirected away from a VIP's room, however much the others would save" {
  kings = [waiting("Ito", "11:00", ["king"]), waiting("Silva", "11:10", ["king"])]
  var hotel = suite_and_kings(["101", "102", "103"], kings)
  expect cleaned(hotel) == "101 102 103"
  hotel.parties[0].is_vip = false
  expect cleaned(hotel).ends_with("101")
}

test "a VIP's room isn't cleaned ahead of a promised one that it would make late, or later" {
  (at, list) = each(("13:20", "101 102 103"), ("13:19", "102 101 103"), ("12:10", "102 101 103"))
  expect cleaned(suite_and_kings([], [promised("Ito", at, ["king"])])) == list
}

test "of two guests whose promises have passed, the VIP's room is cleaned first" {
  var hotel = suite_and_kings([], [waiting("Ito", "11:00", ["king"])])
  for edit party in hotel.parties { party.promised = party.arrival }
  expect cleaned(hotel) == "101 102 103"
}

test "with time for only one guest's room, it's the VIP's, unless that takes a redirection" {
  (had, list) = each((List<Text>(), "101"), (["102"], "102 103"))
  var hotel = suite_and_kings(had, [waiting("Ito", "11:00", ["king"])])
  hotel.attendants[0].work_minutes_left = 60
  expect cleaned(hotel) == list
}

test "with time for a VIP's room or two other guests' rooms, the two are housed" {
  kings = [waiting("Ito", "11:55", ["king"]), waiting("Silva", "11:55", ["king"])]
  var hotel = suite_and_kings([], kings)
  hotel.attendants[0].work_minutes_left = 60
  expect plan(hotel).answers.map(answer => answer is :placed(_)) == [false, true, true]
}

// With the suite first, Ito would lose more than Roy gains, and Ana would go back to her list.
test "a VIP's room comes second, if only that lets a redirection pay" {
  var hotel = suite_and_kings(["103", "102", "101"], [waiting("Ito", "11:00", ["king"])])
  hotel.rooms[2] = room("103", :dirty, minutes: 20)
  for index in 0..each(0, 5) { hotel.rooms.push(room("20{index}", :dirty)) }
  expect cleaned(hotel).starts_with("102 101")
}

// Ben's second room could be ready at 12:25, if he didn't first wait for 201's guest to leave.
test "in a larger hotel, a room that's meant for another guest is brought forward for a VIP" {
  rooms = [
    room("101", :dirty),
    room("201", :departing(time("13:10"))),
    room("202", :dirty, minutes: 15),
  ]
  parties = [vip(waiting("Roy", "11:50")), expected("Ito", "15:00"), expected("Silva", "15:00")]
  var hotel =
    at_noon(rooms, parties, [attendant("Ana", 1, ["101"]), attendant("Ben", 2, ["201", "202"])])
  for index in 0..3 {
    hotel.rooms.push(room("30{index}", :departing(time("18:00"))))
  }

  hotel.policy.redirect_minutes = 15
  expect plan(hotel).answers[0] is :placed(roy) and roy.wait_minutes == 25
}

// The first party is the only VIP, and is here. Up to three of the rest keep their promises.
fn with_one_vip(seed: Int, take hotel: Hotel) -> Hotel {
  for index, edit party in hotel.parties {
    if index == 0 or index > seed % 4 { party.promised = none }
  }

  hotel.parties[0] = Party { ..vip(hotel.parties[0]), is_here: true, arrival: hotel.now }
  hotel
}

// Every party's time has come, or is when they're expected. The VIP's has just passed.
fn with_one_late_vip(take hotel: Hotel) -> Hotel {
  hotel.parties[0] = Party { ..vip(hotel.parties[0]), is_here: true, arrival: time("11:55") }
  for edit party in hotel.parties { party.promised = party.arrival }
  hotel
}

// Looks for lists that redirect nobody, house as many, and give the first party a sooner room.
// Promised guests keep their rooms and promises, and only a late VIP may make a late one later.
fn check_vip_is_soonest(hotel: Hotel) {
  told = model.told_times(hotel, plan(hotel))
  (now, any_time) = (Int(hotel.now), Int.max_value())
  is_late_vip = hotel.parties[0].promised is not none
  if model.waiting_rooms(hotel).size > 5 or (told[0] else any_time) <= now { return }
  if is_late_vip and told[0] is none { return }

  var latest: List<Int?> = indexes(told.size).map(party => {
    (at, due) = (try told[party], try model.due(hotel, hotel.parties[party]))
    if at <= due { due } else if is_late_vip { any_time } else { max(at, now) }
  })

  latest[0] = (told[0] else any_time) - 1
  for lists in all_lists(hotel).filter(lists => not model.redirected(hotel, lists).has(true)) {
    ready_at = model.ready_times(hotel, lists)
    expect model.most_served(hotel, ready_at, latest) < latest.count(at => at is not none)
      or model.most_served(hotel, ready_at, latest.map(at => at else any_time))
        < told.count(at => at is not none)
  }
}

test "in small hotels, no lists that redirect nobody give a VIP a sooner room" {
  set_time_limit(120s)
  for seed in 0..1500 {
    check_vip_is_soonest(with_one_vip(seed, random_hotel(seed, 7, 5, 2)))
    check_vip_is_soonest(with_one_vip(seed, with_breaks(seed, random_hotel(seed, 7, 5, 2))))
    check_vip_is_soonest(with_one_vip(seed, rushed_hotel(seed, 2 + seed % 4, 1 + seed % 3)))
  }
}

test "in small hotels, no lists that redirect nobody give a late VIP a sooner room" {
  set_time_limit(120s)
  for seed in 0..1500 {
    check_vip_is_soonest(with_one_late_vip(random_hotel(seed, 7, 5, 2)))
    check_vip_is_soonest(with_one_late_vip(rushed_hotel(seed, 2 + seed % 4, 1 + seed % 3)))
  }
}

test "of two like guests in the lobby, the VIP is never later, and never the one left out" {
  set_time_limit(120s)
  var pairs = 0
  for seed in 0..1500 {
    var hotel = with_vips(seed, with_breaks(seed, late_hotel(seed, 6 + seed % 14, 14, seed % 5)))
    for edit party in hotel.parties[seed % 8..] {
      party = Party {
        ..party,
        is_here: true,
        arrival: min(party.arrival, hotel.now),
        promised: none,
      }
    }

    times = plan(hotel).answers.map(answer => {
      if answer is :placed(stay) { stay.ready_at } else { Int.max_value() }
    })

    lobby = indexes(14)[seed % 8..]
    for first in lobby.filter(party => hotel.parties[party].is_vip) {
      for second in lobby.filter(party => not hotel.parties[party].is_vip) {
        (one, other) = (hotel.parties[first], hotel.parties[second])
        if one.needs != other.needs or one.room != other.room { continue }
        expect times[first] <= times[second]
        if times[first] < times[second] { pairs += 1 }
      }
    }
  }

  expect pairs > 1000
}

test "with no VIP in the lobby, marking those who aren't here changes nothing" {
  set_time_limit(120s)
  for seed in 0..1000 {
    hotel = with_breaks(seed, late_hotel(seed, 6 + seed % 14, 10, 1 + seed % 4))
    marked = hotel.parties.map(party => Party { ..party, is_vip: not party.is_here })
    expect plan(Hotel { ..hotel, parties: marked }) == plan(hotel)
  }
}

test "a lobby of VIPs alone is served as any guests are" {
  set_time_limit(120s)
  for seed in 0..1000 {
    var hotel = late_hotel(seed, 6 + seed % 14, 10, 1 + seed % 4)
    hotel.parties.retain(party => party.is_here and (party.promised else hotel.now) <= hotel.now)
    expect plan(Hotel { ..hotel, parties: hotel.parties.map(party => vip(party)) }) == plan(hotel)
  }
}

test "a VIP's mark doesn't cost other guests their promises" {
  rooms = [
    room("101", :dirty),
    room("201", :dirty, ["king"]),
    room("202", :dirty),
    room("203", :dirty),
    room("301", :dirty, ["king", "view"]),
    room("302", :dirty, minutes: 20),
  ]
  parties = [
    vip(came("Roy", "11:30", "11:50")),
    came("Ito", "11:51", "13:10", ["king", "view"]),
    came("Lee", "11:23", "11:30"),
    Party { ..expected("Silva", "13:50", ["king"]), promised: time("13:55") },
    Party { ..came("Okafor", "11:19", "13:25"), room: "203" },
  ]
  ana = Attendant { ..attendant("Ana", 1), floor_changes_left: 1 }
  expect printed(at_noon(rooms, parties, [ana])) == """
    Desk at 12:00
      Roy (VIP)  here 11:30  101  ready 12:40, wait 40 min   promised 11:50, LATE by 50 min
      Ito        here 11:51  -    no room left               promised 13:10, BROKEN
      Lee        here 11:23  202  ready 14:15, wait 135 min  promised 11:30, LATE by 165 min
      Silva      due 13:50   201  ready 13:45, no wait       promised 13:55, kept
      Okafor     here 11:19  203  ready 13:15, wait 75 min   promised 13:25, kept

    Ana: 125 of 240 min
      12:00-12:30  101
      12:35-13:05  203  go to floor 2
      13:05-13:35  201
      13:35-14:05  202

    Left dirty: 301, 302
    """
}

test "the only VIP doesn't wait longer for being marked" {
  rooms = [
    room("101", :dirty),
    room("201", :departing(time("12:30")), ["accessible"]),
    room("202", :dirty),
    room("203", :dirty),
    room("204", :departing(time("13:00"))),
    room("301", :dirty, ["accessible"]),
  ]
  parties = [
    Party { ..expected("Ito", "13:15"), room: "101" },
    vip(waiting("Roy", "11:55", ["accessible"])),
  ]
  expect printed(at_noon(rooms, parties, [attendant("Ana", 2)])) == """
    Desk at 12:00
      Ito        due 13:15   101  ready 13:20, wait 5 min
      Roy (VIP)  here 11:55  301  ready 12:45, wait 45 min

    Ana: 70 of 240 min
      12:05-12:35  301  go to floor 3
      12:40-13:10  101  go to floor 1

    Left dirty: 201, 202, 203, 204
    """
}

// Visits hotels with full lobbies, from those that are just too large to try all lists for to some
// with over 50 parties.
fn for_each_larger_hotel<E>(check: fn(Int, Hotel) fails E) {
  for seed in 0..1500 {
    hotel = fixtures.full_lobby_hotel(seed, if seed < 6 { 80 } else { 7 + seed % 10 })
    check(seed, if seed % 4 == 0 { with_breaks(seed, hotel) } else { hotel })
  }
}

test "a hotel keeps at least as many promises with its marks as without them" {
  set_time_limit(120s)
  for_each_larger_hotel((seed, given) => {
    // The marks matter most to the promises when the VIPs' own have passed.
    var marked = with_vips(seed, given)
    for edit party in marked.parties {
      if party.is_vip and seed % 3 > 0 { party.promised = party.arrival }
      party.promised = party.promised else clock.Time(Int(party.arrival) + 90)
    }

    hotel = Hotel { ..marked, parties: marked.parties.map(one => Party { ..one, is_vip: false }) }
    expect model.promises_kept(hotel, plan(marked)) >= model.promises_kept(hotel, plan(hotel))
  })
}

test "the only VIP in the lobby never has a later room, or none, for being marked" {
  set_time_limit(120s)
  for_each_larger_hotel((seed, hotel) => {
    lobby = indexes(hotel.parties.size).filter(party => hotel.parties[party].is_here)
    if lobby.is_empty() { return }
    party = lobby[seed % lobby.size]
    :placed(unmarked) = plan(hotel).answers[party] else return

    var marked = copy hotel
    marked.parties[party].is_vip = true
    expect plan(marked).answers[party] is :placed(stay) and stay.ready_at <= unmarked.ready_at
  })
}
