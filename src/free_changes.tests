// Rule 17: a finished plan leaves no free change unmade.
import ./allocation { Demand }
import ./fixtures { at_noon, attendant, came, expected, printed, room, time, vip, waiting }
import ./hotel { Hotel, Party }
import ./model { indexes }
import ./planner { Plan, plan }

test "an attendant doesn't wait for a departure while empty rooms are dirty" {
  rooms = [
    room("201", :dirty),
    room("202", :departing(time("14:00"))),
    room("301", :dirty),
    room("302", :dirty, minutes: 35),
  ]
  parties = [
    waiting("Ito", "11:10"),
    waiting("Roy", "11:20"),
    waiting("Lee", "11:30"),
    waiting("Silva", "11:40"),
  ]
  expect printed(at_noon(rooms, parties, [attendant("Ana", 1)])) == """
    Desk at 12:00
      Ito    here 11:10  301  ready 12:45, wait 45 min
      Roy    here 11:20  302  ready 13:20, wait 80 min
      Lee    here 11:30  201  ready 13:55, wait 115 min
      Silva  here 11:40  202  ready 14:40, wait 160 min

    Ana: 135 of 240 min
      12:05-12:35  301  go to floor 3
      12:35-13:10  302
      13:15-13:45  201  go to floor 2
      14:00-14:30  202
    """
}

test "in a larger hotel, an attendant who's redirected anyway doesn't wait for a departure" {
  rooms = [
    room("201", :dirty),
    room("202", :dirty, minutes: 40),
    room("203", :dirty, minutes: 25),
    room("204", :dirty, minutes: 35),
    room("301", :dirty, minutes: 20),
    room("302", :departing(time("13:15")), minutes: 45),
  ]
  parties = [
    waiting("Ito", "11:05"),
    waiting("Roy", "11:13"),
    waiting("Lee", "11:21"),
    waiting("Silva", "11:29"),
    waiting("Okafor", "11:37"),
    waiting("Diaz", "11:45"),
  ]
  expect printed(at_noon(rooms, parties, [attendant("Ana", 3, ["302", "301"])])) == """
    Desk at 12:00
      Ito     here 11:05  301  ready 12:30, wait 30 min
      Roy     here 11:13  203  ready 13:00, wait 60 min
      Lee     here 11:21  201  ready 13:30, wait 90 min
      Silva   here 11:29  204  ready 14:05, wait 125 min
      Okafor  here 11:37  202  ready 14:45, wait 165 min
      Diaz    here 11:45  302  ready 15:35, wait 215 min

    Ana: 205 of 240 min, REDIRECTED
      12:00-12:20  301
      12:25-12:50  203  go to floor 2
      12:50-13:20  201
      13:20-13:55  204
      13:55-14:35  202
      14:40-15:25  302  go to floor 3
    """
}

test "a late guest doesn't have the slow room, if the other has time to wait for it" {
  rooms = [room("101", :dirty), room("102", :dirty, minutes: 45)]
  parties = [
    Party { ..expected("Ito", "13:30"), promised: time("13:55") },
    came("Roy", "11:52", "12:35"),
  ]
  expect printed(at_noon(rooms, parties, [attendant("Ana", 1)])) == """
    Desk at 12:00
      Ito  due 13:30   102  ready 13:25, no wait      promised 13:55, kept
      Roy  here 11:52  101  ready 12:40, wait 40 min  promised 12:35, LATE by 5 min

    Ana: 75 of 240 min
      12:00-12:30  101
      12:30-13:15  102
    """
}

test "VIPs don't wait while an attendant is idle" {
  rooms = [room("101", :dirty), room("301", :dirty)]
  parties = [vip(waiting("Ito", "11:12")), vip(waiting("Roy", "11:28"))]
  ana = attendant("Ana", 1)
  ben = attendant("Ben", 1, left: 30)
  expect printed(at_noon(rooms, parties, [ana, ben])) == """
    Desk at 12:00
      Ito (VIP)  here 11:12  101  ready 12:40, wait 40 min
      Roy (VIP)  here 11:28  301  ready 12:45, wait 45 min

    Ana: 35 of 240 min
      12:05-12:35  301  go to floor 3

    Ben: 30 of 30 min
      12:00-12:30  101
    """
}

test "a change that redirects an attendant isn't free, and has to pay" {
  rooms = [room("101", :dirty, minutes: 45), room("102", :dirty)]
  parties = [waiting("Ito", "11:50")]
  expect printed(at_noon(rooms, parties, [attendant("Ana", 1, ["101", "102"])])) == """
    Desk at 12:00
      Ito  here 11:50  101  ready 12:55, wait 55 min

    Ana: 75 of 240 min
      12:00-12:45  101
      12:45-13:15  102
    """
}

// Returns each party's wait and lateness, if their rooms pass inspection at these times.
fn losses(hotel: Hotel, times: [Int?]) -> List<(Int, Int)> {
  indexes(times.size).map(index => {
    time = times[index] else return (Int.max_value(), Int.max_value())
    (party, ready_at) = (hotel.parties[index], max(time, Int(hotel.now)))
    (
      max(ready_at - Int(max(party.arrival, hotel.now)), 0),
      if model.due(hotel, party) is some(due) and time > due { ready_at - due } else { 0 },
    )
  })
}

// The model times the lists. The rooms are shared by the planner, as allocation.tests checks.
fn check_none_is_free(hotel: Hotel, made: Plan, others: [List<List<Size>>]) {
  (demand, had) = (Demand(hotel), losses(hotel, model.told_times(hotel, made)))
  for lists in others {
    ready_at = model.ready_times(hotel, lists)
    cleaned = lists.map(list => list.filter(room => ready_at[room] is not none))
    redirected = model.redirected(hotel, cleaned)
    if indexes(lists.size).any(index => redirected[index] and not made.redirected[index]) {
      continue
    }

    shared = demand.serve_most(demand.serve_promises(ready_at), ready_at)
    got = losses(hotel, shared.held.map(offer => offer?.ready_at))
    expect got == had
      or indexes(got.size).any(party => got[party].0 > had[party].0 or got[party].1 > had[party].1)
  }
}

// Hotels of each kind, some with breaks and some with VIPs.
fn any_hotel(seed: Int, room_count: Int) -> Hotel {
  var hotel = match seed % 5 {
    0 => fixtures.random_hotel(seed, room_count, room_count, 1 + seed % 3)
    1 => fixtures.late_hotel(seed, room_count, room_count, 1 + seed % 3)
    2 => fixtures.rushed_hotel(seed, room_count, 1 + seed % 3)
    else => fixtures.full_lobby_hotel(seed, room_count)
  }

  if seed / 15 % 2 == 0 { hotel = fixtures.with_breaks(seed, hotel) }
  if seed / 30 % 2 == 0 { fixtures.with_vips(seed, hotel) } else { hotel }
}

test "in small hotels, no other lists are a free change" {
  set_time_limit(120s)
  for seed in 0..2400 {
    hotel = any_hotel(seed, 3 + seed % 4)
    if model.waiting_rooms(hotel).size > 5 { continue }
    check_none_is_free(hotel, plan(hotel), model.all_lists(hotel))
  }
}

fn check_no_move_is_free(hotel: Hotel) {
  made = plan(hotel)
  for room in model.waiting_rooms(hotel) {
    check_none_is_free(hotel, made, model.with_room_moved(model.lists_of(made), room))
  }
}

test "in larger hotels, no move of one room is a free change" {
  set_time_limit(120s)
  for seed in 0..1200 { check_no_move_is_free(any_hotel(seed, 7 + seed % 14)) }
}

test "with exactly 50 parties, no move of one room is a free change" {
  set_time_limit(120s)
  for seed in 0..6 {
    var hotel = fixtures.full_lobby_hotel(seed, 100)
    hotel.parties.truncate(50)
    hotel.attendants.truncate(8)
    check_no_move_is_free(hotel)
  }
}

test "under any policy, no move of one room is a free change" (seed: Int, policy: hotel.Policy) {
  check_no_move_is_free(Hotel { ..any_hotel(seed, 10), policy })
}

// Cleaning 101 before 201 is a free change, but leaves Ana's redirection unpaid. Her own list with
// just 101 added would have Roy wait for 202.
test "if a free change gets a redirection taken back, a VIP still has the soonest room" {
  rooms = [
    room("101", :dirty, ["accessible"], minutes: 15),
    room("102", :ready, ["accessible"]),
    room("201", :dirty, ["accessible"], minutes: 25),
    room("202", :dirty),
    room("203", :dirty),
  ]
  parties = [
    vip(waiting("Roy", "12:00")),
    waiting("Ito", "11:29", ["accessible"]),
    expected("Silva", "13:30", ["accessible"]),
  ]
  made = plan(at_noon(rooms, parties, [attendant("Ana", 3, ["202"], left: 90)]))
  expect made.answers[0] is :placed(roy) and roy.gets_key
}
