// VIPs: the ticket's cases, and how they bear on what's cleaned.
import json
import ./fixtures { at_noon, attendant, expected, minute, promised, room, time, vip, waiting }
import ./hotel { Hotel, Party, Room }
import ./model { lists_of }
import ./planner { plan }
import ./report

fn printed(input: Str) -> Text {
  hotel = json.decode_strict<Hotel>(input)
  report.render(hotel, plan(hotel)).trim_end()
}

test "a VIP has the ready room, ahead of a guest who came first" {
  input = `
    {"now": "12:00",
     "rooms": [
       {"number": "101", "floor": 1, "state": "ready"},
       {"number": "102", "floor": 1, "state": "dirty"}],
     "parties": [
       {"name": "Ito", "arrival": "11:20", "is_here": true, "is_vip": false},
       {"name": "Roy", "arrival": "11:50", "is_here": true, "is_vip": true}],
     "attendants": [
       {"name": "Ana", "floor": 1, "work_minutes_left": 180, "list": ["102"]}]}
    `
  expect printed(input) == """
    Desk at 12:00
      Ito        here 11:20  102  ready 12:40, wait 40 min
      Roy (VIP)  here 11:50  101  give the key

    Ana: 30 of 180 min
      12:00-12:30  102
    """
}

test "VIPs are served in the order that they came, with or without a promise" {
  input = `
    {"now": "12:00",
     "rooms": [
       {"number": "101", "floor": 1, "state": "ready"},
       {"number": "102", "floor": 1, "state": "dirty"},
       {"number": "103", "floor": 1, "state": "dirty"}],
     "parties": [
       {"name": "Ito", "arrival": "11:10", "is_here": true},
       {"name": "Roy", "arrival": "11:50", "is_here": true, "is_vip": true},
       {"name": "Silva", "arrival": "11:40", "is_here": true, "is_vip": true,
        "promised": "15:00"}],
     "attendants": [
       {"name": "Ana", "floor": 1, "work_minutes_left": 180, "list": ["102", "103"]}]}
    `
  expect printed(input) == """
    Desk at 12:00
      Ito          here 11:10  103  ready 13:10, wait 70 min
      Roy (VIP)    here 11:50  102  ready 12:40, wait 40 min
      Silva (VIP)  here 11:40  101  give the key              promised 15:00, kept

    Ana: 60 of 180 min
      12:00-12:30  102
      12:30-13:00  103
    """
}

test "if there's only one room, the VIP has it" {
  input = `
    {"now": "12:00",
     "rooms": [
       {"number": "101", "floor": 1, "state": "ready"}],
     "parties": [
       {"name": "Ito", "arrival": "11:20", "is_here": true},
       {"name": "Roy", "arrival": "11:50", "is_here": true, "is_vip": true}]}
    `
  expect printed(input) == """
    Desk at 12:00
      Ito        here 11:20  -    no room left
      Roy (VIP)  here 11:50  101  give the key
    """
}

test "a VIP has the soonest room, even if another guest then waits longer than they're spared" {
  input = `
    {"now": "12:00",
     "rooms": [
       {"number": "101", "floor": 1, "state": "ready", "features": ["king", "view"]},
       {"number": "102", "floor": 1, "state": "dirty", "features": ["king"]},
       {"number": "103", "floor": 1, "state": "dirty", "features": ["view"]}],
     "parties": [
       {"name": "Ito", "arrival": "11:30", "is_here": true, "needs": ["view"]},
       {"name": "Roy", "arrival": "11:50", "is_here": true, "needs": ["king"], "is_vip": true}],
     "attendants": [
       {"name": "Ana", "floor": 1, "work_minutes_left": 180,
        "unfinished": {"room": "102", "minutes_left": 15}, "list": ["103"]}]}
    `
  expect printed(input) == """
    Desk at 12:00
      Ito        here 11:30  103  ready 12:55, wait 55 min
      Roy (VIP)  here 11:50  101  give the key

    Ana: 45 of 180 min
      12:00-12:15  102  finish first
      12:15-12:45  103
    """
}

test "a VIP waits for a later room where that houses one more party" {
  input = `
    {"now": "12:00",
     "rooms": [
       {"number": "101", "floor": 1, "state": "ready", "features": ["king", "accessible"]},
       {"number": "102", "floor": 1, "state": "dirty", "features": ["king"]}],
     "parties": [
       {"name": "Ito", "arrival": "11:55", "is_here": true, "needs": ["accessible"]},
       {"name": "Roy", "arrival": "11:50", "is_here": true, "needs": ["king"], "is_vip": true}],
     "attendants": [
       {"name": "Ana", "floor": 1, "work_minutes_left": 180, "list": ["102"]}]}
    `
  expect printed(input) == """
    Desk at 12:00
      Ito        here 11:55  101  give the key
      Roy (VIP)  here 11:50  102  ready 12:40, wait 40 min

    Ana: 30 of 180 min
      12:00-12:30  102
    """
}

test "where there's a choice of what to clean next, the VIP's room comes first" {
  input = `
    {"now": "12:00",
     "rooms": [
       {"number": "101", "floor": 1, "state": "dirty", "features": ["king"]},
       {"number": "102", "floor": 1, "state": "dirty", "features": ["suite"],
        "cleaning_minutes": 45}],
     "parties": [
       {"name": "Ito", "arrival": "11:20", "is_here": true, "needs": ["king"]},
       {"name": "Roy", "arrival": "11:50", "is_here": true, "needs": ["suite"], "is_vip": true}],
     "attendants": [
       {"name": "Ana", "floor": 1, "work_minutes_left": 180,
        "breaks": [{"minutes": 30, "earliest": "12:00", "latest": "13:00"}]}]}
    `
  expect printed(input) == """
    Desk at 12:00
      Ito        here 11:20  101  ready 13:55, wait 115 min
      Roy (VIP)  here 11:50  102  ready 12:55, wait 55 min

    Ana: 75 of 180 min
      12:00-12:45  102
      12:45-13:15  break
      13:15-13:45  101
    """
}

test "no attendant is redirected just to move a wait from a VIP to another guest" {
  input = `
    {"now": "12:00",
     "rooms": [
       {"number": "101", "floor": 1, "state": "dirty", "features": ["king"]},
       {"number": "102", "floor": 1, "state": "dirty", "features": ["suite"]}],
     "parties": [
       {"name": "Ito", "arrival": "11:20", "is_here": true, "needs": ["king"]},
       {"name": "Roy", "arrival": "11:50", "is_here": true, "needs": ["suite"], "is_vip": true}],
     "attendants": [
       {"name": "Ana", "floor": 1, "work_minutes_left": 180, "list": ["101", "102"]}]}
    `
  expect printed(input) == """
    Desk at 12:00
      Ito        here 11:20  101  ready 12:40, wait 40 min
      Roy (VIP)  here 11:50  102  ready 13:10, wait 70 min

    Ana: 60 of 180 min
      12:00-12:30  101
      12:30-13:00  102
    """
}

test "a VIP who isn't here yet is planned for like anyone else" {
  input = `
    {"now": "12:00",
     "rooms": [
       {"number": "101", "floor": 1, "state": "ready"},
       {"number": "102", "floor": 1, "state": "dirty"}],
     "parties": [
       {"name": "Ito", "arrival": "11:50", "is_here": true},
       {"name": "Roy", "arrival": "12:10", "is_vip": true}],
     "attendants": [
       {"name": "Ana", "floor": 1, "work_minutes_left": 180, "list": ["102"]}]}
    `
  expect printed(input) == """
    Desk at 12:00
      Ito        here 11:50  101  give the key
      Roy (VIP)  due 12:10   102  ready 12:40, wait 30 min

    Ana: 30 of 180 min
      12:00-12:30  102
    """
}

// Returns the rooms on the first attendant's round.
fn cleaned(hotel: Hotel) -> Text {
  lists_of(plan(hotel))[0].map(room => hotel.rooms[room].number).join(" ")
}

// The suite takes an hour, and each king ten minutes.
fn suite_and_kings(take list: List<Text>, take others: List<Party>) -> Hotel {
  rooms = [
    Room { ..room("101", :dirty, ["suite"]), cleaning_minutes: 60 },
    Room { ..room("102", :dirty, ["king"]), cleaning_minutes: 10 },
    Room { ..room("103", :dirty, ["king"]), cleaning_minutes: 10 },
  ]
  at_noon(rooms, [vip(waiting("Roy", "11:50", ["suite"]))] + others, [attendant("Ana", 1, list)])
}

test "a redirection for a VIP has to save what it would for anyone" {
  (redirect_minutes, list) = each((20, "101 102 103"), (21, "102 103 101"))
  var hotel = suite_and_kings(["102", "103", "101"], [])
  hotel.parties.push(expected("Ito", "15:00", ["king"]))
  hotel.policy.redirect_minutes = redirect_minutes
  expect cleaned(hotel) == list
}

test "an attendant isn't redirected away from a VIP's room, however much the others would save" {
  kings = [waiting("Ito", "11:00", ["king"]), waiting("Silva", "11:10", ["king"])]
  var hotel = suite_and_kings(["101", "102", "103"], kings)
  expect cleaned(hotel) == "101 102 103"
  hotel.parties[0].is_vip = false
  expect cleaned(hotel).ends_with("101")
}

test "a VIP's room isn't cleaned ahead of a promised one that it would make late, or later" {
  (at, list) = each(("13:20", "101 102 103"), ("13:19", "102 101 103"), ("12:10", "102 101 103"))
  expect cleaned(suite_and_kings([], [promised("Ito", at, ["king"])])) == list
}

test "of two guests whose promises have passed, the VIP's room is cleaned first" {
  var hotel = suite_and_kings([], [waiting("Ito", "11:00", ["king"])])
  for edit party in hotel.parties { party.promised = party.arrival }
  expect cleaned(hotel) == "101 102 103"
}

test "with time for only one guest's room, it's the VIP's, unless that takes a redirection" {
  (had, list) = each((List<Text>(), "101"), (["102"], "102 103"))
  var hotel = suite_and_kings(had, [waiting("Ito", "11:00", ["king"])])
  hotel.attendants[0].work_minutes_left = 60
  expect cleaned(hotel) == list
}

test "but two other guests are housed sooner than one VIP" {
  kings = [waiting("Ito", "11:55", ["king"]), waiting("Silva", "11:55", ["king"])]
  var hotel = suite_and_kings([], kings)
  hotel.attendants[0].work_minutes_left = 60
  expect plan(hotel).answers.map(answer => answer is :placed(_)) == [false, true, true]
}
