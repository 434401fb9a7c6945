import ./fixtures {
  at_noon, attendant, came, expected, minute, printed, promised, room, time, waiting,
}
import ./hotel { Attendant, Floor, Minutes, Room, Unfinished }

fn lists(hotel: Hotel) -> List<Text> {
  plan(hotel).rounds.map(round => round.stops.map(stop => hotel.rooms[stop.room].number).join(" "))
}

fn placement(hotel: Hotel, party: Size) -> Placement {
  :placed(found) = plan(hotel).answers[party] else panic("the party has no room")
  found
}

// The room with a view is last on Ana's list, and would be ready at 13:40.
fn view_last(take parties: List<Party>) -> Hotel {
  rooms = [room("101", :dirty), room("102", :dirty), room("103", :dirty, ["view"])]
  at_noon(rooms, parties, [attendant("Ana", 1, ["101", "102", "103"])])
}

test "the desk is told why a party has no room" {
  parties = [waiting("a", "11:00"), waiting("b", "11:10"), waiting("c", "11:20", ["pool"])]
  expect plan(at_noon([room("101", :ready), room("102", :dirty)], parties)) == Plan {
    answers: [
      :placed(Placement {
        room: 0,
        ready_at: minute("12:00"),
        gets_key: true,
        wait_minutes: 0,
        late_minutes: 0,
      }),
      :none_left,
      :none_suits,
    ],
    rounds: [],
    redirected: [],
    left_dirty: [1],
  }
}

test "an attendant is redirected only for a large enough gain" {
  var hotel = view_last([waiting("early", "11:00", ["view"])])
  hotel.policy.redirect_minutes = 60
  expect lists(hotel) == ["103 101 102"] and placement(hotel, 0).wait_minutes == 40
  hotel.policy.redirect_minutes = 61
  expect lists(hotel) == ["101 102 103"] and placement(hotel, 0).wait_minutes == 100
}

test "an attendant is redirected to keep a promise, and not if it's safe" {
  var hotel = view_last([promised("later", "13:39", ["view"])])
  hotel.policy.redirect_minutes = 1440
  expect lists(hotel) == ["103 101 102"] and placement(hotel, 0).late_minutes == 0
  expect lists(view_last([promised("later", "13:40", ["view"])])) == ["101 102 103"]
}

test "an idle attendant is used before a busy one is redirected" {
  var hotel = view_last([waiting("early", "11:00", ["view"])])
  hotel.attendants = [attendant("Ana", 1, ["101", "102"]), attendant("Ben", 3)]
  expect lists(hotel) == ["101 102", "103"]
}

test "even for a promise, an attendant finishes the room that they're in" {
  var hotel = view_last([promised("later", "12:45", ["view"])])
  hotel.attendants = [
    Attendant {
      ..attendant("Ana", 1, ["102", "103"]),
      unfinished: Unfinished { room: "101", minutes_left: 20 },
    },
  ]

  expect lists(hotel) == ["103 102"] and placement(hotel, 0).late_minutes == 15
}

test "even for a promise, an attendant stays within their limits" {
  (left, changes) = each((34, 2), (240, 0))
  var hotel = view_last([promised("later", "13:00", ["view"])])
  hotel.attendants = [Attendant { ..attendant("Ana", 2, left: left), floor_changes_left: changes }]
  expect plan(hotel).answers == [:none_left]
}

test "a room that's needed pushes a spare one off a full list" {
  var hotel = view_last([waiting("early", "11:00", ["view"])])
  hotel.attendants = [attendant("Ana", 1, ["101", "102"], left: 60)]
  expect lists(hotel) == ["103 101"] and plan(hotel).left_dirty == [1]
}

test "an early guest's room isn't cleaned ahead of a promised one that it would make late" {
  (at, list) = each(("13:09", "103 101"), ("13:10", "101 103"))
  early = Party { ..waiting("early", "09:00"), room: "101" }
  var hotel = view_last([early, promised("later", at, ["view"])])
  hotel.attendants = [attendant("Ana", 1, left: 60)]
  expect lists(hotel) == [list]
}

test "a room is cleaned for a later guest, to free the ready one for an early guest" {
  rooms = [
    room("101", :ready, ["king", "view"]),
    room("102", :dirty, ["twin"]),
    room("103", :dirty, ["king"]),
  ]
  parties = [waiting("early", "11:00", ["view"]), promised("later", "13:00", ["king"])]
  hotel = at_noon(rooms, parties, [attendant("Ana", 1, ["102", "103"])])
  expect lists(hotel) == ["103 102"] and placement(hotel, 0).gets_key
  expect placement(hotel, 1).room == 2 and placement(hotel, 1).late_minutes == 0
}

test "times can run past midnight" {
  var hotel = view_last([promised("night", "24:30", ["view"])])
  hotel.now = time("23:45")
  expect placement(hotel, 0).ready_at == minute("24:25")
}

test "a party is left out if one attendant is past their limit and the other can't change floors" {
  rooms = [room("101", :dirty), room("102", :dirty)]
  parties = [waiting("Ito", "11:30"), waiting("Roy", "11:40")]
  ana = Attendant {
    ..attendant("Ana", 1, ["102"], left: 10),
    unfinished: Unfinished { room: "101", minutes_left: 20 },
  }

  ben = Attendant { ..attendant("Ben", 2), floor_changes_left: 0 }
  expect printed(at_noon(rooms, parties, [ana, ben])) == """
    Desk at 12:00
      Ito  here 11:30  101  ready 12:30, wait 30 min
      Roy  here 11:40  -    no room left

    Ana: 20 of 10 min
      12:00-12:20  101  finish first

    Ben: 0 of 240 min

    Left dirty: 102
    """
}

// The only accessible room is ready, and a plain one will be at 12:05. Ito is here, and can use
// either.
fn one_accessible(ito_promised: Str, take other: Party) -> Hotel {
  rooms = [room("101", :ready, ["accessible"]), room("102", :cleaned(time("11:55")))]
  at_noon(rooms, [Party { ..waiting("Ito", "11:50"), promised: time(ito_promised) }, other])
}

test "when one of two promises has to be missed, both parties still get rooms" {
  expect printed(one_accessible("12:00", promised("Okafor", "15:00", ["accessible"]))) == """
    Desk at 12:00
      Ito     here 11:50  102  ready 12:05, wait 5 min  promised 12:00, LATE by 5 min
      Okafor  due 15:00   101  ready, hold it           promised 15:00, kept
    """
}

test "a guest whose promise is missed anyway waits longer, so that another has a room" {
  expect printed(one_accessible("11:50", expected("Okafor", "15:00", ["accessible"]))) == """
    Desk at 12:00
      Ito     here 11:50  102  ready 12:05, wait 5 min  promised 11:50, LATE by 15 min
      Okafor  due 15:00   101  ready, hold it
    """
}

test "a promise that's kept isn't given up for a party without one" {
  expect printed(one_accessible("12:00", expected("Okafor", "15:00", ["accessible"]))) == """
    Desk at 12:00
      Ito     here 11:50  101  give the key  promised 12:00, kept
      Okafor  due 15:00   -    no room left
    """
}

test "a late guest waits no longer if a guest without a promise can have a room anyway" {
  var hotel = one_accessible("11:50", expected("Okafor", "15:00", ["accessible"]))
  hotel.rooms.push(room("103", :dirty, ["accessible"]))
  hotel.attendants.push(attendant("Ana", 1))
  expect printed(hotel) == """
    Desk at 12:00
      Ito     here 11:50  101  give the key          promised 11:50, LATE by 10 min
      Okafor  due 15:00   103  ready 12:40, no wait

    Ana: 30 of 240 min
      12:00-12:30  103
    """
}

test "a late guest doesn't lose their room to a party without a promise" {
  var hotel = one_accessible("11:50", expected("Okafor", "15:00", ["accessible"]))
  hotel.rooms.truncate(1)
  expect printed(hotel) == """
    Desk at 12:00
      Ito     here 11:50  101  give the key  promised 11:50, LATE by 10 min
      Okafor  due 15:00   -    no room left
    """
}

test "an attendant is redirected to house one more party, rather than a late guest waiting longer" {
  var hotel = one_accessible("11:50", expected("Okafor", "15:00", ["accessible"]))
  hotel.rooms += [room("103", :dirty, ["accessible"]), room("104", :dirty)]
  hotel.attendants.push(attendant("Ana", 1, ["104"], left: 30))
  expect lists(hotel) == ["103"] and placement(hotel, 0).gets_key
}

test "a room is cleaned for a late guest who gives theirs up, and as soon as can be" {
  (list, left) = each((List<Text>(), Minutes(240)), (["102", "103"], 240), (["102"], 30))
  rooms = [
    room("101", :ready, ["king", "accessible"]),
    room("102", :dirty),
    room("103", :dirty, ["king"]),
  ]
  late = Party { ..waiting("late", "11:50", ["king"]), promised: time("11:50") }
  parties = [late, expected("Okafor", "15:00", ["accessible"])]
  hotel = at_noon(rooms, parties, [attendant("Ana", 1, list, left)])
  expect placement(hotel, 0).ready_at == minute("12:40") and placement(hotel, 1).room == 0
}

// Ana is to wait for 201's guest to leave, and only then clean 202.
fn idle_until_departure() -> Hotel {
  rooms = [room("201", :departing(time("12:30")), ["king"]), room("202", :dirty, ["king"])]
  parties = [promised("Roy", "13:00", ["king"]), promised("Silva", "14:00", ["king"])]
  at_noon(rooms, parties, [attendant("Ana", 2, ["201", "202"])])
}

const both_kept = """
  Desk at 12:00
    Roy    due 13:00  202  ready 12:40, no wait  promised 13:00, kept
    Silva  due 14:00  201  ready 13:10, no wait  promised 14:00, kept

  Ana: 60 of 240 min, REDIRECTED
    12:00-12:30  202
    12:30-13:00  201
  """

test "an attendant doesn't stand idle while a promise is missed" {
  expect printed(idle_until_departure()) == both_kept
}

// Adds three floors of rooms that nobody needs, each with an attendant who can't leave it.
fn with_more_floors(take hotel: Hotel) -> Hotel {
  for (name, floor) in [("Ben", Floor(3)), ("Cleo", 4), ("Dev", 5)] {
    numbers: List<Text> = ["{floor}01", "{floor}02"]
    hotel.rooms += numbers.map(number => room(number, :dirty, ["twin"]))
    hotel.attendants.push(attendant(name, floor, numbers))
  }

  for edit each_one in hotel.attendants { each_one.floor_changes_left = 0 }
  hotel
}

test "in a larger hotel, an idle attendant is redirected for a promise, and the rest are left alone" {
  expect printed(with_more_floors(idle_until_departure())) == both_kept + "\n\n" + """
    Ben: 60 of 240 min
      12:00-12:30  301
      12:30-13:00  302

    Cleo: 60 of 240 min
      12:00-12:30  401
      12:30-13:00  402

    Dev: 60 of 240 min
      12:00-12:30  501
      12:30-13:00  502
    """
}

// Ana has no work, and too little time for 301. Ben has time for either room, but not for both.
fn idle_beside_dirty_room() -> Hotel {
  rooms = [room("301", :dirty, minutes: 45), room("302", :dirty, ["view"])]
  parties = [promised("Roy", "13:00"), promised("Silva", "14:00", ["view"])]
  at_noon(rooms, parties, [attendant("Ana", 3, left: 30), attendant("Ben", 3, ["302"], left: 60)])
}

test "an attendant takes over a short room, so that another has time for a long one" {
  expect printed(idle_beside_dirty_room()) == """
    Desk at 12:00
      Roy    due 13:00  301  ready 12:55, no wait  promised 13:00, kept
      Silva  due 14:00  302  ready 12:40, no wait  promised 14:00, kept

    Ana: 30 of 30 min
      12:00-12:30  302

    Ben: 45 of 60 min, REDIRECTED
      12:00-12:45  301
    """
}

// Repeats a hotel's one floor. Nobody may change floors, but any party may have a room on any.
fn with_floors(one: Hotel, count: Int) -> Hotel {
  var hotel = at_noon([])
  for floor in 0..count {
    hotel.rooms += one.rooms.map(room => Room {
      ..room,
      number: "{floor}-{room.number}",
      floor: Floor(floor),
    })

    hotel.parties += one.parties.map(party => Party { ..party, name: "{floor}-{party.name}" })
    hotel.attendants += one.attendants.map(given => Attendant {
      ..attendant(
        "{floor}-{given.name}",
        Floor(floor),
        given.list.map(number => "{floor}-{number}"),
        given.work_minutes_left,
      ),
      floor_changes_left: 0,
    })
  }

  hotel
}

fn kept_and_redirected(hotel: Hotel) -> (Int, Int) {
  made = plan(hotel)
  (
    made.answers.count(answer => answer is :placed(stay) and stay.late_minutes == 0),
    made.redirected.count(is_redirected => is_redirected),
  )
}

test "on every floor of a large hotel, no attendant is idle while a promise is missed" {
  expect kept_and_redirected(with_floors(idle_beside_dirty_room(), 20)) == (40, 20)
  expect kept_and_redirected(with_floors(idle_until_departure(), 20)) == (40, 20)
}

test "the one floor where a handover helps is found among many where it doesn't" {
  var hotel = with_floors(idle_beside_dirty_room(), 20)
  hotel.attendants.retain(one => one.name.ends_with("Ben") or one.floor == 13)
  expect kept_and_redirected(hotel) == (21, 1)
}

// The same two rooms are wanted by guests who have no promises, or whose promises are missed
// anyway.
fn idle_beside_left_out_guest(promise: Str?) -> Hotel {
  var hotel = idle_beside_dirty_room()
  for edit party in hotel.parties { party.promised = promise.map(at => time(at)) }

  hotel
}

test "an attendant takes over a short room, so that nobody is told that no room is left" {
  expect lists(idle_beside_left_out_guest(each(none, "12:10"))) == ["302", "301"]
}

test "on every floor of a large hotel, a short room is taken over so that nobody is left out" {
  made = plan(with_floors(idle_beside_left_out_guest(each(none, "12:10")), 20))
  expect made.answers.all(answer => answer is :placed(_))
}

// Roy's promise is kept in 101 too, if Ana goes straight there and leaves 201 to Ben.
test "a promised guest isn't left out while an attendant is idle and an early guest has a room" {
  rooms = [room("101", :dirty), room("201", :dirty, minutes: 20)]
  okafor = Party { ..promised("Okafor", "11:40"), room: "201" }
  ben = Attendant { ..attendant("Ben", 2), floor_changes_left: 0 }
  parties = [promised("Roy", "12:50"), okafor, waiting("Ito", "11:15")]
  hotel = at_noon(rooms, parties, [Attendant { ..ben, name: "Ana", floor_changes_left: 1 }, ben])
  expect plan(hotel).answers.map(answer => answer is :placed(_)) == [true, true, false]
}

// Ana has no list, and time for one of the two rooms.
fn one_room_for_two(take ito: Party, take roy: Party) -> Hotel {
  rooms = [room("101", :dirty, ["twin"]), room("102", :dirty, ["king"])]
  parties = [Party { ..roy, needs: ["twin"] }, Party { ..ito, needs: ["king"] }]
  at_noon(rooms, parties, [attendant("Ana", 1, left: 30)])
}

test "if there's only time to clean one room, it's for the guest who came first" {
  roy = each(waiting("Roy", "11:55"), expected("Roy", "15:00"))
  expect lists(one_room_for_two(waiting("Ito", "10:00"), roy)) == ["102"]
}

test "if there's only time to clean one room, it's for the earlier promise, even if both are missed" {
  ito = Party { ..waiting("Ito", "11:00"), promised: time("11:00") }
  expect lists(one_room_for_two(ito, promised("Roy", "12:30"))) == ["102"]
}

test "a promise isn't missed when the early guests have left the lists one move from keeping it" {
  rooms = [
    room("101", :dirty, minutes: 15),
    room("102", :dirty, minutes: 20),
    room("103", :dirty, minutes: 25),
    room("104", :dirty),
    room("105", :dirty, minutes: 40),
    room("301", :dirty),
  ]
  parties = [
    came("Ito", "11:00", "12:30"),
    Party { ..expected("Roy", "13:15"), promised: time("12:50") },
    came("Lee", "11:15", "14:10"),
    Party { ..expected("Silva", "12:40"), promised: time("14:20") },
  ]
  expect printed(at_noon(rooms, parties, [attendant("Ana", 2, ["104"], left: 110)])) == """
    Desk at 12:00
      Ito    here 11:00  101  ready 12:30, wait 30 min  promised 12:30, kept
      Roy    due 13:15   102  ready 12:50, no wait      promised 12:50, kept
      Lee    here 11:15  103  ready 13:15, wait 75 min  promised 14:10, kept
      Silva  due 12:40   104  ready 13:45, wait 65 min  promised 14:20, kept

    Ana: 95 of 110 min, REDIRECTED
      12:05-12:20  101  go to floor 1
      12:20-12:40  102
      12:40-13:05  103
      13:05-13:35  104

    Left dirty: 105, 301
    """
}

test "the check of rule 14 fails a plan that gives a like guest a sooner room, or the only one" {
  parties = [waiting("Ito", "11:00", ["king", "view"]), waiting("Roy", "11:50", ["view", "king"])]
  rooms = [room("101", :ready, ["king", "view"]), room("102", :dirty, ["king", "view"])]
  var hotel = at_noon(rooms, parties, [attendant("Ana", 1, left: each(0, 30))])
  unmarked = plan(hotel).answers
  hotel.parties[1].is_vip = true
  expect not serves_vips_first(hotel, unmarked) and serves_vips_first(hotel, plan(hotel).answers)
}
