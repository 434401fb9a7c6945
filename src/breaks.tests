// Where breaks go in a round, and what they mean for the guests.
import ./fixtures {
  at_noon, attendant, expected, minute, pause, printed, promised, room, time, waiting,
}
import ./hotel { Attendant, Break, Hotel, Party, Room, Unfinished }
import ./planner { plan }

// Ana is on the first floor.
fn ana(take list: List<Text>, take breaks: List<Break>) -> Attendant {
  Attendant { ..attendant("Ana", 1, list), breaks }
}

// Returns the rows of the only round, in a hotel with no parties.
fn rows(take rooms: List<Room>, take only: Attendant) -> List<Text> {
  lines = printed(at_noon(rooms, attendants: [only]))
  lines.lines().filter(line => line.starts_with(" ")).map(line => line.words().list().join(" "))
}

test "the clean room is held for a promise that a break would make the other miss" {
  rooms = [room("101", :inspected(time("11:30"))), room("102", :dirty)]
  parties = [waiting("Ito", "11:50"), promised("Okafor", "13:00")]
  expect printed(at_noon(rooms, parties, [ana(["102"], [pause(30, "12:15")])])) == """
    Desk at 12:00
      Ito     here 11:50  102  ready 13:25, wait 85 min
      Okafor  due 13:00   101  ready, hold it            promised 13:00, kept

    Ana: 30 of 240 min
      12:15-12:45  break
      12:45-13:15  102
    """
}

test "a break waits as long as it can, comes before a change of floor, and isn't work" {
  rooms = [room("101", :dirty), room("102", :dirty), room("201", :dirty, ["suite"])]
  breaks = [pause(30, "12:00", "13:00"), pause(15, "14:30", "15:00")]
  only = Attendant { ..ana(["101", "102", "201"], breaks), work_minutes_left: 95 }
  expect printed(at_noon(rooms, [promised("Silva", "15:00", ["suite"])], [only])) == """
    Desk at 12:00
      Silva  due 15:00  201  ready 14:15, no wait  promised 15:00, kept

    Ana: 95 of 95 min
      12:00-12:30  101
      12:30-13:00  102
      13:00-13:30  break
      13:35-14:05  201    go to floor 2
      14:30-14:45  break
    """
}

test "a break is taken while waiting for a guest to leave, unless it would delay the room" {
  lunch = ana([], [pause(30, "12:00", "14:00")])
  expect rows([room("101", :departing(time("12:30")))], lunch)
    == ["12:00-12:30 break", "12:30-13:00 101"]
  expect rows([room("101", :departing(time("12:29")))], lunch)
    == ["12:29-12:59 101", "12:59-13:29 break"]
  expect rows([room("201", :departing(time("12:35")))], lunch)
    == ["12:00-12:30 break", "12:35-13:05 201 go to floor 2"]
  expect rows([room("201", :departing(time("12:34")))], lunch)
    == ["12:34-13:04 201 go to floor 2", "13:04-13:34 break"]
}

test "a break that puts a room off can bring the next break before it too" {
  expect rows(
    [room("101", :dirty)],
    ana(["101"], [pause(20, "12:10"), pause(10, "12:40", "12:59")]),
  ) == ["12:10-12:30 break", "12:40-12:50 break", "12:50-13:20 101"]
}

test "a room that a break pushes past the end of the shift is dropped, and doesn't move the break" {
  rooms = [room("101", :dirty, minutes: 45), room("102", :dirty)]
  only = Attendant { ..ana(["101", "102"], [pause(30, "12:00", "12:30")]), ends: time("13:14") }
  expect rows(rooms, only) == ["12:00-12:30 102", "12:30-13:00 break"]
  expect plan(at_noon(rooms, attendants: [only])).redirected == [false]
}

test "a break that can't begin in time is taken in full as soon as it can be, even past the end" {
  lunch = ana([], [pause(30, "11:00", "12:10")])
  busy = Attendant { ..lunch, unfinished: Unfinished { room: "101", minutes_left: 20 } }
  rooms = [room("101", :dirty), room("102", :dirty)]
  expect rows(rooms, busy)
    == ["12:00-12:20 101 finish first", "12:20-12:50 break LATE", "12:50-13:20 102"]
  expect rows(rooms, Attendant { ..busy, ends: time("12:40") })
    == ["12:00-12:20 101 finish first", "12:20-12:50 break LATE"]
  expect rows([], Attendant { ..lunch, starts: time("12:10") }) == ["12:10-12:40 break"]
  expect rows([], Attendant { ..lunch, starts: time("12:11") }) == ["12:11-12:41 break LATE"]
  expect rows([], ana([], [pause(30, "11:00"), pause(10, "12:15")]))
    == ["12:00-12:30 break LATE", "12:30-12:40 break LATE"]
}

test "an attendant is redirected to clean a promised room before their break" {
  rooms = [room("101", :dirty, ["king"]), room("102", :dirty, ["accessible"])]
  parties = [promised("Okafor", "13:15", ["accessible"]), expected("Roy", "15:00", ["king"])]
  ben = Attendant { ..attendant("Ben", 2, left: 0), breaks: [pause(10, "11:00", "11:59")] }
  hotel = at_noon(rooms, parties, [ana(["101", "102"], [pause(30, "12:30", "12:45")]), ben])
  expect printed(hotel) == """
    Desk at 12:00
      Okafor  due 13:15  102  ready 12:40, no wait  promised 13:15, kept
      Roy     due 15:00  101  ready 13:40, no wait

    Ana: 60 of 240 min, REDIRECTED
      12:00-12:30  102
      12:30-13:00  break
      13:00-13:30  101

    Ben: 0 of 0 min
      12:00-12:10  break  LATE
    """
}

// Ana's break is at 12:30. Silva's suite takes too long to come before it. If she goes up to clean
// 202 first, which nobody needs, she saves the change of floor after it.
fn suite_after_break(take silva: Party) -> Hotel {
  rooms = [
    room("201", :dirty, ["suite"]),
    room("202", :dirty, minutes: 20),
    room("101", :dirty, minutes: 20),
  ]
  at_noon(rooms, [Party { ..silva, needs: ["suite"] }], [ana([], [pause(30, "12:30")])])
}

fn is_suite_ready_first(hotel: Hotel) -> Bool {
  plan(hotel).answers[0] is :placed(stay) and stay.ready_at == minute("13:40")
}

test "a spare room fills the time before a break, and the change of floor is made for it" {
  rooms = [room("201", :dirty, ["suite"]), room("202", :dirty, minutes: 20)]
  parties = [promised("Silva", "13:40", ["suite"])]
  ana = Attendant { ..attendant("Ana", 1), breaks: [pause(30, "12:30")] }
  expect printed(at_noon(rooms, parties, [ana])) == """
    Desk at 12:00
      Silva  due 13:40  201  ready 13:40, no wait  promised 13:40, kept

    Ana: 55 of 240 min
      12:05-12:25  202    go to floor 2
      12:30-13:00  break
      13:00-13:30  201
    """
}

test "a room that nobody needs is cleaned first, if changing floors before a break keeps a promise" {
  expect is_suite_ready_first(suite_after_break(promised("Silva", "13:40")))
}

test "a room that nobody needs is cleaned first, if the needed room only then fits in the shift" {
  var hotel = suite_after_break(each(promised("Silva", "15:00"), waiting("Silva", "11:00")))
  hotel.attendants[0].ends = time("13:30")
  expect is_suite_ready_first(hotel)
}

// While Ana waits for 101's guest, her break delays nothing. Otherwise it comes between 102
// and 103.
test "a room that nobody needs is cleaned first, if that gets a break out of the way of a promise" {
  rooms = [
    room("103", :departing(time("12:50")), ["king"]),
    room("102", :departing(time("12:29")), ["twin"]),
    room("101", :departing(time("12:30")), minutes: 10),
  ]
  parties = [promised("Roy", "13:20", ["twin"]), promised("Silva", "13:50", ["king"])]
  hotel = at_noon(rooms, parties, [ana([], [pause(30, "12:00", "13:00")])])
  expect plan(hotel).answers.all(answer => answer is :placed(stay) and stay.late_minutes == 0)
}

// With more than three attendants, not all lists are tried.
fn with_idle_staff(take hotel: Hotel) -> Hotel {
  for name in ["Ben", "Cleo", "Dev"] { hotel.attendants.push(attendant(name, 1, left: 0)) }
  hotel
}

// Ben could have 202 ready in time for Roy, but then Silva's suite would be late instead.
test "in a larger hotel, a room isn't taken off a list if a promise after the break depends on it" {
  var hotel = with_idle_staff(suite_after_break(promised("Silva", "13:40")))
  hotel.parties.push(Party { ..promised("Roy", "12:30"), room: "202" })
  hotel.attendants[0].list = ["202", "201"]
  hotel.attendants[1] = Attendant { ..attendant("Ben", 2, left: 20), floor_changes_left: 0 }
  expect is_suite_ready_first(hotel) and not plan(hotel).redirected[0]
}

test "in a larger hotel, a room that nobody needs is cleaned first to keep a promise" {
  var hotel = with_idle_staff(suite_after_break(promised("Silva", "13:40")))
  hotel.attendants[0].list = each([], ["201"], ["201", "202"], ["101", "201"])
  hotel.attendants[0].work_minutes_left = each(75, 240)
  expect is_suite_ready_first(hotel)
}

test "in a larger hotel, a room that nobody needs is cleaned first to fit a promised one in the shift" {
  var hotel = with_idle_staff(suite_after_break(promised("Silva", "15:00")))
  hotel.attendants[0].ends = time("13:30")
  expect is_suite_ready_first(hotel)
}
