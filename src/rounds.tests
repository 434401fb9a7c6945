import ./fixtures { at_noon, attendant, minute, room, time }
import ./hotel { Unfinished }

fn stop(index: Size, start: Str, finish: Str) -> Stop {
  Stop { room: index, start: minute(start), finish: minute(finish) }
}

test "a round allows for travel, departures and inspection" {
  rooms = [room("101", :dirty), room("201", :dirty), room("202", :departing(time("14:00")))]
  schedule = Housekeeping(at_noon(rooms, attendants: [attendant("Ana", 1)])).lay_out([[0, 1, 2]])
  expect schedule.rounds[0] == Round {
    stops: [stop(0, "12:00", "12:30"), stop(1, "12:35", "13:05"), stop(2, "14:00", "14:30")],
    work_minutes: 95,
    floor_changes: 1,
  }

  expect schedule.ready_at == [minute("12:40"), minute("13:15"), minute("14:40")]
}

test "only an inspected room is ready now" {
  rooms = [
    room("101", :ready),
    room("102", :cleaned(time("11:55"))),
    room("103", :cleaned(time("09:00"))),
    room("104", :dirty),
    room("105", :unavailable),
  ]

  expect Housekeeping(at_noon(rooms)).lay_out([]).ready_at
    == [minute("12:00"), minute("12:05"), minute("12:01"), none, none]
}

test "a guest who should have left is given more time, and one whose time is to come isn't" {
  (leaves, start, finish) =
    each(("11:00", "13:00", "13:30"), ("12:00", "12:30", "13:00"), ("12:01", "12:01", "12:31"))
  rooms = [room("101", :departing(time(leaves)))]
  schedule = Housekeeping(at_noon(rooms, attendants: [attendant("Ana", 1)])).lay_out([[0]])
  expect schedule.rounds[0].stops == [stop(0, start, finish)]
}

test "work stops exactly at the limit, and travel counts as work" {
  rooms = [room("101", :dirty), room("201", :dirty)]
  (left, list) = each((29, List<Size>()), (30, [0]), (64, [0]), (65, [0, 1]))
  hotel = at_noon(rooms, attendants: [attendant("Ana", 1, left: left)])
  expect Housekeeping(hotel).lay_out([[0, 1]]).lists() == [list]
}

test "a room that takes one floor change too many is passed over" {
  rooms = [room("201", :dirty), room("301", :dirty), room("401", :dirty), room("302", :dirty)]
  hotel = at_noon(rooms, attendants: [attendant("Ana", 1)])
  expect Housekeeping(hotel).lay_out([[0, 1, 2, 3]]).lists() == [[0, 1, 3]]
}

test "a room is cleaned once, and only if it needs it" {
  rooms = [room("101", :dirty), room("102", :ready), room("103", :unavailable)]
  hotel = at_noon(rooms, attendants: [attendant("Ana", 1), attendant("Ben", 1)])
  expect Housekeeping(hotel).lay_out([[0, 0, 1], [2, 0]]).lists() == [[0], []]
}

test "an unfinished room comes first, even past the limit, and nobody else is sent to it" {
  (left, stops) = each((240, [stop(1, "12:20", "12:50")][..]), (10, []))
  ana = Attendant {
    ..attendant("Ana", 1, left: left),
    unfinished: Unfinished { room: "101", minutes_left: 20 },
  }

  hotel =
    at_noon([room("101", :dirty), room("102", :dirty)], attendants: [attendant("Ben", 1), ana])
  schedule = Housekeeping(hotel).lay_out([[0], [1]])
  expect schedule.rounds[0].stops.is_empty() and schedule.rounds[1].stops == stops
  expect schedule.ready_at[0] == minute("12:30")
}
