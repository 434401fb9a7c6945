// Attendants who come on duty later, or go home.
import ./fixtures {
  at_noon, attendant, expected, printed, promised, room, time, waiting, with_breaks,
}
import ./hotel { Attendant, Hotel, Policy, Unfinished }
import ./model
import ./planner { plan }

test "a room that no longer fits in a shift goes to the next one, and nobody is redirected" {
  hotel = Hotel {
    now: time("15:30"),
    rooms: [room("101", :dirty, ["king"]), room("102", :dirty, ["twin"])],
    parties: [promised("Okafor", "16:10", ["king"]), expected("Roy", "17:30", ["twin"])],
    attendants: [
      Attendant {
        ..attendant("Ana", 1, ["101", "102"], left: 120),
        starts: time("08:00"),
        ends: time("16:00"),
      },
      Attendant { ..attendant("Cy", 2), starts: time("17:00"), ends: time("22:00") },
    ],
  }

  expect printed(hotel) == """
    Desk at 15:30
      Okafor  due 16:10  101  ready 16:10, no wait      promised 16:10, kept
      Roy     due 17:30  102  ready 17:45, wait 15 min

    Ana: 30 of 120 min
      15:30-16:00  101

    Cy: 35 of 240 min
      17:05-17:35  102  go to floor 1
    """
}

test "an unfinished room is finished even after the shift ends, and nothing more is given" {
  ana = Attendant {
    ..attendant("Ana", 1, ["102"]),
    unfinished: Unfinished { room: "101", minutes_left: 20 },
    ends: time(each("11:00", "12:10", "12:49")),
  }

  hotel = at_noon([room("101", :dirty), room("102", :dirty)], [waiting("Ito", "11:50")], [ana])
  expect printed(hotel) == """
    Desk at 12:00
      Ito  here 11:50  101  ready 12:30, wait 30 min

    Ana: 20 of 240 min
      12:00-12:20  101  finish first

    Left dirty: 102
    """
}

test "redirecting an attendant who hasn't started has to pay" {
  (redirect_minutes, is_redirected) = each((30, true), (31, false))
  cy = Attendant { ..attendant("Cy", 1, ["101", "102"]), starts: time("17:00") }
  rooms = [room("101", :dirty), room("102", :dirty, ["view"])]
  var hotel = at_noon(rooms, [waiting("Ito", "11:50", ["view"])], [cy])
  hotel.policy.redirect_minutes = redirect_minutes
  expect plan(hotel).redirected == [is_redirected]
}

fn check_against_model(hotel: Hotel) {
  made = plan(hotel)
  lists = model.lists_of(made)
  for index, round in made.rounds {
    timetable = model.follow(hotel, hotel.attendants[index], lists[index])
    expect round.stops.map(stop => (stop.room, stop.finish)) == timetable.finishes
    expect round.breaks.map(rest => rest.start) == timetable.break_starts
  }

  expect made.redirected == model.redirected(hotel, lists)
  expect model.promises_kept(hotel, made) == model.most_kept(hotel, lists)
}

test "each room and break is timed as the model says" {
  set_time_limit(120s)
  for seed in 0..2000 {
    check_against_model(with_breaks(seed, fixtures.random_hotel(seed, 14, 8, 3)))
  }
}

test "under any policy, each room and break is timed as the model says" (
  seed: Int,
  policy: Policy,
) {
  check_against_model(Hotel { ..with_breaks(seed, fixtures.crowded_hotel(seed, 12, 8, 3)), policy })
}
