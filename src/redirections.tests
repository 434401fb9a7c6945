import ./fixtures {
  at_noon, attendant, crowded_hotel, expected, printed, promised, random_hotel, room, time, waiting,
}
import ./hotel { Attendant, Hotel, Room }
import ./model { indexes, lists_of }
import ./planner { plan }

// Redirecting Ana seems to pay while 302 is left dirty. Once Ben has it, Ito waits 75 minutes.
fn gain_lost_to_spare_room() -> Hotel {
  rooms = [
    room("201", :dirty, minutes: 20),
    room("301", :departing(time("12:20")), minutes: 20),
    room("202", :ready),
    room("302", :departing(time("12:30")), ["king"]),
    room("303", :dirty, minutes: 20),
    room("203", :ready, ["king"]),
  ]
  parties = [
    expected("Ito", "12:10", ["king"]),
    expected("Roy", "13:10"),
    waiting("Silva", "11:10"),
    waiting("Okafor", "11:10"),
    expected("Weber", "11:40"),
  ]
  ana = Attendant { ..attendant("Ana", 3, ["302", "201"]), floor_changes_left: 1 }
  ben = Attendant { ..attendant("Ben", 2), floor_changes_left: 3 }
  at_noon(rooms, parties, [ana, ben])
}

test "an attendant isn't redirected for a gain that a spare room then takes away" {
  expect printed(gain_lost_to_spare_room()) == """
    Desk at 12:00
      Ito     due 12:10   302  ready 13:10, wait 60 min
      Roy     due 13:10   301  ready 12:55, no wait
      Silva   here 11:10  202  give the key
      Okafor  here 11:10  203  give the key
      Weber   due 11:40   303  ready 12:35, wait 35 min

    Ana: 55 of 240 min
      12:30-13:00  302
      13:05-13:25  201  go to floor 2

    Ben: 45 of 240 min
      12:05-12:25  303  go to floor 3
      12:25-12:45  301
    """
}

test "an attendant is redirected to save exactly redirect_minutes" {
  rooms = [room("101", :dirty), room("102", :dirty, ["view"])]
  parties = [waiting("Ito", "11:50", ["view"])]
  var hotel = at_noon(rooms, parties, [attendant("Ana", 1, ["101", "102"])])
  hotel.policy.redirect_minutes = 30
  expect printed(hotel) == """
    Desk at 12:00
      Ito  here 11:50  102  ready 12:40, wait 40 min

    Ana: 60 of 240 min, REDIRECTED
      12:00-12:30  102
      12:30-13:00  101
    """
}

// Ben has to be redirected for Silva. Redirecting Ana as well gets Roy a room five minutes sooner.
test "a promise that's kept pays for one redirection, and not for another beside it" {
  (redirect_minutes, redirected, late_minutes) = each((5, [true, true], 20), (6, [false, true], 25))
  rooms = [room("101", :dirty), room("102", :dirty, ["view"]), room("201", :dirty)]
  parties = [promised("Roy", "12:20"), promised("Silva", "12:50", ["view"])]
  var hotel =
    at_noon(rooms, parties, [attendant("Ana", 1, ["201"]), attendant("Ben", 2, ["101", "102"])])
  hotel.policy.redirect_minutes = redirect_minutes
  made = plan(hotel)
  expect made.redirected == redirected
  expect made.answers[0] is :placed(roy) and roy.late_minutes == late_minutes
}

// Ana has time for one room, and is about to clean Ito's. Roy would wait less for his.
test "an attendant isn't redirected just to leave out another party" {
  rooms = [room("101", :dirty, ["king"]), room("102", :dirty, ["twin"])]
  parties = [waiting("Ito", "10:00", ["king"]), expected("Roy", "15:00", ["twin"])]
  expect printed(at_noon(rooms, parties, [attendant("Ana", 1, ["101"], left: 30)])) == """
    Desk at 12:00
      Ito  here 10:00  101  ready 12:40, wait 40 min
      Roy  due 15:00   -    no room left

    Ana: 30 of 30 min
      12:00-12:30  101

    Left dirty: 102
    """
}

// Whoever cleans 102, it's ready for Roy at 13:30.
test "even where redirections cost nothing, none is made that gains nothing" {
  rooms = [
    room("101", :dirty, ["twin"], minutes: 45),
    room("102", :departing(fixtures.time("13:00")), ["king"], minutes: 20),
    room("201", :ready, ["king"]),
  ]
  parties = [waiting("Ito", "10:00"), waiting("Roy", "11:00", ["king"])]
  var hotel =
    at_noon(rooms, parties, [attendant("Ana", 1, left: 60), attendant("Ben", 1, ["102"], left: 60)])
  hotel.policy.redirect_minutes = 0
  expect plan(hotel).redirected == [false, false]
}

// Adds parties that no room suits.
fn with_party_count(take hotel: Hotel, count: Size) -> Hotel {
  for index in hotel.parties.size..count {
    hotel.parties.push(expected("{index}", "15:00", ["pool"]))
  }

  hotel
}

test "a redirection is taken back however many parties there are" {
  hotel = with_party_count(gain_lost_to_spare_room(), 200)
  expect plan(hotel).redirected == [false, false]
}

// The first search redirects both, and it doesn't help to put either of them back.
test "with up to 50 parties, a plan that redirects fewer is found by searching again" {
  rooms = [room("101", :dirty, minutes: 10), room("102", :dirty, ["king"]), room("201", :dirty)]
  parties = [waiting("Ito", "11:40"), waiting("Roy", "11:50"), expected("Silva", "11:50", ["king"])]
  ben = Attendant { ..attendant("Ben", 1, ["201"]), floor_changes_left: 1 }
  hotel = at_noon(rooms, parties, [attendant("Ana", 1, ["102", "101"], left: 35), ben])
  made = plan(with_party_count(hotel, each(3, 50)))
  expect made.redirected == [false, true] and lists_of(made) == [[1], [0, 2]]
}

// A rival that still redirected the attendant, or that housed nobody, would let any plan pass.
test "each rival puts back its attendants, redirects no others, and makes full use of its rooms" {
  var count = 0
  for seed in 0..1000 {
    hotel = if seed % 2 == 0 {
      random_hotel(seed, 14, 10, 4)
    } else {
      crowded_hotel(seed, 14, 10, 4)
    }

    made = plan(hotel)
    moved = indexes(4).filter(index => made.redirected[index])
    found = rivals(Day(hotel), lists_of(made), none)
    sent_back = moved.map(one => List.filled(1, one)) + if moved.size > 1 { [moved] } else { [] }
    expect found.size == sent_back.size
    for position, rival in found {
      // Giving a room back may leave another attendant with their own list too.
      for index, is_redirected in model.redirected(hotel, rival.lists) {
        expect not is_redirected or made.redirected[index] and not sent_back[position].has(index)
      }

      count += 1
      told = Day(hotel).tally(rival.matching.held)
      expect told.kept == model.most_kept(hotel, rival.lists)
      expect told.housed
        == model.most_housed(hotel, rival.lists, rival.matching.held.map(offer => offer?.ready_at))
    }
  }

  expect count > 400
}
