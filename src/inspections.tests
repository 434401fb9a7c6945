// Rooms that have been ready since a known time, and the promises that they keep.
import ./clock { Time }
import ./fixtures { attendant, came, late_hotel, printed, promised, room, time, waiting }
import ./hotel { Hotel, Party, Room }
import ./model
import ./planner { plan }

fn inspected(number: Str, at: Str, take features: List<Text> = []) -> Room {
  room(number, :inspected(time(at)), features)
}

// Ito has come after the promised time, and Roy before it. Ana is about to clean a second room.
fn one_ready_for_two(now: Str, ready_since: Str) -> Hotel {
  Hotel {
    now: time(now),
    rooms: [inspected("101", ready_since), room("102", :dirty)],
    parties: [came("Ito", "13:20", "13:00"), came("Roy", "13:10", "13:30")],
    attendants: [attendant("Ana", 1, ["102"], left: 120)],
  }
}

test "a guest who comes after their time has the room that was held for them" {
  hotel = Hotel {
    now: time("13:21"),
    rooms: [inspected("101", "12:40")],
    parties: [came("Ito", "13:20", "13:00"), came("Roy", "13:10", "17:00")],
  }

  expect printed(hotel) == """
    Desk at 13:21
      Ito  here 13:20  101  give the key  promised 13:00, kept
      Roy  here 13:10  -    no room left  promised 17:00, BROKEN
    """
}

test "a guest who comes after their time doesn't give up the held room and wait for another" {
  expect printed(one_ready_for_two("13:21", "12:40")) == """
    Desk at 13:21
      Ito  here 13:20  101  give the key              promised 13:00, kept
      Roy  here 13:10  102  ready 14:01, wait 40 min  promised 13:30, LATE by 31 min

    Ana: 30 of 120 min
      13:21-13:51  102
    """
}

test "a room that was inspected too late for one promise goes to keep another" {
  expect printed(one_ready_for_two("13:25", "13:21")) == """
    Desk at 13:25
      Ito  here 13:20  102  ready 14:05, wait 40 min  promised 13:00, LATE by 45 min
      Roy  here 13:10  101  give the key              promised 13:30, kept

    Ana: 30 of 120 min
      13:25-13:55  102
    """
}

test "a room keeps a promise if it was inspected by the minute it fell due, or else is late until now" {
  hotel = Hotel {
    now: time("13:25"),
    rooms: [
      inspected("101", "13:20", ["king"]),
      inspected("102", "13:01", ["twin"]),
      inspected("103", "13:00", ["suite"]),
      inspected("104", "13:25", ["accessible"]),
    ],
    parties: [
      came("Ito", "13:20", "13:00", ["king"]),
      came("Silva", "12:50", "13:00", ["twin"]),
      came("Roy", "12:50", "13:00", ["suite"]),
      promised("Okafor", "13:10", ["accessible"]),
    ],
  }

  expect printed(hotel) == """
    Desk at 13:25
      Ito     here 13:20  101  give the key    promised 13:00, kept
      Silva   here 12:50  102  give the key    promised 13:00, LATE by 25 min
      Roy     here 12:50  103  give the key    promised 13:00, kept
      Okafor  due 13:10   104  ready, hold it  promised 13:10, kept
    """
}

test "the time decides between ready rooms for a promise, and otherwise the plainest goes first" {
  hotel = Hotel {
    now: time("13:15"),
    rooms: [
      inspected("101", "13:10", ["king"]),
      inspected("102", "09:00", ["king"]),
      inspected("103", "08:00", ["twin", "view"]),
      room("104", :ready, ["twin"]),
    ],
    parties: [
      waiting("Roy", "12:30", ["king"]),
      came("Ito", "13:05", "13:00", ["king"]),
      waiting("Silva", "12:45", ["twin"]),
    ],
  }

  expect printed(hotel) == """
    Desk at 13:15
      Roy    here 12:30  101  give the key
      Ito    here 13:05  102  give the key  promised 13:00, kept
      Silva  here 12:45  104  give the key
    """
}

// One promise is missed either way, and rule 7 then houses both parties before the earlier wins.
test "a held room still goes to a later promise, if that party would otherwise have none" {
  var hotel = one_ready_for_two("13:21", "12:40")
  hotel.rooms[0].features = ["accessible"]
  hotel.parties[1].needs = ["accessible"]
  expect kept_promises(hotel) == [false, true]
  expect plan(hotel).answers.all(answer => answer is :placed(_))
}

// Only 101 keeps Ito's promise, and Roy can do without it if 103 is cleaned first.
test "an attendant is redirected to free the room that was ready in time" {
  hotel = Hotel {
    now: time("13:21"),
    rooms: [
      inspected("101", "12:40", ["king", "view"]),
      room("102", :ready, ["king"]),
      room("103", :dirty, ["view"]),
      room("104", :dirty),
    ],
    parties: [came("Ito", "13:20", "13:00", ["king"]), promised("Roy", "14:10", ["view"])],
    attendants: [attendant("Ana", 1, ["104", "103"])],
  }

  expect printed(hotel) == """
    Desk at 13:21
      Ito  here 13:20  101  give the key          promised 13:00, kept
      Roy  due 14:10   103  ready 14:01, no wait  promised 14:10, kept

    Ana: 60 of 240 min, REDIRECTED
      13:21-13:51  103
      13:51-14:21  104
    """
}

fn kept_promises(hotel: Hotel) -> List<Bool> {
  answers = plan(hotel).answers
  model.indexes(answers.size).map(party => {
    hotel.parties[party].promised is not none
      and answers[party] is :placed(stay)
      and stay.late_minutes == 0
  })
}

test "guests who come to the rooms that are held for them keep their promises, however slow the desk is" {
  for seed in 0..1000 {
    var hotel = late_hotel(seed, 12, 8, 0)
    hotel.rooms.retain(one => one.state is :inspected(_))
    for edit party in hotel.parties { party.room = none }
    held = kept_promises(hotel)

    for edit party in hotel.parties {
      if not party.is_here { party = Party { ..party, arrival: hotel.now, is_here: true } }
    }

    hotel.now = Time(Int(hotel.now) + 1 + seed % 90)
    expect kept_promises(hotel) == held
  }
}

// Each room is inspected as late as it could be and still keep the same promises.
fn inspected_at_last_minute(take hotel: Hotel) -> Hotel {
  for index, one in copy hotel.rooms {
    :inspected(at) = one.state else continue
    first_due = hotel.parties
      .filter(party => model.will_do(one, party))
      .filter_map(party => model.due(hotel, party))
      .filter(due => Int(at) <= due < Int(hotel.now))
      .min()
    hotel.rooms[index].state = if first_due is some(due) { :inspected(Time(due)) } else { :ready }
  }

  hotel
}

test "the time of an inspection changes nothing in a plan, unless a promise turns on it" {
  set_time_limit(120s)
  for seed in 0..2000 {
    hotel = late_hotel(seed, 6 + seed % 15, 4 + seed % 13, seed % 5)
    expect plan(hotel) == plan(inspected_at_last_minute(hotel))
  }
}
