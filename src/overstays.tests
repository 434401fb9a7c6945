// Rooms whose guests are still there at or past their departure time.
import random
import ./clock { Time }
import ./fixtures { attendant, crowded_hotel, printed, promised, room, time, waiting }
import ./hotel { Attendant, Hotel, Party, Policy }
import ./model
import ./planner { plan }

test "the clean room is held for a promise, if the other's guest should have left hours ago" {
  hotel = Hotel {
    now: time("13:00"),
    rooms: [
      room("101", :ready, ["accessible"]),
      room("102", :departing(time("10:00")), ["accessible"]),
    ],
    parties: [waiting("Ito", "12:50"), promised("Okafor", "14:10", ["accessible"])],
    attendants: [attendant("Ana", 1, ["102"], left: 120)],
  }

  expect printed(hotel) == """
    Desk at 13:00
      Ito     here 12:50  102  ready 16:40, wait 220 min
      Okafor  due 14:10   101  ready, hold it             promised 14:10, kept

    Ana: 30 of 120 min
      16:00-16:30  102
    """
}

test "a guest stays as long again as they've overstayed, and at least overstay_minutes" {
  var hotel = Hotel { now: time("13:00"), rooms: [] }
  hotel.policy.overstay_minutes = 45
  for (number, leaves, guest, cleaner) in [
    ("201", "13:00", "Ito", "Ana"),
    ("301", "12:16", "Roy", "Ben"),
    ("401", "12:14", "Silva", "Cleo"),
  ] {
    occupied = room(number, :departing(time(leaves)))
    hotel.rooms.push(occupied)
    hotel.parties.push(Party { ..waiting(guest, "12:50"), room: occupied.number })
    hotel.attendants.push(Attendant {
      ..attendant(cleaner, occupied.floor, [number], left: 60),
      floor_changes_left: 0,
    })
  }

  expect printed(hotel) == """
    Desk at 13:00
      Ito    here 12:50  201  ready 14:25, wait 85 min
      Roy    here 12:50  301  ready 14:25, wait 85 min
      Silva  here 12:50  401  ready 14:26, wait 86 min

    Ana: 30 of 60 min
      13:45-14:15  201

    Ben: 30 of 60 min
      13:45-14:15  301

    Cleo: 30 of 60 min
      13:46-14:16  401
    """
}

// The claims only say that no room is entered too soon. This also catches a margin that's too wide.
test "each room is ready just when the model says, whenever its guest was to leave" (
  seed: Int,
  policy: Policy,
) {
  var rng = random.new(seed), hotel = Hotel { ..crowded_hotel(seed, 10, 8, 3), policy }
  for edit one in hotel.rooms {
    if one.state is :departing(_) | :unavailable {
      one.state = :departing(Time(rng.below(14 * 60)))
    }
  }

  made = plan(hotel)
  ready_at = model.ready_times(hotel, model.lists_of(made))
  for round in made.rounds {
    for stop in round.stops {
      expect ready_at[stop.room] == stop.finish + policy.inspection_minutes
    }
  }

  expect model.promises_kept(hotel, made) == model.most_kept(hotel, model.lists_of(made))
}
