import random
import ./fixtures { at_noon, attendant, expected, room, time, waiting }
import ./hotel { Hotel, Minutes, Party, Room, TaskMinutes }
import ./model
import ./planner { plan }

test "each attendant finishes their floor, and then goes to the nearest" {
  rooms = ["501", "101", "201", "102", "601"].map(number => room(number, :dirty))
  day = Day(at_noon(rooms, attendants: [
    attendant("Ana", 1, left: 100),
    attendant("Ben", 6, left: 70),
  ]))
  expect fill(day, [[], []]) == [[1, 3, 2], [4, 0]]
}

test "a short wait for a departure is better than a change of floor, and a long one isn't" {
  (leaves, list) = each(("12:10", [0, 1]), ("14:00", [1, 0]))
  rooms = [room("101", :departing(time(leaves))), room("201", :dirty)]
  day = Day(at_noon(rooms, attendants: [attendant("Ana", 1)]))
  expect fill(day, [[]])[0].map(index => Int(index)) == list
}

test "the start of a list is left alone, and an attendant gets their own rooms back first" {
  rooms = ["101", "102", "103"].map(number => room(number, :dirty))
  day = Day(at_noon(rooms, attendants: [attendant("Ana", 1, ["103"], left: 60)]))
  expect fill(day, [[1]]) == [[1, 2]]
}

// Cleaning 101 or 103 would change whose promise is missed, which the plan may no longer do once
// it has let in the early guests. Nobody wants 105 or 106.
fn upset_by_spare_room() -> Hotel {
  rooms = [
    room("101", :departing(time("13:00")), ["twin"]),
    room("102", :dirty, ["twin"]),
    room("103", :departing(time("13:30")), ["twin"], minutes: 45),
    room("104", :departing(time("12:10")), ["twin"], minutes: 20),
    room("105", :dirty),
    room("106", :dirty),
  ]
  parties = [
    Party { ..waiting("Okafor", "11:40", ["twin"]), promised: time("13:00"), room: "102" },
    Party { ..expected("Roy", "12:00", ["twin"]), promised: time("13:20") },
    Party { ..waiting("Ito", "11:30", ["twin"]), promised: time("12:50") },
  ]
  at_noon(rooms, parties, [attendant("Ana", 1, left: 180)])
}

test "a spare room that would upset the promises doesn't keep the others from being cleaned" {
  left_dirty = plan(upset_by_spare_room()).left_dirty
  expect not left_dirty.has(4) and not left_dirty.has(5)
}

// A room that suits no promised party can't upset the promises.
fn check_no_time_is_wasted(hotel: Hotel) {
  made = plan(hotel)
  promised = hotel.parties.filter(party => party.promised is not none)
  for room in made.left_dirty {
    if promised.any(party => model.will_do(hotel.rooms[room], party)) { continue }
    for attendant in 0..hotel.attendants.size {
      var longer = model.lists_of(made)
      longer[attendant].push(room)
      expect model.ready_times(hotel, longer)[room] is none
    }
  }
}

test "a room that no promised party could use is only left dirty if it fits on no round" {
  set_time_limit(120s)
  for seed in 0..1000 {
    var crowded = fixtures.crowded_hotel(seed, 14, 8, 3)
    for edit party in crowded.parties { party.needs.push_unique("king") }

    check_no_time_is_wasted(crowded)
    check_no_time_is_wasted(fixtures.with_breaks(seed, crowded))

    // Few random hotels have a room that upsets the promises, so these start from one that does.
    var rng = random.new(seed), upset = upset_by_spare_room()
    upset.attendants[0].work_minutes_left = Minutes(10 * rng.between(5, 30))
    upset.rooms[rng.below(6)].cleaning_minutes = TaskMinutes(5 * rng.between(2, 12))
    upset.rooms += fixtures.random_hotel(seed, 1 + seed % 8, 0, 0).rooms
    check_no_time_is_wasted(upset)
  }
}
