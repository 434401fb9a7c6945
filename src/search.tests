import ./fixtures { random_hotel, rushed_hotel }
import ./drafts { Cost }

// Returns the least cost of any lists that have these rooms anywhere in them, or leave them out.
fn least_cost(day: Day, goal: Goal, lists: [List<Size>], rooms: [Size]) -> Cost {
  room = rooms.first() else return day.draft(goal, lists).cost(20)
  var least = least_cost(day, goal, lists, rooms[1..])
  for attendant, list in lists {
    for position in 0..=list.size {
      var longer = copy lists
      longer[attendant].insert(position, room)
      least = min(least, least_cost(day, goal, longer, rooms[1..]))
    }
  }

  least
}

// Visits hotels that are small enough to try all lists for, with their dirty rooms.
fn for_each_small_day(count: Int, check: fn(Day, [Size])) {
  for seed in 0..count {
    day = Day(random_hotel(seed, 7, 5, 2))
    rooms = day.housekeeping.left_dirty(day.housekeeping.lay_out([[], []]))
    if rooms.size <= 5 { check(day, rooms) }
  }
}

test "in small hotels, no other lists keep more promises" {
  set_time_limit(120s)
  for_each_small_day(3000, (day, rooms) => {
    goal = Goal.promises(day.demand)
    expect day.draft(goal, best_draft(day).lists).guest_cost.missed_deadlines
      == least_cost(day, goal, [[], []], rooms).missed_deadlines
  })
}

fn missed_with(day: Day, lists: [List<Size>]) -> Int {
  day.draft(Goal.promises(day.demand), lists).guest_cost.missed_deadlines
}

fn waiting_rooms(day: Day) -> List<Size> {
  List
    .filled_by(day.housekeeping.hotel.rooms.size, room => Size(room))
    .filter(room => day.housekeeping.needs_attendant(room))
}

test "nor when the promises need every room, with up to three attendants and five dirty rooms" {
  set_time_limit(120s)
  for seed in 0..1200 {
    day = Day(rushed_hotel(seed, 2 + seed % 4, 1 + seed % 3))
    no_lists = day.standing.map(_ => List<Size>())
    expect missed_with(day, best_draft(day).lists)
      == least_cost(day, Goal.promises(day.demand), no_lists, waiting_rooms(day)).missed_deadlines
  }
}

// Returns every way to move the room to any place on any list.
fn with_room_moved(lists: [List<Size>], room: Size) -> List<List<List<Size>>> {
  without = lists.map(list => list.filter(other => other != room))
  var ways = List<List<List<Size>>>()
  for attendant, list in without {
    for position in 0..=list.size {
      var moved = copy without
      moved[attendant].insert(position, room)
      ways.push(moved)
    }
  }

  ways
}

test "in larger hotels, no promise is missed that moving one room would keep" {
  set_time_limit(120s)
  for seed in 0..300 {
    day = Day(rushed_hotel(seed, 10, 5))
    lists = best_draft(day).lists
    missed = missed_with(day, lists)
    for room in waiting_rooms(day) {
      expect with_room_moved(lists, room).all(moved => missed_with(day, moved) >= missed)
    }
  }
}

test "nor one that's kept if an attendant hands a room over, and cleans one that was left dirty" {
  set_time_limit(120s)
  for seed in 0..600 {
    day = Day(if seed % 2 == 0 { rushed_hotel(seed, 10, 5) } else { rushed_hotel(seed, 7, 2) })
    best = best_draft(day)
    missed = missed_with(day, best.lists)
    for giver, list in best.lists {
      for room in day.housekeeping.left_dirty(best.schedule) {
        for longer in with_room_moved(best.lists, room).filter(lists => lists[giver].has(room)) {
          for handed in list {
            handovers =
              with_room_moved(longer, handed).filter(lists => not lists[giver].has(handed))
            expect handovers.all(lists => missed_with(day, lists) >= missed)
          }
        }
      }
    }
  }
}

// The search isn't exact, so this only keeps it from getting worse.
test "in small hotels, the waits are within 1% of the best, and at most 1 in 50 could house more" {
  set_time_limit(120s)
  var minutes = 0, least_minutes = 0, could_house_more = 0
  for_each_small_day(1000, (day, rooms) => {
    found = best_draft(day)
    goal = Goal.everyone(day.demand, found.matching)
    cost = day.draft(goal, found.lists).cost(20)
    least = least_cost(day, goal, [[], []], rooms)
    if cost.roomless > least.roomless {
      could_house_more += 1
    } else {
      minutes += cost.minutes
      least_minutes += least.minutes
    }
  })

  expect minutes * 100 <= least_minutes * 101 and could_house_more <= 20
}
