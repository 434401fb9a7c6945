import ./fixtures { at_noon, attendant, minute, promised, room, waiting }
import ./hotel
import ./prices { is_improvement }

// Ana is to clean a plain room and then the one with a view, which is ready at 13:10.
fn two_rooms(take parties: List<hotel.Party>) -> Day {
  rooms = [room("101", :dirty), room("102", :dirty, ["view"]), room("103", :dirty)]
  Day(at_noon(rooms, parties, [attendant("Ana", 1, ["101", "102"])]))
}

fn goal_for_everyone(day: Day) -> Goal {
  Goal.everyone(day, Draft(day, Goal.promises(day), day.standing).matching)
}

test "only a change before the end of a list is a redirection" {
  day = two_rooms([])
  expect not day.redirects(0, [0, 1]) and not day.redirects(0, [0, 1, 2])
  expect day.redirects(0, [1, 0]) and day.redirects(0, [0]) and day.redirects(0, [0, 2, 1])
}

test "an early guest counts for nothing until the promises are settled" {
  day = two_rooms([waiting("early", "11:00"), promised("later", "13:00", ["view"])])
  expect Draft(day, Goal.promises(day), day.standing).guest_cost
    == Cost { missed_deadlines: 1, minutes: 10 }

  goal = goal_for_everyone(day)
  expect goal.deadline == [none, minute("13:10")]
  expect Draft(day, goal, day.standing).guest_cost == Cost { minutes: 110 }
  expect Draft(day, goal, [[0]]).guest_cost
    == Cost { missed_deadlines: 1, roomless: 1, precedence: 2, minutes: 100 }
}

test "a redirection has to save as many minutes as it costs" {
  day = two_rooms([waiting("early", "11:00", ["view"])])
  before = Draft(day, goal_for_everyone(day), day.standing)
  after = Draft(day, goal_for_everyone(day), [[1, 0]])
  expect is_improvement(before, after, 30) and not is_improvement(before, after, 31)
  expect not is_improvement(before, before, 0)
}

test "a promise is worth any redirection" {
  day = two_rooms([promised("later", "13:09", ["view"])])
  goal = Goal.promises(day)
  expect is_improvement(Draft(day, goal, day.standing), Draft(day, goal, [[1, 0]]), 1440)
}
