import ./fixtures { at_noon, attendant, room, time }

test "each attendant finishes their floor, and then goes to the nearest" {
  rooms = ["501", "101", "201", "102", "601"].map(number => room(number, :dirty))
  day = Day(at_noon(rooms, attendants: [
    attendant("Ana", 1, left: 100),
    attendant("Ben", 6, left: 70),
  ]))
  expect fill(day, [[], []]) == [[1, 3, 2], [4, 0]]
}

test "a short wait for a departure is better than a change of floor, and a long one isn't" {
  (leaves, list) = each(("12:10", [0, 1]), ("14:00", [1, 0]))
  rooms = [room("101", :departing(time(leaves))), room("201", :dirty)]
  day = Day(at_noon(rooms, attendants: [attendant("Ana", 1)]))
  expect fill(day, [[]])[0].map(index => Int(index)) == list
}

test "the start of a list is left alone, and an attendant gets their own rooms back first" {
  rooms = ["101", "102", "103"].map(number => room(number, :dirty))
  day = Day(at_noon(rooms, attendants: [attendant("Ana", 1, ["103"], left: 60)]))
  expect fill(day, [[1]]) == [[1, 2]]
}
