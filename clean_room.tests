test "a hotel can be built and planned with only the names that are exported" {
  noon = parse_time("12:00") else panic("it's a time")
  room = Room { number: "101", floor: 1, state: :dirty }
  var given = Hotel {
    now: noon,
    rooms: [room],
    parties: [Party { name: "Ito", arrival: noon }],
    attendants: [Attendant { name: "Ana", floor: 1, work_minutes_left: 30 }],
    policy: Policy { inspection_minutes: 5 },
  }

  expect plan(given).answers is [:placed(stay)] and format_time(stay.ready_at) == "12:35"
  given.rooms.push(room)
  expect plan(given) fails Problem.duplicate_room("101")
}
