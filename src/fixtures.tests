// Short ways to write hotels in tests. It's noon in all of them.
import ./clock { Time }
import ./hotel { Attendant, Floor, Hotel, Minutes, Party, Room, RoomState }

pub fn time(text: Str) -> Time { clock.parse(text) else panic("a test has a bad time") }

pub fn minute(text: Str) -> Int { Int(time(text)) }

pub fn at_noon(
  take rooms: List<Room>,
  take parties: List<Party> = [],
  take attendants: List<Attendant> = [],
) -> Hotel {
  Hotel { now: time("12:00"), rooms, parties, attendants }
}

// The first digit of the number is the floor.
pub fn room(number: Str, state: RoomState, take features: List<Text> = []) -> Room {
  Room { number, floor: Floor(number[0] - '0'), state, features }
}

pub fn attendant(
  name: Str,
  floor: Floor,
  take list: List<Text> = [],
  left: Minutes = 240,
) -> Attendant {
  Attendant { name, floor, work_minutes_left: left, list: list.map(number => hotel.Name(number)) }
}
