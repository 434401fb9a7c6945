// The lists that a search tries putting a room into.
import ./days { Day }

// An attendant's list, without the rooms that no party holds. `spare_time` puts those back later.
pub data Opening {
  attendant: Size,
  rooms: List<Size>,
  fixed: Size = 0,          // how many rooms at its front have to stay there, held or not
  redirects: Bool = false,  // Does it open up a list that the attendant is still following?
}

// Opens as much of the list as can change with no new redirection. `holder` has each room's party.
pub fn Opening.free(day: Day, attendant: Size, list: [Size], holder: [Size?]) -> Opening {
  fixed = day.fixed_count(attendant, list)
  Opening { attendant, rooms: list[..fixed] + held(list[fixed..], holder), fixed }
}

// Returns the opening in which the fixed rooms may move too.
pub fn Opening.unfixed(self, holder: [Size?]) -> Opening {
  Opening { attendant: @attendant, rooms: held(@rooms, holder), redirects: @fixed > 0 }
}

fn held(rooms: [Size], holder: [Size?]) -> List<Size> {
  rooms.filter(room => holder[room] is not none)
}

pub fn Opening.is_fixed(self, room: Size) -> Bool { @rooms[..@fixed].has(room) }

// Returns the list with the room put in at this position, and taken from any other.
pub fn Opening.with_room(self, room: Size, position: Size) -> List<Size> {
  var list = copy @rooms
  list.insert(position, room)
  if @rooms.find(room) is some(was) {
    _ = list.remove(if was < position { was } else { was + 1 })
  }

  list
}

pub fn Opening.without(self, room: Size) -> Opening {
  Opening { ..self, rooms: @rooms.filter(other => other != room) }
}
