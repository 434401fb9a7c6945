// Fills the end of each list with rooms that no party is waiting for.
import ./days { Day }
import ./positions
import ./rounds { Progress }

// Returns the lists with rooms added to their ends. Whoever is free soonest chooses next.
pub fn fill(day: Day, lists: [List<Size>]) -> List<List<Size>> { fill_if(day, lists, _ => true) }

// Does the same, but leaves a room dirty unless the lists that have it are allowed.
pub fn fill_if(
  day: Day,
  lists: [List<Size>],
  is_allowed: fn([List<Size>]) -> Bool,
) -> List<List<Size>> {
  hotel = day.housekeeping.hotel
  schedule = day.housekeeping.lay_out(lists)
  var filled = schedule.lists(), dirty = day.housekeeping.left_dirty(schedule)
  var progress = List<Progress>()
  for index, attendant in hotel.attendants {
    var reached = Progress(hotel, attendant)
    for room in filled[index] { _ = reached.clean(hotel, attendant, room) }
    progress.push(reached)
  }

  var working = positions.up_to(filled.size)
  while working.find_min_by(attendant => progress[attendant].time) is some(turn) {
    attendant = working[turn]
    if choose(day, attendant, progress[attendant], dirty) is some(choice) {
      room = dirty.remove(choice)
      filled[attendant].push(room)
      if is_allowed(filled) {
        _ = progress[attendant].clean(hotel, hotel.attendants[attendant], room)
      } else {
        _ = filled[attendant].pop()
      }
    } else {
      _ = working.remove(turn)
    }
  }

  filled
}

// Returns the position in `dirty` of the room that the attendant can start soonest, or none if none
// fits. Leaving the floor counts as an interruption. Ties go to a room that they already expected
// to clean, and then to the nearest.
fn choose(day: Day, attendant: Size, progress: Progress, dirty: [Size]) -> Size? {
  hotel = day.housekeeping.hotel
  var choices = List<(Int, Bool, Int, Size)>()
  for position, room in dirty {
    var next = progress
    stop = next.clean(hotel, hotel.attendants[attendant], room) else continue
    distance = (Int(next.floor) - Int(progress.floor)).abs()
    start = stop.start + if distance > 0 { hotel.policy.redirect_minutes } else { 0 }
    choices.push((start, not day.standing[attendant].has(room), distance, position))
  }

  (try choices.min()).3
}
