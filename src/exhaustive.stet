// Tries all possible lists, in a hotel that's small enough.
import ./bottlenecks { Trial }
import ./drafts { Day }

// Up to these limits, no lists keep more promises than the plan's, or house more parties.
const max_attendants = 3
const max_waiting_rooms = 5

pub fn is_small(day: Day) -> Bool {
  day.standing.size <= max_attendants and day.housekeeping.waiting_rooms().size <= max_waiting_rooms
}

pub fn try_all(edit trial: Trial) {
  day = trial.day
  explore(day, (lists, undecided) => {
    if undecided.is_empty() {
      trial.consider(lists)
      return false
    }

    // Adding a room makes no other ready any sooner, so this is the most that can be hoped for.
    var hoped = trial.change_to(lists)
    hoped.after += undecided.map(room => day.housekeeping.soonest(room))
    not trial.rules_out(bottleneck => bottleneck.relief(hoped))
  })
}

// Builds all lists that are within the attendants' limits, a room at a time. `visit` is given the
// lists so far and the rooms that may still be added, and returns whether to go on from there.
pub fn explore(day: Day, visit: fn([List<Size>], [Size]) -> Bool) {
  add_rooms(day, day.standing.map(_ => List<Size>()), day.housekeeping.waiting_rooms(), visit)
}

// Goes on from these lists with each of the rooms anywhere in them, or left out.
fn add_rooms(
  day: Day,
  lists: [List<Size>],
  rooms: [Size],
  visit: fn([List<Size>], [Size]) -> Bool,
) {
  if not visit(lists, rooms) { return }
  room = rooms.first() else return

  add_rooms(day, lists, rooms[1..], visit)
  for attendant, list in lists {
    for position in 0..=list.size {
      var longer = copy lists
      longer[attendant].insert(position, room)

      // No room that's added later can make a list fit.
      if day.housekeeping.offers(attendant, longer[attendant]).size > list.size {
        add_rooms(day, longer, rooms[1..], visit)
      }
    }
  }
}
